#!/usr/bin/env python3
"""Has another program keep an instrument's row locked, and times the writes to another."""
import contextlib, subprocess, time

from lab import *


@contextlib.contextmanager
def locked(path, seconds):
    lock = f"select 'locked' from instrument where id = {path.split('/')[-1]} for update"
    steps = ["begin", lock, f"select pg_sleep({seconds})", "commit"]
    command = ["psql", "-XqAt", *(f"--command={step}" for step in steps), DATABASE_URL]
    with subprocess.Popen(command, stdout=subprocess.PIPE, text=True) as other_program:
        assert other_program.stdout.readline() == "locked\n"
        yield


def a_hundred_results_wait_and_hold_up_nobody():
    stuck, other = register("Stuck", 93600), register("Other", 93600)
    with locked(stuck, 8):
        sent = [send(analyst, "POST", f"{stuck}/results", SAMPLE | {"sample": f"S-{i}"}) for i in range(100)]
        time.sleep(1)
        with within(2):
            assert call(technician, "POST", f"{other}/checks", readings(False))["outcome"] == "failed"
        with within(2):
            assert call(analyst, "POST", f"{other}/results", SAMPLE)["flag"] == "check_failed"
        assert health() == 200

    assert [answer(connection)[0] for connection in sent] == [201] * 100
    saved = [row["sample"] for row in call(auditor, "GET", f"{stuck}/flags.csv")]
    assert sorted(saved) == sorted(f"S-{i}" for i in range(100))


def replacing_the_token_of_a_waiting_write_holds_up_nobody():
    stuck, other = register("Stuck again", 93600), register("Another", 93600)
    eve = call(ADMIN, "POST", "/accounts", {"name": "Eve", "role": "analyst"})
    with locked(stuck, 5):
        waiting = send(eve["token"], "POST", f"{stuck}/results", SAMPLE)
        time.sleep(0.5)
        replacing = send(ADMIN, "POST", f"/accounts/{eve['id']}/token", {})
        time.sleep(0.5)
        too_late = [send(eve["token"], "POST", f"{other}/results", SAMPLE) for _ in range(20)]
        time.sleep(0.5)
        with within(2):
            call(technician, "POST", f"{other}/checks", readings(False))

    assert [answer(connection)[0] for connection in [waiting, replacing]] == [201, 201]
    assert [answer(connection)[0] for connection in too_late] == [401] * 20


def results_that_wait_too_long_save_nothing():
    path = register("Stuck for long", 93600)
    with locked(path, 34):
        sent = [send(analyst, "POST", f"{path}/results", SAMPLE) for _ in range(20)]
        assert [answer(connection)[0] for connection in sent] == [503] * 20
    posted = call(analyst, "POST", f"{path}/results", SAMPLE)
    assert call(analyst, "GET", f"{path}/results")["items"] == [posted]


with serving(DATABASE_URL, DATABASE_URL):
    technician, analyst, auditor = map(add_account, ["technician", "analyst", "auditor"])
    a_hundred_results_wait_and_hold_up_nobody()
    replacing_the_token_of_a_waiting_write_holds_up_nobody()
    results_that_wait_too_long_save_nothing()
