#!/usr/bin/env python3
"""Times lapses by the real clock, on instruments that are idle or busy."""
import time
from concurrent.futures import ThreadPoolExecutor
from datetime import timedelta

from lab import *


def a_window_lapses_once():
    path = register("Idle", 2)
    wait_until(lambda: mails("Idle: the daily check lapsed") > 0)
    time.sleep(2)
    assert mails("Idle: the daily check lapsed") == 1
    assert [row["outcome"] for row in call(auditor, "GET", f"{path}/checks.csv")] == ["lapsed"]


def a_busy_instrument_lapses_on_time():
    path = register("Crowded", 2)
    closes_at = moment(call(technician, "GET", path)["pending_check"]["closes_at"])

    # Between them, these keep the instrument locked, and each saves any lapse first.
    def post_until_overdue(copy):
        while moment(call(analyst, "POST", f"{path}/results", SAMPLE, copy)["posted_at"]) < closes_at:
            pass
        return [check["outcome"] for check in call(technician, "GET", f"{path}/checks")["items"]]

    with ThreadPoolExecutor(16) as pool:
        assert list(pool.map(post_until_overdue, range(16))) == [["lapsed"]] * 16
    wait_until(lambda: mails("Crowded: the daily check lapsed") == 1)


def lapses_on_time_despite(name, refusals):
    """For 10 seconds, twelve clients each repeat one of `refusals`, as (request, expected)."""
    path = register(name, 2)
    closes_at = moment(call(ADMIN, "GET", path)["pending_check"]["closes_at"])

    def repeat(client):
        (token, method, route, body), expected = refusals[client % len(refusals)]
        while now() < closes_at + timedelta(seconds=8):
            assert refusal(token, method, path + route, body, copy=client // 6) == expected

    def checks():
        listed = call(ADMIN, "GET", f"{path}/checks")["items"]
        return [(check["outcome"], moment(check["ended_at"])) for check in listed]

    with ThreadPoolExecutor(12) as pool:
        clients = pool.map(repeat, range(12))
        wait_until(checks)
        delay = (now() - closes_at).total_seconds()
        list(clients)

    assert delay < 1.5, f"the lapse was saved {delay} s after its deadline"
    assert checks() == [("lapsed", closes_at)]
    assert mails(f"{name}: the daily check lapsed") == 1
    assert call(ADMIN, "GET", f"{path}/results")["items"] == []
    assert call(ADMIN, "GET", path)["profile"]["name"] == name


def refused_requests_hold_back_no_lapse():
    early = SAMPLE | {"taken_at": (now() + timedelta(hours=1)).isoformat()}
    from_the_future = (analyst, "POST", "/results", early), (400, "in_the_future")
    lapses_on_time_despite("Fast clock", [from_the_future])

    short = readings(True) | {"dichromate": []}
    reading_left_out = (technician, "POST", "/checks", short), (400, "wrong_readings")
    name_taken = (ADMIN, "PATCH", "", {"name": "Fast clock"}), (409, None)
    lapses_on_time_despite("Careless", [reading_left_out, name_taken])


def a_late_pass_brings_its_lapse_forward():
    path = register("Typed late", 3600)
    closes_at = now() + timedelta(seconds=2)
    call(technician, "POST", f"{path}/checks", measured(True, closes_at - timedelta(hours=1)))
    wait_until(lambda: len(call(analyst, "GET", f"{path}/checks")["items"]) == 2)
    delay = (now() - closes_at).total_seconds()
    assert 0 <= delay < 1.5, f"the lapse was saved {delay} s after its deadline"

    for late_by, flag in [(0, None), (1, "check_expired")]:
        taken_at = (closes_at + timedelta(microseconds=late_by)).isoformat()
        assert call(analyst, "POST", f"{path}/results", SAMPLE | {"taken_at": taken_at})["flag"] == flag
    wait_until(lambda: mails("Typed late: the daily check lapsed") == 1)


with serving(DATABASE_URL, DATABASE_URL):
    technician, analyst, auditor = map(add_account, ["technician", "analyst", "auditor"])
    a_window_lapses_once()
    a_busy_instrument_lapses_on_time()
    refused_requests_hold_back_no_lapse()
    a_late_pass_brings_its_lapse_forward()
