#!/usr/bin/env python3
"""Runs two copies of the built server on one database, by the real clock."""
import time
from concurrent.futures import ThreadPoolExecutor
from datetime import datetime, timedelta, timezone

from lab import *


def racing_writes_get_the_right_flags(technician, analyst, auditor):
    path = register("Busy", 93600)

    def write(i):
        if i % 11 == 0:
            return call(technician, "POST", f"{path}/checks", readings(i % 3 != 0), copy=i)
        if i % 50 == 1:
            return call(ADMIN, "PATCH", path, {"allowed_seconds": 93600 + i}, copy=i // 50)
        return call(analyst, "POST", f"{path}/results", SAMPLE, copy=i)

    with ThreadPoolExecutor(16) as pool:
        saved = list(pool.map(write, range(1350)))

    checks = sorted((row for row in saved if "outcome" in row), key=lambda row: moment(row["ended_at"]))
    rows = call(auditor, "GET", f"{path}/flags.csv")
    assert [int(row["result_id"]) for row in rows] == sorted(r["id"] for r in saved if "flag" in r)
    for row in rows:
        taken_at = moment(row["taken_at"])
        before = [check for check in checks if moment(check["ended_at"]) < taken_at]
        if not before:
            expected = ("yes", "never_checked", "")
        elif before[-1]["outcome"] == "failed":
            expected = ("yes", "check_failed", str(before[-1]["id"]))
        else:
            expected = ("no", "", str(before[-1]["id"]))
        assert (row["flagged"], row["reason"], row["check_id"]) == expected, row

        next_check = checks[len(before) :][:1]
        is_flagged = expected[0] == "yes"
        failures = [str(c["id"]) for c in next_check if c["outcome"] == "failed" and not is_flagged]
        assert row["doubted_by"] == "".join(failures), row
        assert row["status"] == ("open" if is_flagged or failures else "clear"), row

    wait_until(lambda: mails("Busy: the daily check failed") == 41)


def a_window_lapses_once(auditor):
    path = register("Idle", 2)
    wait_until(lambda: mails("Idle: the daily check lapsed") > 0)
    time.sleep(2)
    assert mails("Idle: the daily check lapsed") == 1
    assert [row["outcome"] for row in call(auditor, "GET", f"{path}/checks.csv")] == ["lapsed"]


def a_busy_instrument_lapses_on_time(technician, analyst):
    path = register("Crowded", 2)
    closes_at = moment(call(technician, "GET", path)["pending_check"]["closes_at"])

    # Between them, these keep the instrument locked, and each saves any lapse first.
    def post_until_overdue(copy):
        while moment(call(analyst, "POST", f"{path}/results", SAMPLE, copy)["posted_at"]) < closes_at:
            pass
        return [check["outcome"] for check in call(technician, "GET", f"{path}/checks")["items"]]

    with ThreadPoolExecutor(16) as pool:
        assert list(pool.map(post_until_overdue, range(16))) == [["lapsed"]] * 16
    wait_until(lambda: mails("Crowded: the daily check lapsed") == 1)


def lapses_on_time_despite(name, refusals):
    """For 10 seconds, twelve clients each repeat one of `refusals`, as (request, expected)."""
    path = register(name, 2)
    closes_at = moment(call(ADMIN, "GET", path)["pending_check"]["closes_at"])

    def repeat(client):
        (token, method, route, body), expected = refusals[client % len(refusals)]
        while now() < closes_at + timedelta(seconds=8):
            assert refusal(token, method, path + route, body, copy=client // 6) == expected

    def checks():
        listed = call(ADMIN, "GET", f"{path}/checks")["items"]
        return [(check["outcome"], moment(check["ended_at"])) for check in listed]

    with ThreadPoolExecutor(12) as pool:
        clients = pool.map(repeat, range(12))
        wait_until(checks)
        delay = (now() - closes_at).total_seconds()
        list(clients)

    assert delay < 1.5, f"the lapse was saved {delay} s after its deadline"
    assert checks() == [("lapsed", closes_at)]
    assert mails(f"{name}: the daily check lapsed") == 1
    assert call(ADMIN, "GET", f"{path}/results")["items"] == []
    assert call(ADMIN, "GET", path)["profile"]["name"] == name


def refused_requests_hold_back_no_lapse(technician, analyst):
    early = SAMPLE | {"taken_at": (now() + timedelta(hours=1)).isoformat()}
    from_the_future = (analyst, "POST", "/results", early), (400, "in_the_future")
    lapses_on_time_despite("Fast clock", [from_the_future])

    short = readings(True) | {"dichromate": []}
    reading_left_out = (technician, "POST", "/checks", short), (400, "wrong_readings")
    name_taken = (ADMIN, "PATCH", "", {"name": "Fast clock"}), (409, None)
    lapses_on_time_despite("Careless", [reading_left_out, name_taken])


def a_late_pass_brings_its_lapse_forward(technician, analyst):
    path = register("Typed late", 3600)
    closes_at = now() + timedelta(seconds=2)
    call(technician, "POST", f"{path}/checks", measured(True, closes_at - timedelta(hours=1)))
    wait_until(lambda: len(call(analyst, "GET", f"{path}/checks")["items"]) == 2)
    delay = (now() - closes_at).total_seconds()
    assert 0 <= delay < 1.5, f"the lapse was saved {delay} s after its deadline"

    for late_by, flag in [(0, None), (1, "check_expired")]:
        taken_at = (closes_at + timedelta(microseconds=late_by)).isoformat()
        assert call(analyst, "POST", f"{path}/results", SAMPLE | {"taken_at": taken_at})["flag"] == flag
    wait_until(lambda: mails("Typed late: the daily check lapsed") == 1)


def racing_passes_are_saved_in_order(technician):
    path = register("Backlog", 93600)
    times = [now() - timedelta(minutes=100 - i) for i in range(60)]

    # Each is sent to both copies at once.
    def record(i):
        status, reply = answer(send(technician, "POST", f"{path}/checks", measured(True, times[i // 2]), i))
        if status == 201:
            return reply["id"]
        assert (status, reply["code"]) == (409, "out_of_order")

    with ThreadPoolExecutor(16) as pool:
        ids = [saved for saved in pool.map(record, range(120)) if saved]
    listed = call(technician, "GET", f"{path}/checks")["items"]
    assert [check["id"] for check in listed] == sorted(ids, reverse=True)
    saved = [moment(check["measured_at"]) for check in listed]
    assert saved == sorted(set(saved), reverse=True) and saved[0] == times[-1]
    closes_at = moment(call(technician, "GET", path)["pending_check"]["closes_at"])
    assert closes_at == times[-1] + timedelta(hours=26)


def only_one_of_two_racing_decisions_is_saved(analyst, auditor, reviewers):
    for attempt in range(20):
        path = register(f"Disputed {attempt}", 93600)
        a, b, c = (call(analyst, "POST", f"{path}/results", SAMPLE)["id"] for _ in range(3))

        def decide(copy):
            ids, outcome = [([a, b], "accepted"), ([c, b], "withdrawn")][copy]
            body = {"result_ids": ids, "outcome": outcome, "reason": "It's plain."}
            status, reply = answer(send(reviewers[copy], "POST", f"{path}/decisions", body, copy))
            return reply["outcome"] if status == 201 else (status, reply["code"])

        with ThreadPoolExecutor(2) as pool:
            answers = list(pool.map(decide, range(2)))
        still_open = [row["id"] for row in call(auditor, "GET", f"{path}/results?status=open")["items"]]
        refused = (409, "already_decided")
        assert (answers, still_open) in [(["accepted", refused], [c]), ([refused, "withdrawn"], [a])]
        assert len(call(auditor, "GET", f"{path}/decisions.csv")) == 2


def the_largest_decisions_fit(analyst, auditor, reviewer):
    path = register("Unchecked", 93600)
    sample = SAMPLE | {"sample": "\N{MICROSCOPE}" * 200}
    ids = [call(analyst, "POST", f"{path}/results", sample)["id"] for _ in range(1000)]
    reason = "\N{MICROSCOPE}" * 1000
    body = {"result_ids": ids, "outcome": "accepted", "reason": reason, "revise": True}
    for _ in range(5):
        latest = call(reviewer, "POST", f"{path}/decisions", body)

    listed = call(auditor, "GET", "/results?status=accepted")["items"]
    assert [row["decision"] for row in listed] == [latest] * 100
    rows = call(auditor, "GET", f"{path}/decisions.csv")
    assert [(int(row["result_id"]), row["reason"]) for row in rows] == [(i, reason) for i in ids] * 5


def lists_are_quick_among_300_000_results(technician, analyst):
    path = register("Old", 93600)
    call(technician, "POST", f"{path}/checks", readings(True))
    doubted = [call(analyst, "POST", f"{path}/results", SAMPLE)["id"] for _ in range(150)]
    for passing in [False, True]:
        call(technician, "POST", f"{path}/checks", readings(passing))

    # The rest are copies of a clear result, so the rules needn't check each.
    clear = call(analyst, "POST", f"{path}/results", SAMPLE)["id"]
    execute(
        "alter table sample_result disable trigger user",
        copies_of(clear, 300_000 - 151),
        "alter table sample_result enable trigger user",
    )

    def get(target):
        with within(1):
            return call(analyst, "GET", target)

    for results in ["/results", f"{path}/results"]:
        first = get(f"{results}?status=open")
        second = get(f"{results}?status=open&after={first['next']}")
        assert [row["id"] for row in first["items"] + second["items"][:50]] == doubted[::-1]
        assert len(get(f"{results}?status=clear")["items"]) == len(get(results)["items"]) == 100
        assert get(f"{results}?status=repeated")["items"] == []


def the_largest_checks_fit(technician, auditor):
    path = register("\N{MICROSCOPE}" * 100, 315_360_000, size=100)
    for _ in range(100):
        call(technician, "POST", f"{path}/checks", readings(False, size=100))
    assert len(call(auditor, "GET", f"{path}/checks")["items"]) == 100
    assert len(call(auditor, "GET", f"{path}/checks.csv")) == 100 * 200

    earliest = datetime(1, 1, 1, tzinfo=timezone.utc)
    call(technician, "POST", f"{path}/checks", measured(False, earliest, size=100))
    assert moment(call(auditor, "GET", f"{path}/checks.csv")[-1]["measured_at"]) == earliest

    for i in range(100):
        register(f"Large {i}", 93600, size=100)
    assert len(call(auditor, "GET", "/instruments")["items"]) == 100


with serving(DATABASE_URL, DATABASE_URL):
    tokens = {role: add_account(role) for role in ["technician", "analyst", "auditor"]}
    racing_writes_get_the_right_flags(**tokens)
    a_window_lapses_once(tokens["auditor"])
    a_busy_instrument_lapses_on_time(tokens["technician"], tokens["analyst"])
    refused_requests_hold_back_no_lapse(tokens["technician"], tokens["analyst"])
    a_late_pass_brings_its_lapse_forward(tokens["technician"], tokens["analyst"])
    racing_passes_are_saved_in_order(tokens["technician"])
    the_largest_checks_fit(tokens["technician"], tokens["auditor"])

    reviewers = [
        call(ADMIN, "POST", "/accounts", {"name": name, "role": "reviewer"})["token"] for name in "AB"
    ]
    only_one_of_two_racing_decisions_is_saved(tokens["analyst"], tokens["auditor"], reviewers)
    the_largest_decisions_fit(tokens["analyst"], tokens["auditor"], reviewers[0])
    lists_are_quick_among_300_000_results(tokens["technician"], tokens["analyst"])
