#!/usr/bin/env python3
"""Sends writes to one instrument through both copies at once."""
from concurrent.futures import ThreadPoolExecutor
from datetime import timedelta

from lab import *


def racing_writes_get_the_right_flags():
    path = register("Busy", 93600)

    def write(i):
        if i % 11 == 0:
            return call(technician, "POST", f"{path}/checks", readings(i % 3 != 0), copy=i)
        if i % 50 == 1:
            return call(ADMIN, "PATCH", path, {"allowed_seconds": 93600 + i}, copy=i // 50)
        return call(analyst, "POST", f"{path}/results", SAMPLE, copy=i)

    with ThreadPoolExecutor(16) as pool:
        saved = list(pool.map(write, range(1350)))

    checks = sorted((row for row in saved if "outcome" in row), key=lambda row: moment(row["ended_at"]))
    rows = call(auditor, "GET", f"{path}/flags.csv")
    assert [int(row["result_id"]) for row in rows] == sorted(r["id"] for r in saved if "flag" in r)
    for row in rows:
        taken_at = moment(row["taken_at"])
        before = [check for check in checks if moment(check["ended_at"]) < taken_at]
        if not before:
            expected = ("yes", "never_checked", "")
        elif before[-1]["outcome"] == "failed":
            expected = ("yes", "check_failed", str(before[-1]["id"]))
        else:
            expected = ("no", "", str(before[-1]["id"]))
        assert (row["flagged"], row["reason"], row["check_id"]) == expected, row

        # No check here has a measured_at, so each was measured as it was recorded. Then the first
        # failure to reach an unflagged result can only be its next check. src/model.tests has the
        # whole rule.
        next_check = checks[len(before) :][:1]
        is_flagged = expected[0] == "yes"
        failures = [str(c["id"]) for c in next_check if c["outcome"] == "failed" and not is_flagged]
        assert row["doubted_by"] == "".join(failures), row
        assert row["status"] == ("open" if is_flagged or failures else "clear"), row

    wait_until(lambda: mails("Busy: the daily check failed") == 41)


def racing_passes_are_saved_in_order():
    path = register("Backlog", 93600)
    times = [now() - timedelta(minutes=100 - i) for i in range(60)]

    # Each is sent to both copies at once.
    def record(i):
        status, reply = answer(send(technician, "POST", f"{path}/checks", measured(True, times[i // 2]), i))
        if status == 201:
            return reply["id"]
        assert (status, reply["code"]) == (409, "out_of_order")

    with ThreadPoolExecutor(16) as pool:
        ids = [saved for saved in pool.map(record, range(120)) if saved]
    listed = call(technician, "GET", f"{path}/checks")["items"]
    assert [check["id"] for check in listed] == sorted(ids, reverse=True)
    saved = [moment(check["measured_at"]) for check in listed]
    assert saved == sorted(set(saved), reverse=True) and saved[0] == times[-1]
    closes_at = moment(call(technician, "GET", path)["pending_check"]["closes_at"])
    assert closes_at == times[-1] + timedelta(hours=26)


def only_one_of_two_racing_decisions_is_saved():
    for attempt in range(20):
        path = register(f"Disputed {attempt}", 93600)
        a, b, c = (call(analyst, "POST", f"{path}/results", SAMPLE)["id"] for _ in range(3))

        def decide(copy):
            ids, outcome = [([a, b], "accepted"), ([c, b], "withdrawn")][copy]
            body = {"result_ids": ids, "outcome": outcome, "reason": "It's plain."}
            status, reply = answer(send(reviewers[copy], "POST", f"{path}/decisions", body, copy))
            return reply["outcome"] if status == 201 else (status, reply["code"])

        with ThreadPoolExecutor(2) as pool:
            answers = list(pool.map(decide, range(2)))
        still_open = [row["id"] for row in call(auditor, "GET", f"{path}/results?status=open")["items"]]
        refused = (409, "already_decided")
        assert (answers, still_open) in [(["accepted", refused], [c]), ([refused, "withdrawn"], [a])]
        assert len(call(auditor, "GET", f"{path}/decisions.csv")) == 2


with serving(DATABASE_URL, DATABASE_URL):
    technician, analyst, auditor = map(add_account, ["technician", "analyst", "auditor"])
    reviewers = [add_account("reviewer"), add_account("reviewer")]
    racing_writes_get_the_right_flags()
    racing_passes_are_saved_in_order()
    only_one_of_two_racing_decisions_is_saved()
