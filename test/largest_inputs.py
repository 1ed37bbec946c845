#!/usr/bin/env python3
"""Sends the largest requests that the limits allow, and reads the lists of a long history."""
from datetime import datetime, timezone

from lab import *


def the_largest_checks_fit():
    path = register("\N{MICROSCOPE}" * 100, 315_360_000, size=100)
    for _ in range(100):
        call(technician, "POST", f"{path}/checks", readings(False, size=100))
    assert len(call(auditor, "GET", f"{path}/checks")["items"]) == 100
    assert len(call(auditor, "GET", f"{path}/checks.csv")) == 100 * 200

    earliest = datetime(1, 1, 1, tzinfo=timezone.utc)
    call(technician, "POST", f"{path}/checks", measured(False, earliest, size=100))
    assert moment(call(auditor, "GET", f"{path}/checks.csv")[-1]["measured_at"]) == earliest

    for i in range(100):
        register(f"Large {i}", 93600, size=100)
    assert len(call(auditor, "GET", "/instruments")["items"]) == 100


def the_largest_decisions_fit():
    path = register("Unchecked", 93600)
    sample = SAMPLE | {"sample": "\N{MICROSCOPE}" * 200}
    ids = [call(analyst, "POST", f"{path}/results", sample)["id"] for _ in range(1000)]
    reason = "\N{MICROSCOPE}" * 1000
    body = {"result_ids": ids, "outcome": "accepted", "reason": reason, "revise": True}
    for _ in range(5):
        latest = call(reviewer, "POST", f"{path}/decisions", body)

    listed = call(auditor, "GET", "/results?status=accepted")["items"]
    assert [row["decision"] for row in listed] == [latest] * 100
    rows = call(auditor, "GET", f"{path}/decisions.csv")
    assert [(int(row["result_id"]), row["reason"]) for row in rows] == [(i, reason) for i in ids] * 5


def lists_are_quick_among_300_000_results():
    elsewhere = call(analyst, "POST", f"{register('Another', 93600)}/results", SAMPLE)["id"]
    path = register("Old", 93600)
    call(technician, "POST", f"{path}/checks", readings(True))
    doubted = [call(analyst, "POST", f"{path}/results", SAMPLE)["id"] for _ in range(150)]
    for passing in [False, True]:
        call(technician, "POST", f"{path}/checks", readings(passing))

    # The rest are copies of a clear result, so the rules needn't check each.
    clear = call(analyst, "POST", f"{path}/results", SAMPLE)["id"]
    execute(
        "alter table sample_result disable trigger user",
        copies_of(clear, 300_000 - 151),
        "alter table sample_result enable trigger user",
    )

    def get(target):
        with within(1):
            return call(analyst, "GET", target)

    for results, others in [("/results", [elsewhere]), (f"{path}/results", [])]:
        first = get(f"{results}?status=open")
        second = get(f"{results}?status=open&after={first['next']}")
        assert [row["id"] for row in first["items"] + second["items"]] == doubted[::-1] + others
        assert len(get(f"{results}?status=clear")["items"]) == len(get(results)["items"]) == 100
        assert get(f"{results}?status=repeated")["items"] == []


with serving(DATABASE_URL, DATABASE_URL):
    technician, analyst, reviewer, auditor = map(add_account, ["technician", "analyst", "reviewer", "auditor"])
    the_largest_checks_fit()
    the_largest_decisions_fit()
    lists_are_quick_among_300_000_results()
