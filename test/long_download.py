#!/usr/bin/env python3
"""Revises results during a download of flags.csv that's too long for any buffer."""
from lab import *


def a_download_shows_all_of_a_decision_or_none():
    path = register("Unchecked", 93600)
    first = call(analyst, "POST", f"{path}/results", SAMPLE | {"sample": "S" * 200})["id"]
    execute(copies_of(first, 50_000))
    last = call(analyst, "POST", f"{path}/results", SAMPLE | {"sample": "S" * 200})["id"]
    decision = {"result_ids": [first, last], "outcome": "accepted", "reason": "It's plain."}
    call(reviewer, "POST", f"{path}/decisions", decision)

    with send(auditor, "GET", f"{path}/flags.csv").getresponse() as download:
        start = download.read(2000)
        with within(2):
            call(reviewer, "POST", f"{path}/decisions", decision | {"outcome": "withdrawn", "revise": True})
        rows = rows_of(start + download.read())

    assert len(rows) == 50_002
    assert rows[0]["status"] == rows[-1]["status"], (rows[0]["status"], rows[-1]["status"])
    rows = call(auditor, "GET", f"{path}/flags.csv")
    assert rows[0]["status"] == rows[-1]["status"] == "withdrawn"


with serving(DATABASE_URL, DATABASE_URL):
    analyst, reviewer, auditor = map(add_account, ["analyst", "reviewer", "auditor"])
    a_download_shows_all_of_a_decision_or_none()
