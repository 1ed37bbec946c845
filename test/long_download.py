#!/usr/bin/env python3
"""Revises results during a download of flags.csv that's too long for any buffer."""
import csv, io, subprocess, urllib.request

from lab import *


def a_download_shows_all_of_a_decision_or_none():
    path = register("Unchecked", 93600)
    first = call(analyst, "POST", f"{path}/results", SAMPLE | {"sample": "S" * 200})["id"]
    copies = """
        insert into sample_result
        select nextval('sample_result_id_seq'), instrument_id, sample, wavelength_pm, absorbance,
          taken_at, posted_at, analyst_id, flag
        from sample_result, generate_series(1, 50000)"""
    subprocess.run(["psql", "-Xq", "-c", copies, DATABASE_URL], check=True)
    last = call(analyst, "POST", f"{path}/results", SAMPLE | {"sample": "S" * 200})["id"]
    decision = {"result_ids": [first, last], "outcome": "accepted", "reason": "It's plain."}
    call(reviewer, "POST", f"{path}/decisions", decision)

    url = f"http://127.0.0.1:{PORTS[0]}{path}/flags.csv"
    request = urllib.request.Request(url, headers={"authorization": f"Bearer {auditor}"})
    with urllib.request.urlopen(request, timeout=60) as download:
        start = download.read(2000)
        with within(2):
            call(reviewer, "POST", f"{path}/decisions", decision | {"outcome": "withdrawn", "revise": True})
        rows = list(csv.DictReader(io.StringIO((start + download.read()).decode("utf-8-sig"))))

    assert len(rows) == 50_002
    assert rows[0]["status"] == rows[-1]["status"], (rows[0]["status"], rows[-1]["status"])
    rows = call(auditor, "GET", f"{path}/flags.csv")
    assert rows[0]["status"] == rows[-1]["status"] == "withdrawn"


with serving(DATABASE_URL, DATABASE_URL):
    analyst, reviewer, auditor = map(add_account, ["analyst", "reviewer", "auditor"])
    a_download_shows_all_of_a_decision_or_none()
