#!/usr/bin/env python3
"""Dates results that are sent as "now" to a copy that's far from the database."""
import time
from collections import Counter
from concurrent.futures import ThreadPoolExecutor

from lab import *
from link import Link

FAST, SLOW = 0, 1


def check(path, passing, copy=FAST):
    return call(technician, "POST", f"{path}/checks", readings(passing), copy)


def post(path):
    return call(analyst, "POST", f"{path}/results", SAMPLE, SLOW)


def post_just_ahead_of_a_pass(path):
    with ThreadPoolExecutor(1) as pool:
        posted = pool.submit(post, path)
        time.sleep(0.1)
        check(path, True)
    return posted.result()


def a_later_pass_does_not_clear_it(path):
    check(path, False)
    posted = post_just_ahead_of_a_pass(path)
    assert (posted["flag"], posted["status"]) == ("check_failed", "open"), posted


def an_earlier_failure_flags_it(path):
    check(path, True)
    check(path, False)
    posted = post(path)
    assert (posted["flag"], posted["status"]) == ("check_failed", "open"), posted


def a_pass_that_the_same_copy_has_answered_clears_it(path):
    check(path, False)
    check(path, True, SLOW)
    posted = post(path)
    assert (posted["flag"], posted["status"]) == (None, "clear"), posted


def status_of_only_result(path):
    [listed] = call(analyst, "GET", f"{path}/results")["items"]
    return listed["status"]


def a_later_pass_does_not_hide_it_from_a_failure(path):
    check(path, True)
    time.sleep(1)
    failed_at = now()
    assert post_just_ahead_of_a_pass(path)["status"] == "clear"
    check(path, True)
    call(technician, "POST", f"{path}/checks", measured(False, failed_at))
    assert status_of_only_result(path) == "open"


def an_earlier_pass_does_not_hide_it_from_a_failure(path):
    check(path, True)
    time.sleep(1)
    check(path, True)
    assert post(path)["status"] == "clear"
    check(path, False)
    assert status_of_only_result(path) == "open"


def a_pass_clears_none_of_a_crowd():
    """700 are more than the server library runs at once by default, and each waits to sign in."""
    path = register("Crowded", 93600)
    check(path, False)
    link.delays = (2, 2)
    sent = [send(analyst, "POST", f"{path}/results", SAMPLE, SLOW) for _ in range(700)]
    time.sleep(0.5)
    check(path, True)
    link.delays = (0, 0)
    flags = Counter((status, posted.get("flag")) for status, posted in map(answer, sent))
    assert flags == {(201, "check_failed"): 700}, flags


def at_once(cases):
    paths = [register(f"{case.__name__} {link.delays}", 93600) for case in cases]
    with ThreadPoolExecutor(len(cases)) as pool:
        list(pool.map(lambda case, path: case(path), cases, paths))


link = Link(DATABASE_URL)
with serving(DATABASE_URL, link.url):
    technician, analyst = add_account("technician"), add_account("analyst")
    link.delays = (0.25, 0.25)
    at_once(
        [
            a_later_pass_does_not_clear_it,
            an_earlier_failure_flags_it,
            a_pass_that_the_same_copy_has_answered_clears_it,
            a_later_pass_does_not_hide_it_from_a_failure,
            an_earlier_pass_does_not_hide_it_from_a_failure,
        ]
    )
    a_pass_clears_none_of_a_crowd()
