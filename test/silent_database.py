#!/usr/bin/env python3
"""Watches /healthz while one copy's link to the database goes silent, and comes back."""
import time
from concurrent.futures import ThreadPoolExecutor

from lab import *
from link import Link


def fails_in_time(monitor):
    time.sleep(monitor)
    with within(10):
        assert health(1) == 503


link = Link(DATABASE_URL)
with serving(DATABASE_URL, link.url):
    assert health(1) == 200
    link.is_silent = True
    time.sleep(1)
    with ThreadPoolExecutor(12) as pool:
        list(pool.map(fails_in_time, range(12)))
    assert health(0) == 200

    link.is_silent = False
    with within(30):
        wait_until(lambda: health(1) == 200)
