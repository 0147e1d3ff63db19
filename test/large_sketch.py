#!/usr/bin/env python3
"""Fills the largest sketch in two windows, in 64 MB of memory, and then begins more of them.

Each start has a shorter WINDOW than the last, which begins a new window.
"""
import os, sys, tempfile

sys.path.insert(0, os.path.join(os.path.dirname(os.path.abspath(__file__)), "support"))
from server import call, call_many, expect_statuses, report, reports, running

with tempfile.TemporaryDirectory(dir=".") as data:
    def start(days, sketch_kb=16_384):
        return running(DATA=data, STET_MEMORY="64M", SKETCH_KB=sketch_kb, WINDOW=f"{days}d",
                       FREE_LIMIT=1_000_000)

    for days in [36_500, 3650]:
        with start(days):
            call("PUT", "/limits/bad", {"limit": 0})
            visitors = [f"{days}-{number}" for number in range(100_000)]
            expect_statuses(call_many(reports(visitors, 400_000)), 200)

    with start(365):
        answer = report("bad")
        assert (answer["allowed"], answer["counted"]) == (False, 1), answer
        call("PUT", "/limits/ann", {"limit": 5}, statuses=[204])

    with start(30, sketch_kb=1024):
        answer = report("ann", 6)
        assert (answer["allowed"], answer["counted"]) == (False, 6), answer
