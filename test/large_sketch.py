#!/usr/bin/env python3
"""Fills the largest sketch in two windows, in 64 MB of memory, and then begins more of them.

Each start has a shorter WINDOW than the last, which begins a new window.
"""
import os, re, sys, tempfile

sys.path.insert(0, os.path.join(os.path.dirname(os.path.abspath(__file__)), "support"))
from server import WontStart, call, call_many, expect_statuses, report, reports, running

with tempfile.TemporaryDirectory(dir=".") as data:
    def start(days, sketch_kb=16_384, memory="64M"):
        return running(DATA=data, STET_MEMORY=memory, SKETCH_KB=sketch_kb, WINDOW=f"{days}d",
                       FREE_LIMIT=1_000_000)

    def refusal(*settings):
        try:
            with start(*settings):
                raise AssertionError("it started")
        except WontStart as stop:
            exit_code, message = stop.args
            assert exit_code == 2 and re.search("STET_MEMORY.* to 6[0-4]M", message), stop
            return message

    assert "lower SKETCH_KB" in refusal(36_500, 16_384, "48M") and not os.listdir(data)
    for days in [36_500, 3650]:
        with start(days):
            call("PUT", "/limits/bad", {"limit": 0})
            visitors = [f"{days}-{number}" for number in range(100_000)]
            expect_statuses(call_many(reports(visitors, 400_000)), 200)

    # Lowering SKETCH_KB doesn't shrink the windows that are stored.
    assert "stored" in refusal(365, 1024, "48M")

    with start(365):
        answer = report("bad")
        assert (answer["allowed"], answer["counted"]) == (False, 1), answer
        call("PUT", "/limits/ann", {"limit": 5}, statuses=[204])

    with start(30, sketch_kb=1024):
        answer = report("ann", 6)
        assert (answer["allowed"], answer["counted"]) == (False, 6), answer
