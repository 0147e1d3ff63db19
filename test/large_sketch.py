#!/usr/bin/env python3
"""Fills the largest sketch in two windows, in 64 MB of memory, and then begins more of them.

Each start has a shorter WINDOW than the last, which begins a new window.
"""
import os, re, sys, tempfile

sys.path.insert(0, os.path.join(os.path.dirname(os.path.abspath(__file__)), "support"))
from server import call, memory_refusal, report, report_all, running

with tempfile.TemporaryDirectory(dir=".") as data:
    def settings(days, sketch_kb=16_384, memory="64M"):
        return dict(DATA=data, STET_MEMORY=memory, SKETCH_KB=sketch_kb, WINDOW=f"{days}d",
                    FREE_LIMIT=1_000_000)

    def refusal_in_48m(days, sketch_kb):
        message = memory_refusal(**settings(days, sketch_kb, "48M"))
        assert message and re.search("STET_MEMORY.* to 6[0-4]M", message), message
        return message

    assert "lower SKETCH_KB" in refusal_in_48m(36_500, 16_384) and not os.listdir(data)
    for days in [36_500, 3650]:
        with running(**settings(days)):
            call("PUT", "/limits/bad", {"limit": 0})
            report_all([f"{days}-{number}" for number in range(100_000)], 400_000)

    # Lowering SKETCH_KB doesn't shrink the windows that are stored.
    assert "stored" in refusal_in_48m(365, 1024)

    with running(**settings(365)):
        answer = report("bad")
        assert (answer["allowed"], answer["counted"]) == (False, 1), answer
        call("PUT", "/limits/ann", {"limit": 5}, statuses=[204])

    with running(**settings(30, sketch_kb=1024)):
        answer = report("ann", 6)
        assert (answer["allowed"], answer["counted"]) == (False, 6), answer
