#!/usr/bin/env python3
"""Runs the largest sketch in 64 MB through windows that end by the clock, and 340,000 keys in 128 MB.

It takes up to eight minutes. Set PROGRAM to the built program's path, and PORT to a free port.
"""
import os, sys, tempfile

sys.path.insert(0, os.path.join(os.path.dirname(os.path.abspath(__file__)), "../test/support"))
from key_flood import flood_with_keys
from server import call, report, report_all, running, wait_for_next_window

WINDOW = 100


def verdict(answer):
    return answer["allowed"], answer["counted"]


with tempfile.TemporaryDirectory(dir=".") as data:
    with running(DATA=data, STET_MEMORY="64M", SKETCH_KB=16_384, WINDOW=f"{WINDOW}s"):
        call("PUT", "/limits/bad", {"limit": 0})
        for window in range(2):
            wait_for_next_window(WINDOW)
            report_all([f"{window}-{number}" for number in range(400_000)], 200)
        wait_for_next_window(WINDOW)
        assert verdict(report("bad")) == (False, 1)
        call("PUT", "/limits/ann", {"limit": 5}, statuses=[204])

    with running(DATA=data, STET_MEMORY="64M", SKETCH_KB=1024, WINDOW=f"{WINDOW}s"):
        wait_for_next_window(WINDOW)
        assert verdict(report("ann", 6)) == (False, 6)

assert all(flood_with_keys(340_000, memory="128M"))
