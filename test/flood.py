#!/usr/bin/env python3
"""Floods a small sketch with callers who each call once, while one caller calls all the time."""
import os, sys

sys.path.insert(0, os.path.join(os.path.dirname(os.path.abspath(__file__)), "support"))
from server import call, in_parallel, longest_name, report, running

SKETCH_KB, LIST_PLACES = 4, 20

# This is the figure that README.md gives for the whole data folder.
DISK_LIMIT = 8_000_000 + 12 * 2 * (SKETCH_KB * 1024 + LIST_PLACES * 200)

with running(SKETCH_KB=SKETCH_KB, LIST_PLACES=LIST_PLACES, FREE_LIMIT=20) as server:
    most = 0

    def step(number):
        global most
        answer = report(longest_name("visitor", number))
        assert answer["allowed"] and answer["estimate"] >= 1, answer
        if number % 20 == 0:
            most = max(most, server.bytes_on_disk())
            return report("heavy")["allowed"]

    allowed = in_parallel(step, range(60_000))
    assert most <= DISK_LIMIT, most

    # The sketch is swamped, so that everyone looks near the limit, and yet only one was refused.
    crowding = call("GET", "/crowding")
    assert crowding["sketch"]["share_near_limit"] == 1, crowding
    assert crowding["list"] == {"places": LIST_PLACES, "used": LIST_PLACES}, crowding
    assert 20 <= allowed.count(True) < 100, allowed.count(True)
    [heaviest] = call("GET", "/heaviest?limit=1")["callers"]
    assert heaviest["caller"] == "heavy" and heaviest["counted"] <= 3000 <= heaviest["estimate"]
    print(f"the data folder reached {most} bytes")
