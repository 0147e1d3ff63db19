#!/usr/bin/env python3
"""Fills the largest sketch, list, sponsors and limits in two windows, and then begins a third.

It takes up to five minutes. Set PROGRAM to the built program's path, and PORT to a free port.
"""
import os, sys, time

sys.path.insert(0, os.path.join(os.path.dirname(os.path.abspath(__file__)), "../test/support"))
from server import (call, in_parallel, longest_name, longest_names, refund, report, report_all,
                    running, wait_for_next_window)

SKETCH_KB, LIST_PLACES, SPONSORS, LIMITS, WINDOW = 16_384, 10_000, 10_000, 1000, 90
DISK_LIMIT = 8_000_000 + 12 * 2 * (SKETCH_KB * 1024 + (LIST_PLACES + SPONSORS + LIMITS) * 200)


def timed(name, function):
    began = time.monotonic()
    result = function()
    print(f"{name}: {time.monotonic() - began:.3f} s", flush=True)
    return result


with running(SKETCH_KB=SKETCH_KB, LIST_PLACES=LIST_PLACES, FREE_LIMIT=1_000_000,
             NEAR_LIMIT=1_000_000, WINDOW=f"{WINDOW}s") as server:
    in_parallel(lambda n: call("PUT", "/sponsors/" + longest_name("sponsor", n)), range(SPONSORS))
    largest_limit = {"limit": 1_000_000_000, "until": "9999-12-31T23:59:59.999Z"}
    timed("1,000 limits", lambda: in_parallel(
        lambda n: call("PUT", "/limits/" + longest_name("limited", n), largest_limit), range(LIMITS)))
    sizes = []

    def visit(number):
        assert report(longest_name("visitor", number), 400_000)["allowed"]
        if number % 50 == 0:
            sizes.append(server.bytes_on_disk())

    for _ in range(2):
        wait_for_next_window(WINDOW)
        report_all(longest_names("heavy", LIST_PLACES), 1_000_000)
        report_all(longest_names("sponsor", SPONSORS), 1_000_000)
        report_all(longest_names("limited", LIMITS), 1_000_000)
        timed("100,000 reports", lambda: in_parallel(visit, range(100_000)))
        for kind in ["heavy", "sponsor", "limited", "visitor"]:
            name = longest_name(kind, 1)
            was = report(name, 1_000_000)
            timed(f"a refund, {was['tier']}", lambda: refund(name, 1_000_000, was["resets_at"]))
            taken_off = was["estimate"] - call("GET", f"/callers/{name}")["estimate"]
            assert taken_off == (0 if was["tier"] == "estimated" else 1_000_000), was
        assert timed("crowding", lambda: call("GET", "/crowding"))["list"]["used"] == LIST_PLACES
        assert len(timed("heaviest", lambda: call("GET", "/heaviest?limit=1000"))["callers"]) == 1000

    wait_for_next_window(WINDOW)
    sponsors = timed("a read in the new window", lambda: call("GET", "/sponsors"))["sponsors"]
    assert len(sponsors) == SPONSORS
    assert len(timed("its limits", lambda: call("GET", "/limits"))["limits"]) == LIMITS
    assert timed("the report that begins it", lambda: report("ann"))["estimate"] == 1
    timed("removing a limit", lambda: call("DELETE", "/limits/" + longest_name("limited", 0)))
    print(f"the data folder reached {max(sizes)} bytes")
    assert max(sizes) <= DISK_LIMIT
