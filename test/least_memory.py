#!/usr/bin/env python3
"""In the least memory that the server accepts, fills all that its settings allow, window by window.

Each start has a shorter WINDOW than the last, which begins a new window.
"""
import os, sys, tempfile, uuid

sys.path.insert(0, os.path.join(os.path.dirname(os.path.abspath(__file__)), "support"))
from server import (call, in_parallel, longest_name, longest_names, memory_refusal, report,
                    report_all, running)

READS = ["/crowding", "/heaviest?limit=1000", "/callers/ann?window=previous"]


def least_memory(sizes):
    """Returns the lowest STET_MEMORY, in MB, with which the server starts."""
    return next(megabytes for megabytes in range(16, 1024)
                if not memory_refusal(STET_MEMORY=f"{megabytes}M", **sizes))


def fill(sketch_kb, places):
    sponsors, limited = longest_names("sponsor", 10_000), longest_names("limited", 1000)
    limit = {"limit": 1_000_000_000, "until": "9999-12-31T23:59:59.999Z"}
    in_parallel(lambda name: call("PUT", f"/sponsors/{name}", statuses=[204]), sponsors)
    in_parallel(lambda name: call("PUT", f"/limits/{name}", limit, statuses=[204]), limited)
    report_all(sponsors + limited + longest_names("heavy", places), 1_000_000)
    report_all(map(str, range(4 * sketch_kb)), 400_000)


def fill_keys():
    """Returns how many keys the front end had room for."""
    def has_room(_):
        return "error" not in report("scraper", 1_000_000, statuses=[200, 429], key=uuid.uuid4())

    had_room = []
    while all(had_room):
        had_room += in_parallel(has_room, range(1000))
    call("PUT", "/limits/" + longest_name("limited", 0), {"limit": 0}, key=uuid.uuid4())
    return had_room.count(True)


def begin_window():
    in_parallel(lambda path: call("GET", path, statuses=[200]), READS * 4)
    answers = report_all(longest_names("sponsor", 16) + longest_names("limited", 16))
    assert [(answer["tier"], answer["counted"]) for answer in answers] \
        == [("sponsor", 1)] * 16 + [("limited", 1)] * 16


def check(sketch_kb, places, megabytes=None, least_keys=1000):
    sizes = dict(SKETCH_KB=sketch_kb, LIST_PLACES=places, FREE_LIMIT=1_000_000, RETRY_KEYS=10**9)
    megabytes = megabytes or least_memory(sizes)
    with tempfile.TemporaryDirectory(dir=".") as data:
        def start(days):
            return running(DATA=data, STET_MEMORY=f"{megabytes}M", WINDOW=f"{days}d", **sizes)

        with start(36_500):
            keys = fill_keys()
            assert keys >= least_keys, keys
            fill(sketch_kb, places)
        with start(3650):
            begin_window()
            fill(sketch_kb, places)
        with start(365):
            begin_window()
            fill_keys()
    print(f"{sizes} ran in {megabytes} MB, with {keys} keys", flush=True)


check(1024, 1000, megabytes=32, least_keys=20_000)  # the default sizes
check(1024, 1000)
check(1, 10_000)
check(16_384, 1)
