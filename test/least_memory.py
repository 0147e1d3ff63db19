#!/usr/bin/env python3
"""In the least memory that the server accepts, fills all that its settings allow, window by window.

Each start has a shorter WINDOW than the last, which begins a new window.
"""
import os, sys, tempfile, uuid

sys.path.insert(0, os.path.join(os.path.dirname(os.path.abspath(__file__)), "support"))
from server import (FRONT_END_TOKEN, call, call_many, expect_statuses, least_memory, longest_name,
                    reports, running)

READS = ["/crowding", "/heaviest?limit=1000", "/callers/ann?window=previous"]


def names(kind, count):
    return [longest_name(kind, number) for number in range(count)]


def fill(sketch_kb, places):
    sponsors, limited = names("sponsor", 10_000), names("limited", 1000)
    limit = {"limit": 1_000_000_000, "until": "9999-12-31T23:59:59.999Z"}
    expect_statuses(call_many(("PUT", f"/sponsors/{name}") for name in sponsors), 204)
    expect_statuses(call_many(("PUT", f"/limits/{name}", limit) for name in limited), 204)
    expect_statuses(call_many(reports(sponsors + limited + names("heavy", places), 1_000_000)), 200)
    expect_statuses(call_many(reports(map(str, range(4 * sketch_kb)), 400_000)), 200)


def fill_keys():
    """Returns how many keys the front end had room for."""
    statuses = []
    while 429 not in statuses:
        keyed = [(*request, uuid.uuid4()) for request in reports(["scraper"] * 1000, 1_000_000)]
        answers = call_many(keyed, FRONT_END_TOKEN)
        expect_statuses(answers, 200, 429)
        statuses += [status for status, _ in answers]
    call("PUT", "/limits/" + longest_name("limited", 0), {"limit": 0}, key=str(uuid.uuid4()))
    return statuses.count(200)


def begin_window():
    expect_statuses(call_many(("GET", path) for path in READS * 4), 200)
    answers = call_many(reports(names("sponsor", 16) + names("limited", 16)))
    expect_statuses(answers, 200)
    assert [(answer["tier"], answer["counted"]) for _, answer in answers] \
        == [("sponsor", 1)] * 16 + [("limited", 1)] * 16


def check(sketch_kb, places, megabytes=None, least_keys=1000):
    sizes = dict(SKETCH_KB=sketch_kb, LIST_PLACES=places, FREE_LIMIT=1_000_000, RETRY_KEYS=10**9)
    megabytes = megabytes or least_memory(**sizes)
    with tempfile.TemporaryDirectory(dir=".") as data:
        def start(days):
            return running(DATA=data, STET_MEMORY=f"{megabytes}M", WINDOW=f"{days}d", **sizes)

        with start(36_500):
            keys = fill_keys()
            assert keys >= least_keys, keys
            fill(sketch_kb, places)
        with start(3650):
            begin_window()
            fill(sketch_kb, places)
        with start(365):
            begin_window()
            fill_keys()
    print(f"{sizes} ran in {megabytes} MB, with {keys} keys", flush=True)


check(1024, 1000, megabytes=32, least_keys=20_000)  # the default sizes
check(1024, 1000)
check(1, 10_000)
check(16_384, 1)
