#!/usr/bin/env python3
"""In the least memory that the server accepts, fills all that its settings allow, window by window.

Each start has a shorter WINDOW than the last, which begins a new window.
"""
import os, sys, tempfile

sys.path.insert(0, os.path.join(os.path.dirname(os.path.abspath(__file__)), "support"))
from server import (call_many, expect_statuses, least_memory, longest_name, reports, running)

READS = ["/crowding", "/heaviest?limit=1000", "/callers/ann?window=previous"]


def names(kind, count):
    return [longest_name(kind, number) for number in range(count)]


def fill(sketch_kb, places):
    sponsors, limited = names("sponsor", 10_000), names("limited", 1000)
    limit = {"limit": 1_000_000_000, "until": "9999-12-31T23:59:59.999Z"}
    expect_statuses(call_many(("PUT", f"/sponsors/{name}") for name in sponsors), 204)
    expect_statuses(call_many(("PUT", f"/limits/{name}", limit) for name in limited), 204)
    expect_statuses(call_many(reports(sponsors + limited + names("heavy", places), 1_000_000)), 200)
    expect_statuses(call_many(reports(map(str, range(4 * sketch_kb)), 400_000)), 200)


def begin_window():
    expect_statuses(call_many(("GET", path) for path in READS * 4), 200)
    answers = call_many(reports(names("sponsor", 16) + names("limited", 16)))
    expect_statuses(answers, 200)
    assert [(answer["tier"], answer["counted"]) for _, answer in answers] \
        == [("sponsor", 1)] * 16 + [("limited", 1)] * 16


def check(sketch_kb, places):
    sizes = dict(SKETCH_KB=sketch_kb, LIST_PLACES=places, FREE_LIMIT=1_000_000)
    megabytes = least_memory(**sizes)
    print(f"{sizes} start in {megabytes} MB", flush=True)
    with tempfile.TemporaryDirectory(dir=".") as data:
        for days in [36_500, 3650, 365]:
            with running(DATA=data, STET_MEMORY=f"{megabytes}M", WINDOW=f"{days}d", **sizes):
                if days != 36_500:
                    begin_window()
                if days != 365:
                    fill(sketch_kb, places)
    return megabytes


assert check(1024, 1000) <= 32  # the default sizes
check(1, 10_000)
check(16_384, 1)
