#!/usr/bin/env python3
"""Runs the largest sketch in 64 MB through windows that end by the clock, and 340,000 keys in 128 MB.

It takes up to eight minutes. Set PROGRAM to the built program's path, and PORT to a free port.
"""
import os, sys, tempfile, time, uuid

sys.path.insert(0, os.path.join(os.path.dirname(os.path.abspath(__file__)), "../test/support"))
from server import FRONT_END_TOKEN, call, call_many, expect_statuses, report, reports, running

WINDOW = 100


def wait_for_next_window():
    time.sleep(WINDOW - time.time() % WINDOW + 0.1)


def verdict(answer):
    return answer["allowed"], answer["counted"]


with tempfile.TemporaryDirectory(dir=".") as data:
    with running(DATA=data, STET_MEMORY="64M", SKETCH_KB=16_384, WINDOW=f"{WINDOW}s"):
        call("PUT", "/limits/bad", {"limit": 0})
        for window in range(2):
            wait_for_next_window()
            expect_statuses(call_many(reports([f"{window}-{n}" for n in range(400_000)], 200)), 200)
        wait_for_next_window()
        [(status, answer)] = call_many(reports(["bad"]))
        assert (status, verdict(answer)) == (200, (False, 1)), answer
        expect_statuses(call_many([("PUT", "/limits/ann", {"limit": 5})]), 204)

    with running(DATA=data, STET_MEMORY="64M", SKETCH_KB=1024, WINDOW=f"{WINDOW}s"):
        wait_for_next_window()
        assert verdict(report("ann", 6)) == (False, 6)

with running(STET_MEMORY="128M", RETRY_KEYS=400_000, WINDOW="36500d"):
    report("scraper", 2000)
    callers = ["scraper" if number % 100 == 0 else str(number) for number in range(340_000)]
    keyed = (("POST", "/calls", {"caller": caller}, uuid.uuid4()) for caller in callers)
    answers = call_many(keyed, FRONT_END_TOKEN)
    expect_statuses(answers, 200)
    assert [answer["allowed"] for _, answer in answers] == [it != "scraper" for it in callers]
    assert call("GET", "/callers/scraper")["counted"] == 2000 + 3400
