#!/usr/bin/env python3
"""Sends more keys than fit in memory, with every hundredth report for a caller who is refused."""
import os, sys, uuid

sys.path.insert(0, os.path.join(os.path.dirname(os.path.abspath(__file__)), "support"))
from server import FRONT_END_TOKEN, call, call_many, expect_statuses, report, running

with running(STET_MEMORY="48M", RETRY_KEYS=400_000, WINDOW="36500d"):
    assert report("scraper", 2000)["allowed"] is False
    callers = ["scraper" if number % 100 == 0 else str(number) for number in range(200_000)]
    keyed = (("POST", "/calls", {"caller": caller}, uuid.uuid4()) for caller in callers)
    answers = call_many(keyed, FRONT_END_TOKEN)
    expect_statuses(answers, 200, 429)
    assert answers[-1][0] == 429
    assert [answer["allowed"] for _, answer in answers] == [it != "scraper" for it in callers]
    counted = [status for status, _ in answers[::100]].count(200)
    assert call("GET", "/callers/scraper")["counted"] == 2000 + counted
