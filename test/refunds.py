#!/usr/bin/env python3
"""Refunds an outage's calls, many at a time, while a crowd swamps a small sketch."""
import os, sys

sys.path.insert(0, os.path.join(os.path.dirname(os.path.abspath(__file__)), "support"))
from server import call, in_parallel, longest_names, refund, report, report_all, running


def fail_to_serve(name, calls):
    answer = report(name, calls)
    refund(name, calls, answer["resets_at"])
    return answer["allowed"]


with running(FREE_LIMIT=20, LIST_PLACES=20, SKETCH_KB=1):
    call("PUT", "/limits/uni", {"limit": 20})
    served = longest_names("served", 500)
    report_all(served, 5)

    # At most 16 calls are waiting for their refunds at once, so nobody is ever over the limit.
    callers = ["uni" if number % 2 else f"retry-{number % 100}" for number in range(4000)]
    assert all(in_parallel(lambda name: fail_to_serve(name, 1), callers, at_once=16))
    assert call("GET", "/limits")["limits"][0]["counted"] == 0

    # The largest refunds, for names that share counters with everyone, lower nobody else's estimate.
    resets_at = report("uni")["resets_at"]
    in_parallel(lambda name: refund(name, 1_000_000, resets_at), longest_names("stranger", 2000))
    for usage in in_parallel(lambda name: call("GET", f"/callers/{name}"), served):
        assert usage["counted"] <= 5 <= usage["estimate"], usage
