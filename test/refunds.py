#!/usr/bin/env python3
"""Refunds an outage's calls, many at a time, while a crowd swamps a small sketch."""
import os, sys

sys.path.insert(0, os.path.join(os.path.dirname(os.path.abspath(__file__)), "support"))
from server import call, in_parallel, longest_name, refund, report, running


def fail_to_serve(name, calls):
    answer = report(name, calls)
    refund(name, calls, answer["resets_at"])
    return answer["allowed"]


with running(FREE_LIMIT=20, LIST_PLACES=20, SKETCH_KB=1, WINDOW="36500d"):
    call("PUT", "/limits/uni", {"limit": 20})
    served = [longest_name("served", number) for number in range(500)]
    in_parallel(lambda name: report(name, 5), served)

    # At most 16 calls are waiting for their refunds at once, so nobody is ever over the limit.
    assert all(in_parallel(lambda n: fail_to_serve("uni" if n % 2 else f"retry-{n % 100}", 1), range(4000)))
    assert call("GET", "/limits")["limits"][0]["counted"] == 0

    # The largest refunds, for names that share counters with everyone, lower nobody else's estimate.
    resets_at = report("uni")["resets_at"]
    in_parallel(lambda n: refund(longest_name("stranger", n), 1_000_000, resets_at), range(2000))
    for usage in in_parallel(lambda name: call("GET", f"/callers/{name}"), served):
        assert usage["counted"] <= 5 <= usage["estimate"], usage
