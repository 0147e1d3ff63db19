#!/usr/bin/env python3
"""Gives as many callers a limit as may have one, and races for the last place."""
import os, sys

sys.path.insert(0, os.path.join(os.path.dirname(os.path.abspath(__file__)), "support"))
from server import call, in_parallel, longest_names, report_all, running


def set_limit(name, limit, *statuses):
    return call("PUT", f"/limits/{name}", {"limit": limit}, statuses=statuses)


with running(FREE_LIMIT=10, LIST_PLACES=1, SKETCH_KB=1):
    names = longest_names("limited", 999)
    in_parallel(lambda name: set_limit(name, 2, 204), names)

    rivals = [f"rival-{number}" for number in range(8)]
    refusals = in_parallel(lambda name: set_limit(name, 2, 204, 409), rivals)
    [winner] = [name for name, refusal in zip(rivals, refusals) if refusal is None]
    assert [refusal["error"] for refusal in refusals if refusal] == ["too_many_limits"] * 7

    # The list is full and the sketch is swamped, and yet each is served just their own two calls.
    report_all([f"visitor-{number}" for number in range(2000)], 1000)
    for is_allowed in [True, True, False]:
        assert [answer["allowed"] for answer in report_all(names + [winner])] == [is_allowed] * 1000
    limits = call("GET", "/limits")["limits"]
    assert [(row["caller"], row["counted"]) for row in limits] == [(name, 3) for name in sorted(names + [winner])]

    call("PUT", "/sponsors/acme")
    assert set_limit("acme", 5, 409)["error"] == "is_sponsor"
    assert set_limit("ann", 5, 409)["error"] == "too_many_limits"
    assert call("GET", "/limits")["limits"] == limits
    set_limit(winner, 5, 204)

    call("DELETE", f"/limits/{winner}", statuses=[204])
    set_limit("ann", 5, 204)
    set_limit("bo", 5, 409)
    call("PUT", "/sponsors/ann")
    set_limit("bo", 5, 204)
