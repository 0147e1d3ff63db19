#!/usr/bin/env python3
"""Names as many sponsors as there may be, and races for the last place."""
import os, sys

sys.path.insert(0, os.path.join(os.path.dirname(os.path.abspath(__file__)), "support"))
from server import call, in_parallel, longest_names, report, running

with running(FREE_LIMIT=10):
    names = longest_names("sponsor", 9_999)
    in_parallel(lambda name: call("PUT", f"/sponsors/{name}", statuses=[204]), names)

    rivals = [f"rival-{number}" for number in range(8)]
    refusals = in_parallel(lambda name: call("PUT", f"/sponsors/{name}", statuses=[204, 409]), rivals)
    [winner] = [name for name, refusal in zip(rivals, refusals) if refusal is None]
    assert [refusal["error"] for refusal in refusals if refusal] == ["too_many_sponsors"] * 7
    assert call("GET", "/sponsors")["sponsors"] == sorted(names + [winner])

    # A caller who was turned away is metered as before, and a sponsor can still be named again.
    call("PUT", "/sponsors/ann", statuses=[409])
    assert not report("ann", 11)["allowed"] and report(winner, 11)["allowed"]
    call("PUT", "/limits/bot", {"limit": 0})
    call("PUT", "/sponsors/bot", statuses=[409])
    assert not report("bot")["allowed"]
    call("PUT", f"/sponsors/{winner}", statuses=[204])

    call("DELETE", f"/sponsors/{winner}", statuses=[204])
    call("PUT", "/sponsors/ann", statuses=[204])
    answer = report("ann")
    assert answer["allowed"] and answer["tier"] == "sponsor" and answer["counted"] == 12, answer
