#!/usr/bin/env python3
"""Uses up the default number of retry keys."""
import os, sys

sys.path.insert(0, os.path.join(os.path.dirname(os.path.abspath(__file__)), "support"))
from server import in_parallel, report, running


def report_with_key(number, status=200):
    return report("ann", statuses=[status], key=f"key-{number}")


with running():
    answers = in_parallel(report_with_key, range(20_000))
    turned_away = in_parallel(lambda n: report_with_key(n, status=429), range(20_000, 30_000))
    assert all(answer["allowed"] is False for answer in turned_away)
    assert report_with_key(0) == answers[0]
    assert report("ann")["estimate"] == 20_001
