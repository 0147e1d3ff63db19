#!/usr/bin/env python3
"""Checks the memory that README.md says the default settings need, to start and for all their keys."""
import os, sys

sys.path.insert(0, os.path.join(os.path.dirname(os.path.abspath(__file__)), "support"))
from server import memory_refusal, running


def warns_of_keys(memory):
    with running(STET_MEMORY=memory) as server:
        return any("WARNING" in line and "RETRY_KEYS" in line for line in server.log.open())


assert "to 28M" in memory_refusal(STET_MEMORY="27M")
assert warns_of_keys("28M") and not warns_of_keys("32M")
