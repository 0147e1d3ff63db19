#!/usr/bin/env python3
"""Checks the memory that README.md says the default settings need, to start and for all their keys."""
import os, sys

sys.path.insert(0, os.path.join(os.path.dirname(os.path.abspath(__file__)), "support"))
from server import WontStart, running


def warns_of_keys(memory):
    with running(STET_MEMORY=memory) as server:
        return any("WARNING" in line and "RETRY_KEYS" in line for line in server.log.open())


try:
    with running(STET_MEMORY="27M"):
        raise AssertionError("it started")
except WontStart as stop:
    exit_code, message = stop.args
    assert exit_code == 2 and "STET_MEMORY" in message and "to 28M" in message, stop

assert warns_of_keys("28M") and not warns_of_keys("32M")
