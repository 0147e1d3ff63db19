#!/usr/bin/env python3
"""Sends more keys than fit in memory, with every hundredth report for a caller who is refused."""
import os, sys

sys.path.insert(0, os.path.join(os.path.dirname(os.path.abspath(__file__)), "support"))
from key_flood import flood_with_keys

had_room = flood_with_keys(200_000, memory="48M")
assert not had_room[-1]
