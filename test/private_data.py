#!/usr/bin/env python3
"""Checks that the machine's other users can't read the data folder."""
import os, pathlib, sys, tempfile

sys.path.insert(0, os.path.join(os.path.dirname(os.path.abspath(__file__)), "support"))
from server import in_parallel, report, running

os.umask(0)  # so that only the server itself can keep its files private
with tempfile.TemporaryDirectory(dir=".") as folder:
    data = pathlib.Path(folder, "data")
    with running(DATA=data):
        # It's many writes, so that any files which the store only makes as it grows are there too.
        in_parallel(lambda number: report("ann", key=f"key-{number}"), range(20_000))

    modes = {path.name: path.stat().st_mode & 0o777 for path in [data, *data.iterdir()]}
    assert len(modes) > 1 and all(mode & 0o077 == 0 for mode in modes.values()), modes
