#!/usr/bin/env python3
"""Runs test/queued_studies.py's overload with each kind of building, study and server.

It takes about ten minutes: PROGRAM=tmp/main PORT=7400 slow/overload.py
"""
import itertools
import sys
from pathlib import Path

sys.dont_write_bytecode = True
sys.path.append(str(Path(__file__).resolve().parent.parent / "test"))
from buildings import MAX_ROOMS, corridor, heaviest, tower
from harness import run
from queued_studies import overload, studies_of_4000_laboratories

buildings = {"corridor": corridor(300), "tower": tower(MAX_ROOMS // 50), "heaviest": heaviest()}

run([lambda: studies_of_4000_laboratories(pause=2)], STET_MEMORY="256M")
for memory, kind, changes, is_nearly_full in itertools.product(
        ["256M", "512M", "768M"], buildings, [0, 100], [False, True]):
    print(f"{memory}, {kind}, {changes=}, {is_nearly_full=}", flush=True)
    seconds = 30 if kind == "heaviest" and not changes else 8  # Long enough for a case to end.
    run([lambda: overload(buildings[kind], 20, changes, is_nearly_full, seconds)],
        STET_MEMORY=memory)
