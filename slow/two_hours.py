#!/usr/bin/env python3
"""The matches of test/slow_plans.py, with two hours of index from each phone. Run it in an empty
folder, with the built server in PROGRAM and a free port in PORT."""
import pathlib
import sys
import time

sys.dont_write_bytecode = True
sys.path.append(str(pathlib.Path(__file__).resolve().parent.parent / "test"))
import slow_plans

slow_plans.run(filmed_seconds=7_200, millis_apart=300_000, clock=time.monotonic)
