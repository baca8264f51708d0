#!/usr/bin/env python3
"""Draws more fleets than test/drawn_fleets.py has time for, and takes ten minutes or so.

Run it with PROGRAM and PORT set. Its arguments, if any, are a first seed and the limits to try.
"""
import os
import sys

sys.path.insert(0, os.path.join(os.path.dirname(__file__), "..", "test"))
from crowding import crowd

first_seed, *limits = sys.argv[1:] or ["100", *["32M"] * 6, "40M", "48M", "64M", "128M"]
for seed, memory in enumerate(limits, int(first_seed)):
    crowd(memory, seed, rounds=3)
