#!/usr/bin/env python3
"""Whatever the names and the order of the calls, full memory refuses only new holds and drivers.

The smallest limit is the hardest, and the quickest. slow/many_fleets.py draws more, at larger ones too.
"""
from crowding import crowd

crowd("32M", 0, rounds=2, pump_size=64, driver_size=64, ref_size=64, pumps=400, drivers=10_000, cancelled=0, purged=0)
crowd("32M", 1, rounds=1, pump_size=7, driver_size=3, ref_size=4, cancelled=0, order="shuffled")
crowd("32M", 2, rounds=2)
