#!/usr/bin/env python3
"""Data that's past the room of its memory limit, as an earlier release's may be, opens with a warning."""
import random

from crowding import Fleet, Run
from harness import NO_MEMORY, Server, together


def has_warned(server):
    with open(server.log_path) as log:
        return any("needs a larger STET_MEMORY" in line for line in log)


def restart(server, memory):
    server.kill()
    server.more_settings["STET_MEMORY"] = memory
    server.start()


fleet = Fleet(
    pumps=8, drivers=10, pump_size=64, driver_size=64, ref_size=64, step=900, order="shuffled", cancelled=0, purged=1
)
run = Run(random.Random(0), fleet)
with Server(run.pumps, STET_MEMORY="36M") as server:
    run.set_up()
    run.stored = run.fill()
    restart(server, "36M")
    run.repeat_and_read()
    assert not has_warned(server)

    restart(server, "32M")
    assert together([(run.pumps[0], run.request())]) == [NO_MEMORY]
    run.change_drivers()
    run.repeat_and_read()
    run.purge()
    assert has_warned(server)
