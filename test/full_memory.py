#!/usr/bin/env python3
"""A purge makes room in a server whose memory is full. Only the built program has such a limit."""
import os
import time

from harness import DAY, Client, Server, asking, caps, connect, together


def advance(admin, seconds):
    return admin.ok("PUT", "/clock", {"now": admin.ok("GET", "/clock")["now"] + seconds})["day"]


def fill(pump, driver):
    """Asks for holds until memory is full, and returns how many were made."""
    admin, connections, made = Client("admin"), connect(8), 0
    while True:
        advance(admin, 900)
        answers = together([(pump, asking(os.urandom(32).hex(), driver)) for _ in range(8)], connections)
        created = sum(status == 201 for status, _ in answers)
        assert answers.count((507, {"error": "memory"})) == 8 - created, answers
        if created == 0:
            return made
        made += created


def purge_makes_room(memory, pump, driver):
    with Server([pump], STET_MEMORY=memory):
        Client("admin").ok("PUT", f"/drivers/{driver}", caps())
        stored = fill(pump, driver)
        admin = Client("admin")
        for _ in range(3):
            today = advance(admin, 31 * DAY)
        assert admin.ok("POST", "/purge", {"before_day": today - 90}) == {"removed": stored}

        # The sweep runs beside these calls, and how many holds fit varies from run to run.
        deadline, made = time.monotonic() + 30, 0
        while made <= stored / 2:
            assert time.monotonic() < deadline, f"in {memory}, purging {stored} made room for {made}"
            time.sleep(0.5)
            made += fill(pump, driver)


# The room that's left for a sweep is a share of the limit, so a small limit is the hardest. In 24M
# or less, the server library itself runs out. These are the shortest names, and the longest.
purge_makes_room("32M", "pump-", "d")
purge_makes_room("32M", "pump-".ljust(64, "p"), "d" * 64)
