#!/usr/bin/env python3
"""A purge makes room in a server whose memory is full. Only the built program has such a limit."""
import time

from harness import DAY, Client, Server, asking, caps
from loads import advance, fill_memory, random_refs


def purge_makes_room(memory, pump, driver):
    refs = random_refs()

    def requests():
        return [(pump, asking(next(refs), driver)) for _ in range(8)]

    with Server([pump], STET_MEMORY=memory):
        Client("admin").ok("PUT", f"/drivers/{driver}", caps())
        stored = len(fill_memory(900, requests))
        admin = Client("admin")
        for _ in range(3):
            today = advance(admin, 31 * DAY)["day"]
        assert admin.ok("POST", "/purge", {"before_day": today - 90}) == {"removed": stored}

        # The sweep runs beside these calls, and how many holds fit varies from run to run.
        deadline, made = time.monotonic() + 30, 0
        while made <= stored / 2:
            assert time.monotonic() < deadline, f"in {memory}, purging {stored} made room for {made}"
            time.sleep(0.5)
            made += len(fill_memory(900, requests))


# The room that's left for a sweep is a share of the limit, so a small limit is the hardest. In 24M
# or less, the server library itself runs out. These are the shortest names, and the longest.
purge_makes_room("32M", "pump-", "d")
purge_makes_room("32M", "pump-".ljust(64, "p"), "d" * 64)
