#!/usr/bin/env python3
"""A server whose memory is full of expired holds settles them all, and goes on working.

It takes the memory limits to try as arguments, and otherwise tries the smallest that's supported.
"""
import sys

from harness import DAY, NO_MEMORY, Client, Server, asking, caps, soon_granted
from loads import advance, fill_memory, random_refs

PUMPS = [f"pump-{n}" for n in range(8)]

refs = random_refs()
for memory in sys.argv[1:] or ["32M"]:
    with Server(PUMPS, STET_MEMORY=memory):
        Client("admin").ok("PUT", "/drivers/ann", caps())
        made = fill_memory(300, lambda: [(pump, asking(next(refs), "ann")) for pump in PUMPS])
        print(f"{memory} took {len(made)} holds", flush=True)
        assert Client("admin").call("PUT", "/drivers/bo", caps()) == NO_MEMORY
        pumps = {name: Client(name) for name in PUMPS}
        for hold in made:
            pumps[hold["pump"]].ok("POST", f"/holds/{hold['id']}/settle", {"ml": 1})

        admin = Client("admin")
        admin.ok("GET", "/drivers/ann/usage")
        admin.ok("GET", "/drivers/ann/holds")
        assert admin.ok("GET", "/drivers/ann/usage?day=1")["settled_ml"] == 288 * 8
        admin.ok("PUT", "/drivers/ann/budget", {"weekly_ml": 1_000, "monthly_ml": None})

        last_day = admin.ok("GET", "/clock")["day"]
        for _ in range(3):
            advance(admin, 31 * DAY)
        assert admin.ok("POST", "/purge", {"before_day": last_day + 1}) == {"removed": len(made)}
        soon_granted(Client(PUMPS[0]), asking("new", "ann"))
