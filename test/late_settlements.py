#!/usr/bin/env python3
"""A server whose memory is full of expired holds settles them all, and goes on working.

It takes the memory limits to try as arguments, and otherwise tries the smallest that's supported.
"""
import os
import sys

from harness import DAY, NO_MEMORY, Client, Server, asking, caps, connect, soon_granted, together

PUMPS = [f"pump-{n}" for n in range(8)]


def fill(admin, pumps):
    """Asks for holds until every pump is refused, and returns the time and each (pump, id)."""
    now, made, connections = 0, [], connect(8)
    while True:
        now += 300
        admin.ok("PUT", "/clock", {"now": now})
        answers = together([(pump, asking(os.urandom(32).hex(), "ann")) for pump in PUMPS], connections)
        if all(answer == NO_MEMORY for answer in answers):
            return now, made
        assert all(answer[0] == 201 or answer == NO_MEMORY for answer in answers), answers
        made += [(pump, hold["id"]) for pump, (status, hold) in zip(pumps, answers) if status == 201]


for memory in sys.argv[1:] or ["32M"]:
    with Server(PUMPS, STET_MEMORY=memory):
        admin, pumps = Client("admin"), [Client(name) for name in PUMPS]
        admin.ok("PUT", "/drivers/ann", caps())
        now, made = fill(admin, pumps)
        print(f"{memory} took {len(made)} holds", flush=True)
        assert admin.call("PUT", "/drivers/bo", caps()) == NO_MEMORY
        for pump, id in made:
            pump.ok("POST", f"/holds/{id}/settle", {"ml": 1})

        admin = Client("admin")
        admin.ok("GET", "/drivers/ann/usage")
        admin.ok("GET", "/drivers/ann/holds")
        assert admin.ok("GET", "/drivers/ann/usage?day=1")["settled_ml"] == 288 * 8
        admin.ok("PUT", "/drivers/ann/budget", {"weekly_ml": 1_000, "monthly_ml": None})

        for step in (1, 2, 3):
            admin.ok("PUT", "/clock", {"now": now + step * 31 * DAY})
        assert admin.ok("POST", "/purge", {"before_day": now // DAY + 1}) == {"removed": len(made)}
        soon_granted(Client(PUMPS[0]), asking("new", "ann"))
