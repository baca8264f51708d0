#!/usr/bin/env python3
"""The busiest day that a driver can have is still read, and still refuses a hold, when memory is full."""
import os

from harness import NO_MEMORY, Server, all_succeed, asking, caps, together

PUMPS = [f"pump-{n}".ljust(64, "p") for n in range(8)]
BUSY, OTHER = "b" * 64, "o" * 64


def ask_for_100(pumps, driver):
    return together([(pump, asking(os.urandom(32).hex(), driver)) for pump in pumps for _ in range(25)])


with Server(PUMPS, STET_MEMORY="32M"):
    all_succeed([("admin", ("PUT", f"/drivers/{driver}", caps())) for driver in (BUSY, OTHER)])
    made = []
    for n in range(96):
        all_succeed([("admin", ("PUT", "/clock", {"now": 900 * n}))])
        made += [hold for _, hold in ask_for_100(PUMPS[:4], BUSY)]
    while NO_MEMORY not in (answers := ask_for_100(PUMPS[4:], OTHER)):
        all_succeed([(hold["pump"], ("POST", f"/holds/{hold['id']}/cancel")) for _, hold in answers])
    all_succeed([(hold["pump"], ("POST", f"/holds/{hold['id']}/settle", {"ml": 1})) for hold in made])

    # Several at once, since they share what memory is left.
    for usage in all_succeed([("admin", ("GET", f"/drivers/{BUSY}/usage"))] * 8):
        assert (usage["settled_ml"], usage["fills"]) == (9_600, 9_600)
    assert together([(PUMPS[0], asking("one-more", BUSY))]) == [(409, {"error": "daily_fills"})]
