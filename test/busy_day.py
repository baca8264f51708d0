#!/usr/bin/env python3
"""The busiest day that a driver can have is still read, and still refuses a hold, when memory is full."""
from harness import Server, all_succeed, asking, caps, together
from loads import busiest_day, fill_memory, hundred_requests, random_refs, settle_all

PUMPS = [f"pump-{n}".ljust(64, "p") for n in range(8)]
BUSY, OTHER = "b" * 64, "o" * 64


def cancel_whole_batch(holds):
    """Frees the day's fills for the next batch. The last one, which memory cuts short, stays open."""
    if len(holds) == 100:
        all_succeed([(hold["pump"], ("POST", f"/holds/{hold['id']}/cancel")) for hold in holds])


refs = random_refs()
with Server(PUMPS, STET_MEMORY="32M"):
    all_succeed([("admin", ("PUT", f"/drivers/{driver}", caps())) for driver in (BUSY, OTHER)])
    made = busiest_day(0, PUMPS[:4], BUSY, refs)
    fill_memory(0, lambda: hundred_requests(PUMPS[4:], OTHER, refs), cancel_whole_batch)
    settle_all(made, 1)

    # Several at once, since they share what memory is left.
    for usage in all_succeed([("admin", ("GET", f"/drivers/{BUSY}/usage"))] * 8):
        assert (usage["settled_ml"], usage["fills"]) == (9_600, 9_600)
    assert together([(PUMPS[0], asking("one-more", BUSY))]) == [(409, {"error": "daily_fills"})]
