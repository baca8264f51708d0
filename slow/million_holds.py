#!/usr/bin/env python3
"""Fills the built server with a million holds whose names are all of the longest, and purges them.

It takes a few minutes, so it isn't in test/. Run it with PROGRAM and PORT set.
"""
import os
import sys
import time
from contextlib import contextmanager

sys.path.insert(0, os.path.join(os.path.dirname(__file__), "..", "test"))
from harness import DAY, Client, Server, all_succeed, asking, caps, connect

PUMPS = [f"pump-{n}".ljust(64, "p") for n in range(11)]  # The last one stays empty.
DRIVERS = [f"driver-{n}".ljust(64, "d") for n in range(32)]
FULL = (409, {"error": "full"})


@contextmanager
def timed(what):
    began = time.monotonic()
    yield
    print(f"{what}: {time.monotonic() - began:.3f} s", flush=True)


def request(turn, slot):
    return asking(f"{turn}-{slot}".ljust(64, "r"), DRIVERS[slot])


def fill(admin, pumps, turns, start):
    """Gives each pump 32 holds a turn, and lets them expire. The last turn's are left open."""
    connections = connect(32 * len(pumps))
    for turn in range(turns):
        admin.ok("PUT", "/clock", {"now": start + 900 * turn})
        all_succeed([(pump, request(turn, slot)) for pump in pumps for slot in range(32)], connections, status=201)


with Server(PUMPS, STET_MEMORY="1120M") as server:  # as README.md recommends
    admin = Client("admin")
    for driver in DRIVERS:
        admin.ok("PUT", f"/drivers/{driver}", caps())
    for n in range(10_000 - len(DRIVERS)):
        admin.ok("PUT", f"/drivers/{str(n).ljust(64, 'i')}", caps())
    with timed("100,000 holds of one pump"):
        fill(admin, PUMPS[:1], 3_125, 0)
    admin.ok("PUT", "/clock", {"now": 900 * 3_125})
    assert Client(PUMPS[0]).call(*request("extra", 0)) == FULL
    with timed("900,000 more"):
        fill(admin, PUMPS[1:10], 3_125, 33 * DAY)
    last = admin.ok("GET", "/holds/1000000")
    admin.ok("PUT", "/clock", {"now": last["expires_at"] - 1})
    with timed("an extension when full, with the largest body"):
        extended = Client(last["pump"]).ok("POST", "/holds/1000000/extend", "x" * 4096)
    assert extended == {**last, "expires_at": last["expires_at"] + 899}
    admin.ok("PUT", "/clock", {"now": last["expires_at"]})
    with open(f"/proc/{server.process.pid}/status") as status:
        print(*[line.strip() for line in status if line.startswith("VmHWM")])

    server.kill()
    with timed("restart"):
        server.start()
    admin, first, spare = Client("admin"), Client(PUMPS[0]), Client(PUMPS[10])
    assert admin.ok("GET", "/holds/1000000") == extended
    with timed("five calls when full"):
        assert spare.call(*request("extra", 0)) == FULL
        status, repeated = first.call(*request(0, 0))
        assert status == 200 and first.ok("POST", f"/holds/{repeated['id']}/settle", {"ml": 7})["late"]
        assert admin.ok("GET", f"/drivers/{DRIVERS[0]}/usage?day=0")["settled_ml"] == 7
        assert len(admin.ok("GET", f"/drivers/{DRIVERS[0]}/holds?day=40")["holds"]) == 100

    for day in (90, 120, 150, 180):
        admin.ok("PUT", "/clock", {"now": day * DAY})
    with timed("purge"):
        assert admin.ok("POST", "/purge", {"before_day": 90}) == {"removed": 1_000_000}
    with timed("a hold during the sweep"):
        assert first.ok(*request(3_124, 0))["id"] == 1_000_001

    time.sleep(2)
    server.kill()  # The sweep is under way.
    server.start()
    admin = Client("admin")
    assert admin.call("GET", "/holds/1000000") == (404, {"error": "not_found"})
    assert admin.ok("POST", "/purge", {"before_day": 90}) == {"removed": 0}
    with timed("100,000 new holds beside the sweep"):
        fill(admin, PUMPS[1:], 313, 180 * DAY)
    assert admin.ok("GET", "/holds/1000001")["ref"].startswith("3124-0")
