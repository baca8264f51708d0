#!/usr/bin/env python3
"""A month's history mustn't hold up a pump, or the manager's page of budgets.

A hundred drivers have 100 fills on each of January's first 30 days, and one has the most that a day
can hold, 9,600, settled late. It takes a few minutes. Run it with PROGRAM and PORT set.
"""
import os
import statistics
import sys
import time

sys.path.insert(0, os.path.join(os.path.dirname(__file__), "..", "test"))
from harness import DAY, Client, Server, all_succeed, asking, caps, connect
from loads import busiest_day, hundred_requests, numbered_refs, settle_all

PUMPS = [f"pump-{n}" for n in range(10)]
BUSY = [f"busy-{n:03}".ljust(64, "d") for n in range(100)]
BUSIEST, IDLE, UNCAPPED = (name.ljust(64, "d") for name in ["a-busiest", "idle", "uncapped"])


def fill_day(admin, day, refs, connections):
    admin.ok("PUT", "/clock", {"now": day * DAY})
    for driver in BUSY:
        settle_all(all_succeed(hundred_requests(PUMPS, driver, refs), connections, status=201), 1, connections)
    made = busiest_day(day, PUMPS, BUSIEST, refs, connections)
    admin.ok("PUT", "/clock", {"now": (day + 1) * DAY})
    settle_all(made, 1, connections)


def median_ms(what, call):
    times = []
    for turn in range(25):
        began = time.monotonic()
        call(turn)
        times.append(1000 * (time.monotonic() - began))
    print(f"{what}: {statistics.median(times):.2f} ms", flush=True)
    return statistics.median(times)


def hold_ms(what, pump, driver):
    return median_ms(f"a hold for {what}", lambda turn: pump.ok(*asking(f"timed-{turn}", driver)))


with Server(PUMPS) as server:
    admin = Client("admin")
    for driver in [*BUSY, BUSIEST, IDLE, UNCAPPED]:
        admin.ok("PUT", f"/drivers/{driver}", caps())
    for driver in [*BUSY, BUSIEST, IDLE]:
        admin.ok("PUT", f"/drivers/{driver}/budget", {"weekly_ml": 10**9, "monthly_ml": 10**9})
    refs, connections = numbered_refs(), connect(100)
    for day in range(30):
        fill_day(admin, day, refs, connections)

    pumps = [Client(name) for name in PUMPS]
    hold_ms("a driver with no budget", pumps[0], UNCAPPED)
    idle = hold_ms("an idle driver", pumps[1], IDLE)
    assert hold_ms("a busy driver", pumps[2], BUSY[0]) < idle + 3
    assert hold_ms("the busiest driver", pumps[3], BUSIEST) < idle + 3
    assert median_ms("a page of budgets", lambda _: admin.ok("GET", "/budgets")) < 100

    server.kill()
    server.start()
    page = Client("admin").ok("GET", "/budgets")["budgets"]
    assert [budget["month"]["settled_ml"] for budget in page] == [288_000] + [3_000] * 99
