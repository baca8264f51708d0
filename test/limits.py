#!/usr/bin/env python3
"""The largest inputs that take seconds. slow/million_holds.py has the limits on stored holds."""
import json

from harness import Client, Server, all_succeed, asking, caps, connect
from loads import busiest_day, numbered_refs, settle_all

PUMPS = [f"pump-{n}" for n in range(4)]
DRIVER = "d" * 64


def largest_body(admin):
    body = json.dumps(caps())
    admin.ok("PUT", f"/drivers/{DRIVER}", body.ljust(4096))
    assert Client("admin").call("PUT", f"/drivers/{DRIVER}", body.ljust(4097)) == (413, {"error": "too_large"})


def most_drivers(admin):
    names = [f"d{batch}-{n}" for batch in range(101) for n in range(99)]  # That's 9,999, and DRIVER is the last.
    all_succeed([("admin", ("PUT", f"/drivers/{name}", caps())) for name in names], connect(99))
    assert admin.call("PUT", "/drivers/one-more", caps()) == (409, {"error": "full"})
    admin.ok("PUT", f"/drivers/{DRIVER}", caps())


def whole_fleet(admin):
    names, query = [], ""
    while query is not None:
        page = admin.ok("GET", f"/budgets{query}")
        names += [budget["driver"] for budget in page["budgets"]]
        query = page["next"] and f"?after={page['next']}"
    assert len(names) == 10_000 and names == sorted(set(names))


def fullest_day(admin):
    """A hundred holds expire every 900 seconds of the last whole day, and all are settled late."""
    day, connections = 47_481, connect(100)
    made = busiest_day(day, PUMPS, DRIVER, numbered_refs(64), connections)
    admin.ok("PUT", "/clock", {"now": 4_102_444_800})
    settle_all(made, 2_000_000, connections)
    usage = admin.ok("GET", f"/drivers/{DRIVER}/usage?day={day}")
    assert (usage["settled_ml"], usage["fills"], usage["over_ml"]) == (19_200_000_000, 9_600, 19_190_000_000)

    admin.ok("PUT", f"/drivers/{DRIVER}/budget", {"weekly_ml": None, "monthly_ml": 1_000_000_000})
    month = admin.ok("GET", f"/drivers/{DRIVER}/budget?day={day}")["month"]
    assert (month["settled_ml"], month["over_ml"]) == (19_200_000_000, 18_200_000_000)

    listed, after = [], 0
    while after is not None:
        page = admin.ok("GET", f"/drivers/{DRIVER}/holds?day={day}&after={after}")
        listed += [hold["id"] for hold in page["holds"]]
        after = page["next"]
    assert listed == list(range(1, 9_601))

    last = Client(PUMPS[0]).ok(*asking("last", DRIVER))
    assert (last["day"], last["expires_at"]) == (47_482, 4_102_445_700)


with Server(PUMPS):
    manager = Client("admin")
    largest_body(manager)
    most_drivers(manager)
    whole_fleet(manager)
    fullest_day(manager)
