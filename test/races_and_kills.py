#!/usr/bin/env python3
"""P4 and P5 on the built server, with real cores, sockets and kills."""
from harness import Client, Server, asking, caps, connect, together

PUMPS = [f"pump-{n}" for n in range(32)]


def race(call, times=1):
    """Has every pump make the call this many times, all at once."""
    calls = [(pump, call) for pump in PUMPS for _ in range(times)]
    return together(calls, connect(len(calls)))


def kill_during(server, calls, answered):
    """Sends each (caller, call), and kills the server once the first few are answered. Returns those answers."""
    connections = connect(len(calls))
    for connection, (caller, call) in zip(connections, calls):
        connection.send(caller, *call)
    answers = [connection.receive()[1] for connection in connections[:answered]]
    server.kill()  # The other calls are in flight.
    server.start()
    return answers


def racing_pumps_share_one_allowance(admin):
    for turn in range(20):
        driver = f"racer-{turn}"
        admin.ok("PUT", f"/drivers/{driver}", caps(daily_ml=1_000))
        answers = race(asking(driver, driver, 70), times=2)
        created = [hold for status, hold in answers if status == 201]
        repeated = [hold for status, hold in answers if status == 200]
        assert sorted(hold["granted_ml"] for hold in created) == [20] + [70] * 14, created
        assert repeated == created
        assert answers.count((409, {"error": "daily_volume"})) == 2 * len(PUMPS) - 30


def racing_pumps_share_one_budget(admin):
    for period in ["weekly", "monthly"]:
        admin.ok("PUT", f"/drivers/{period}", caps())
        admin.ok("PUT", f"/drivers/{period}/budget", {"weekly_ml": None, "monthly_ml": None, f"{period}_ml": 1_000})
        answers = race(asking(period, period, 70))
        assert sorted(hold["granted_ml"] for status, hold in answers if status == 201) == [20] + [70] * 14
        assert answers.count((409, {"error": f"{period}_volume"})) == len(PUMPS) - 15


def answers_outlast_a_kill(server, turn):
    driver = f"survivor-{turn}"
    admin = Client("admin")
    admin.ok("PUT", "/clock", {"now": 900 * turn})
    admin.ok("PUT", f"/drivers/{driver}", caps())
    request = asking(driver, driver, 5)
    answered = kill_during(server, [(pump, request) for pump in PUMPS], turn)

    retried = race(request)
    assert retried[:turn] == [(200, hold) for hold in answered]
    assert Client("admin").ok("GET", f"/drivers/{driver}/usage")["held_ml"] == 5 * len(PUMPS)
    return [hold["id"] for _, hold in retried]


def extensions_outlast_a_kill(server):
    admin = Client("admin")
    admin.ok("PUT", "/drivers/slow", caps())
    holds = [hold for _, hold in race(asking("slow", "slow"))]
    began = holds[0]["created_at"]
    admin.ok("PUT", "/clock", {"now": began + 899})
    extensions = [(hold["pump"], ("POST", f"/holds/{hold['id']}/extend", "x" * 4096)) for hold in holds]
    answered = kill_during(server, extensions, 8)

    admin = Client("admin")
    extended = [{**hold, "expires_at": began + 1799} for hold in holds]
    stored = [admin.ok("GET", f"/holds/{hold['id']}") for hold in holds]
    assert answered == extended[:8] == stored[:8]
    assert all(hold in holds + extended for hold in stored)
    admin.ok("PUT", "/clock", {"now": began + 900})
    assert admin.ok("GET", "/drivers/slow/usage")["fills"] == sum(hold in extended for hold in stored)


with Server(PUMPS) as server:
    racing_pumps_share_one_allowance(Client("admin"))
    ids = [id for turn in range(1, 9) for id in answers_outlast_a_kill(server, turn)]
    assert sorted(ids) == list(range(301, 301 + 8 * len(PUMPS))), "an id was skipped or reused"
    racing_pumps_share_one_budget(Client("admin"))
    extensions_outlast_a_kill(server)
