"""Draws a fleet, fills a server's memory with it, and checks that only new holds and drivers are refused."""
import random
import string
from dataclasses import dataclass

from harness import DAY, Client, Server, all_succeed, asking, caps, soon_granted
from loads import advance, fill_memory

CHARACTERS = string.ascii_letters + string.digits


@dataclass
class Fleet:
    pumps: int
    drivers: int
    pump_size: int  # These three are the lengths of names. Nothing limits a pump's.
    driver_size: int
    ref_size: int
    step: int  # the seconds between one batch of holds and the next
    order: str  # in which the holds are ended
    cancelled: float  # the share that isn't settled
    purged: float  # the share of the days that's purged, which is always at least one


def draw_fleet(rng):
    return Fleet(
        pumps=rng.choice([8, 40, 400]),
        drivers=rng.choice([1, 100, 10_000]),
        pump_size=rng.choice([7, rng.randint(7, 64), 64, 100]),
        driver_size=rng.choice([3, rng.randint(3, 64), 64]),
        ref_size=rng.choice([4, rng.randint(4, 64), 64]),
        step=rng.choice([300, 900, 20_000]),
        order=rng.choice(["oldest first", "newest first", "strided", "shuffled"]),
        cancelled=rng.choice([0, 0, 0.5, 1]),
        purged=rng.choice([0, 0.1, 0.5, 1]),
    )


def new_names(rng, size, prefix=""):
    """Yields random names, since the store takes less memory for those that begin alike."""
    used = set()
    while True:
        name = prefix + "".join(rng.choices(CHARACTERS, k=size - len(prefix)))
        if name not in used:
            used.add(name)
            yield name


class Run:
    def __init__(self, rng, fleet):
        self.rng, self.fleet = rng, fleet
        self.pumps = [name for _, name in zip(range(fleet.pumps), new_names(rng, fleet.pump_size, "pump-"))]
        self.refs = new_names(rng, fleet.ref_size)
        self.drivers, self.stored = [], []

    def set_up(self):
        advance(Client("admin"), 1_800_000_000)
        names = [name for _, name in zip(range(self.fleet.drivers), new_names(self.rng, self.fleet.driver_size))]
        all_succeed([("admin", ("PUT", f"/drivers/{name}", caps())) for name in names])
        self.drivers = names

    def request(self):
        return asking(next(self.refs), self.rng.choice(self.drivers), 100_000)

    def batch(self):
        pumps = [self.rng.choice(self.pumps) for _ in range(32 if self.fleet.step >= 900 else 10)]
        return [(pump, self.request()) for pump in pumps]

    def extend_some(self, holds):
        advance(Client("admin"), 1)
        all_succeed([(hold["pump"], ("POST", f"/holds/{hold['id']}/extend")) for hold in holds[-3:]])

    def fill(self):
        too_many_open = (409, {"error": "too_many_open"})
        return fill_memory(self.fleet.step, self.batch, self.extend_some, may_also_get=[too_many_open])

    def end(self, holds):
        ordered = {
            "oldest first": holds,
            "newest first": holds[::-1],
            "strided": [hold for start in range(7) for hold in holds[start::7]],
            "shuffled": self.rng.sample(holds, len(holds)),
        }[self.fleet.order]
        verbs = ["cancel" if self.rng.random() < self.fleet.cancelled else "settle" for _ in ordered]
        all_succeed([
            (hold["pump"], ("POST", f"/holds/{hold['id']}/{verb}", {"ml": 2_000_000}))
            for hold, verb in zip(ordered, verbs)
        ])

    def change_drivers(self):
        budget = {"weekly_ml": 10**9, "monthly_ml": 10**9}
        all_succeed([("admin", ("PUT", f"/drivers/{name}/budget", budget)) for name in self.drivers])
        all_succeed([("admin", ("PUT", f"/drivers/{name}", caps())) for name in self.drivers[:100]])

    def repeat_and_read(self):
        for hold in self.rng.sample(self.stored, 10):
            driver, day = f"/drivers/{hold['driver']}", f"?day={hold['day']}"
            paths = ["/clock", f"/holds/{hold['id']}", driver, f"/budgets{day}"]
            paths += [f"{driver}/{what}{day}" for what in ("usage", "holds", "budget")]
            for path in paths:
                all_succeed([("admin", ("GET", path))])
            all_succeed([(hold["pump"], asking(hold["ref"], hold["driver"], hold["asked_ml"]))])

    def purge(self):
        days = sorted({hold["day"] for hold in self.stored})
        before_day = days[int(self.fleet.purged * (len(days) - 1))] + 1
        for _ in range(3):
            advance(Client("admin"), 31 * DAY)
        kept = [hold for hold in self.stored if hold["day"] >= before_day]
        [answer] = all_succeed([("admin", ("POST", "/purge", {"before_day": before_day}))])
        assert answer == {"removed": len(self.stored) - len(kept)}
        self.stored = [*kept, soon_granted(Client(self.pumps[0]), self.request())]


def crowd(memory, seed, rounds, **fixed):
    """Fills the memory, ends every hold and purges, `rounds` times. `fixed` overrides what's drawn."""
    rng = random.Random(seed)
    run = Run(rng, Fleet(**{**vars(draw_fleet(rng)), **fixed}))
    print(f"{memory}, seed {seed}: {run.fleet}", flush=True)
    with Server(run.pumps, STET_MEMORY=memory):
        run.set_up()
        for _ in range(rounds):
            made = run.fill()
            run.stored += made
            print(f"  full at {len(run.stored)} holds", flush=True)
            run.end(made)
            run.change_drivers()
            run.repeat_and_read()
            run.purge()
