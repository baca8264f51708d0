"""The loads that several scripts put on a server."""
import itertools
import os

from harness import DAY, FEW, NO_MEMORY, Client, all_succeed, asking, connect, together


def advance(admin, seconds):
    """Moves the clock on, and returns its new time and day."""
    return admin.ok("PUT", "/clock", {"now": admin.ok("GET", "/clock")["now"] + seconds})


def random_refs():
    """Yields refs that take the most memory, since they're of the longest and don't begin alike."""
    while True:
        yield os.urandom(32).hex()


def numbered_refs(size=0):
    """Yields refs that are padded to this size."""
    return (str(n).ljust(size, "r") for n in itertools.count())


def hundred_requests(pumps, driver, refs):
    """Returns as many requests as a driver may have open, shared evenly among the pumps."""
    return [(pump, asking(next(refs), driver)) for pump in pumps for _ in range(100 // len(pumps))]


def busiest_day(day, pumps, driver, refs, connections=None):
    """Makes the most holds that a driver can have in a day, which is 100 every 900 seconds, and returns all 9,600.

    All but the last 100 have then expired.
    """
    admin, made = Client("admin"), []
    for now in range(day * DAY, (day + 1) * DAY, 900):
        admin.ok("PUT", "/clock", {"now": now})
        made += all_succeed(hundred_requests(pumps, driver, refs), connections, status=201)
    return made


def settle_all(holds, ml, connections=None):
    all_succeed([(hold["pump"], ("POST", f"/holds/{hold['id']}/settle", {"ml": ml})) for hold in holds], connections)


def fill_memory(step, requests, after_batch=None, may_also_get=()):
    """Asks for holds until memory refuses a whole batch, and returns those that were made.

    The clock moves on by `step` seconds before each batch, which is the (pump, call) pairs that `requests`
    returns. `after_batch` is given each batch's holds. Any other refusal has to be in `may_also_get`.
    """
    admin, connections, made = Client("admin"), connect(FEW), []
    while True:
        advance(admin, step)
        answers = together(requests(), connections)
        if all(answer == NO_MEMORY for answer in answers):
            return made
        for answer in answers:
            assert answer[0] == 201 or answer in (NO_MEMORY, *may_also_get), answer
        granted = [hold for status, hold in answers if status == 201]
        made += granted
        if after_batch:
            after_batch(granted)
