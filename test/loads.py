"""The loads that several scripts put on a server."""
import os

from harness import FEW, NO_MEMORY, Client, connect, together


def advance(admin, seconds):
    """Moves the clock on, and returns its new time and day."""
    return admin.ok("PUT", "/clock", {"now": admin.ok("GET", "/clock")["now"] + seconds})


def random_refs():
    """Yields refs that take the most memory, since they're of the longest and don't begin alike."""
    while True:
        yield os.urandom(32).hex()


def fill_memory(step, requests, after_batch=None, may_also_get=()):
    """Asks for holds until memory refuses a whole batch, and returns those that were made.

    The clock moves on by `step` seconds before each batch, which is the (pump, call) pairs that `requests`
    returns. `after_batch` is given each batch's holds. Any other refusal has to be in `may_also_get`.
    """
    admin, connections, made = Client("admin"), connect(FEW), []
    while True:
        advance(admin, step)
        answers = together(requests(), connections)
        if all(answer == NO_MEMORY for answer in answers):
            return made
        for answer in answers:
            assert answer[0] == 201 or answer in (NO_MEMORY, *may_also_get), answer
        granted = [hold for status, hold in answers if status == 201]
        made += granted
        if after_batch:
            after_batch(granted)
