# Fuel card authorization service

An HTTP service that caps the fuel that each driver of a fleet takes in a day. A pump asks for a hold before it dispenses, and then settles the actual volume. SPEC.md has the API, and NOTES.md the choices made where it's silent.

## Running it
Build it with `stet build`, which writes tmp/main, or for production with `stet release`. Then:

    export TOKENS=admin:[REDACTED],pump-a:[REDACTED]
    PORT=8080 DATA=data tmp/main

In another terminal, give Ann a cap, ask for a hold and settle it:

    admin='authorization: Bearer [REDACTED]'
    pump='authorization: Bearer [REDACTED]'
    curl -H "$admin" -X PUT 127.0.0.1:8080/drivers/ann -d '{"daily_ml":100000,"daily_fills":3,"blocked":false}'
    curl -H "$pump" 127.0.0.1:8080/holds -d '{"ref":"a1","driver":"ann","ml":60000}'
    curl -H "$pump" 127.0.0.1:8080/holds/1/settle -d '{"ml":55000}'
    curl -H "$admin" 127.0.0.1:8080/drivers/ann/usage

It listens on 127.0.0.1 alone, so put a proxy with TLS in front of it for real pumps. With a million holds of the longest names it took 560 MB of memory, and 4 seconds to restart. Allow it twice that memory.

## What's proved
- **Grants (P1).** Given a day's tally, a grant is made exactly when the driver isn't blocked and has a fill and some volume left. It's the most that both the request and the cap allow.
- **Tallies (P2).** The tally of a list of holds is R5's sums and count, and no hold is both settled and held. Recounting that list with a newly granted hold never finds the driver over a cap. Finding the day's stored holds for the list is only tested.
- **Settling (P3).** A settlement is accepted exactly when the hold is open, expired or settled with that volume. It's late exactly when the hold had expired. Its retry is accepted, and no later settlement or cancellation changes it. That the route saves it is only tested.
- **The stored data.** No route can move the time back, delete a driver, reuse an id, or change a hold except to settle or cancel it once. None can purge the last 90 days, or delete a hold that wasn't purged. These assume that the library's store works as it says, and are also checked at every change.
- **Privacy.** The lookup by id never returns a hold to a caller other than the manager or one whom the hold names. Which roles may use which route is only tested.

## What's only tested
- Calls made at once (P4), in src/races.tests, and kills, power losses and a failing disk (P5), in src/crashes.tests. test/races_and_kills.py tries races and kills on the built program.
- Agreement with a plain model over random calls (P6), in src/agreement.tests.
- Repeats of a ref, lists, usage replies, that purged holds count nowhere, and the words and order of refusals. The store also checks at every change that no pump has a ref twice.
- The limits. test/limits.py reaches 10,000 drivers, and slow/million_holds.py fills and purges a million holds, which takes a few minutes:

      PROGRAM=tmp/main PORT=8081 slow/million_holds.py

## The code
In src/, holds.stet, allowance.stet and clock.stet are the rules as pure functions. fleet.stet applies them to the data in state.stet, and sweeper.stet deletes what a purge left. routes.stet, callers.stet and wire.stet are the HTTP.
