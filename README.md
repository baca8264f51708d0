# Fuel card authorization service

An HTTP service that caps the fuel that each driver of a fleet takes in a day, a week and a month. A pump asks for a hold before it dispenses, extends it if the fill is slow, and then settles the actual volume. SPEC.md has the API, and NOTES.md the choices made where it's silent.

## Running it
Build it with `stet build`, which writes tmp/main, or for production with `stet release`. Then:

    export TOKENS=admin:[REDACTED],pump-a:[REDACTED]
    PORT=8080 DATA=data tmp/main

In another terminal, give Ann a cap, ask for a hold, extend it and settle it:

    admin='authorization: Bearer [REDACTED]'
    pump='authorization: Bearer [REDACTED]'
    curl -H "$admin" -X PUT 127.0.0.1:8080/drivers/ann -d '{"daily_ml":100000,"daily_fills":3,"blocked":false}'
    curl -H "$pump" 127.0.0.1:8080/holds -d '{"ref":"a1","driver":"ann","ml":60000}'
    curl -H "$pump" -X POST 127.0.0.1:8080/holds/1/extend
    curl -H "$pump" 127.0.0.1:8080/holds/1/settle -d '{"ml":55000}'
    curl -H "$admin" 127.0.0.1:8080/drivers/ann/usage

An extension gives a hold 15 minutes from the service's present time, up to an hour in all. The pump has to ask before the hold expires.

**Manager: don't cancel a hold whose pump may still be dispensing.** The pump's settlement would get `cancelled`, and that fuel would never be recorded. Let the hold expire instead, which frees its grant and still lets the pump settle.

Then give Ann a weekly budget and no monthly one, and see where the fleet stands:

    curl -H "$admin" -X PUT 127.0.0.1:8080/drivers/ann/budget -d '{"weekly_ml":140000,"monthly_ml":null}'
    curl -H "$admin" 127.0.0.1:8080/budgets

It listens on 127.0.0.1 alone, so put a proxy with TLS in front of it for real pumps.

Data from an earlier release opens as it is. A release from before budgets refuses the data once a driver has been added or a budget set, and one from before extensions refuses it once a hold has been extended.

## Memory
STET_MEMORY sets the memory limit, which is otherwise the container's or the machine's. Allow at least 32M, and 1120M for a million holds and 10,000 drivers with the longest names. Those took about 600 MB, and 5 to 12 seconds to restart.

When memory is full, new holds and new drivers get 507 `memory`, and everything else goes on. A purge makes room within moments. Room is kept for what the stored holds and drivers may still need, so memory counts as full while much of it is still free. A limit allows roughly this many holds:

| STET_MEMORY | Short names | Short, with refs of 64 characters | The longest names |
|-|-:|-:|-:|
| 32M | 35,000 | 25,000 | 13,000 |
| 64M | 90,000 | 65,000 | 35,000 |
| 128M | 200,000 | 145,000 | 79,000 |
| 256M | 460,000 | 335,000 | 180,000 |
| 512M | 1,000,000 | 820,000 | 440,000 |
| 1120M | 1,000,000 | 1,000,000 | 1,000,000 |

Short names are like `pump-a`, `ann` and a ref of 8 characters, and the longest have 64 each. Each driver takes the room of one hold with the longest names. src/memory.stet has the formula.

**Before you upgrade or lower the limit,** check the stored holds against the table, since an earlier release took two or three times as many. Data that's past it still opens, with a warning in the log, but gets no new holds until enough is purged. No room was kept for it, so settling many of its holds can use up the memory and stop other calls. Raise the limit if you see that warning.

## What's proved
All that's said of stored data assumes that the library's store and its indexes work as they say. The proofs are about calls that don't panic.

A period's settled volume comes from a total that an index keeps for each driver's day. That those totals are right is only tested, and what's marked † takes it for granted. Which days make up a month is only tested too, for every day in range. A week's days are proved.

### Of every change, whichever route makes it
- **Caps.** A new hold's driver exists and isn't blocked. When the hold is made, the driver's fuel and fills, with it counted, are within that day's caps. A settlement that's late or larger than its grant can still pass a cap or a budget.
- **Budgets.†** When a hold is made, the driver's fuel is within that week's and that month's caps too.
- **Holds.** A new hold is open, is dated now, expires in 900 seconds and has an id that was never used. It then changes only by being extended, settled or cancelled, and never again once it's settled or cancelled. A settlement is dated now, and is late exactly when the hold had expired.
- **Extensions.** A hold's expiry moves only while it's open, so an expired hold never opens again. It never moves earlier, nor more than an hour past the hold's creation, and nothing else in the hold changes with it.
- **What stays.** The time never goes back, and no driver is deleted. No purge is undone or reaches the last 90 days, and only a purged hold is deleted.
- **Who.** Only the manager sets the time, a driver or a budget, or purges. Only its own pump makes, extends or settles a hold, and only that pump or the manager cancels it. That a token gives the right name is only tested.

All but the caps and the budgets are also checked at run time, at every change. That no pump has a ref twice is checked then too, by the store.

### Of each call
These are about the function that a route calls. Reading the request and writing the JSON are only tested. So is passing the right caller and values to that function, except as said under Routes.

- **Grants (P1).** The day's caps grant as much of what's asked as they leave. They refuse exactly when the driver is blocked, or has no fill or fuel left.
- **Usage (P2).** The settled volume, held volume and fills add up all of that driver's holds of the day, or are 0 if it's purged. No hold counts as both settled and held. `available_ml` and `over_ml` are how far the two volumes together are under or over the cap.
- **Where a driver stands.†** A week's and a month's volumes are the sums of their days' usage, with purged days left out. Each period is set against the driver's present cap, and it and the outer `available_ml` are as R17 says.
- **Asking for a hold.** A repeat gets the stored hold or `ref_conflict`. Any other request gets R7's first refusal, or else R8's hold, which is stored as it's answered (†, for a driver with a budget). A repeat or a refusal changes nothing. But that `too_many_open`, `full` and `memory` are given just when a limit is reached, and in that order, is only tested.
- **Settling (P3) and cancelling.** Each gets exactly the answer of R9 to R11, whatever the caps and limits. The hold in the answer is the one that's stored, and nothing else changes. A retry of either is accepted and writes nothing.
- **Extending.** Whatever the caps and limits, an open hold is set to expire 15 minutes from now, or an hour from its creation if that's earlier. Any other gets `not_extendable`. The hold in the answer is the one that's stored, and nothing else changes. A call that gives the same expiry writes nothing.
- **Lists.** A page has only that driver's stored holds of that day above `after`, in rising order, and at most 100. It skips none, and has a `next` exactly when more match. The same goes for a page of budgets and the drivers above its `after`, and each entry is what that driver's own call gives.
- **The clock, drivers, budgets and purges.** Each is accepted exactly when the spec says, and has the effect or gets the refusal that it says. For a new driver, whether memory is full is as the code works it out, and that's only tested. The cleanup after a purge changes no hold that isn't purged. That it deletes the purged ones is only tested, and so is a purge's `removed`.
- **Privacy.** A hold that isn't purged is found exactly when it's the caller's own or the caller is the manager. Adding, changing or removing someone else's makes no difference to showing, extending, settling or cancelling any hold, or to a driver's usage. The check for reading a driver admits just the manager and that driver. That the routes which show a hold or a driver's data use these checks is only tested, and so is that only the manager lists the budgets. Nothing is said of timing, or of what the spec itself gives away: ids show how many holds were made, and a pump that asks learns what a driver has left.
- **Routes.** Asking for a hold succeeds only once the store has that hold. Likewise, extending, settling and cancelling succeed only once it has the new expiry, the settled volume or the cancellation. That this then survives a crash is only tested. `GET /holds/{id}` never looks a hold up in another caller's name.

## What's only tested
- Calls made at once (P4), in src/races.tests, and kills, power losses and a failing disk (P5), in src/crashes.tests. test/races_and_kills.py tries races and kills on the built program.
- Agreement with a plain model over random calls (P6), in src/agreement.tests.
- That outsiders get the same bytes from the server with and without a secret, in src/privacy.tests.
- That full memory refuses only new holds and drivers, and that a purge makes room. The sizes in src/memory.stet come from measuring, so nothing proves them. test/late_settlements.py, test/full_memory.py, test/busy_day.py and test/lowered_limit.py try them on the built program. test/drawn_fleets.py and slow/many_fleets.py do so with random names, orders and purges. src/agreement.tests compares a server whose store is short of memory with the model, and src/working_memory.tests limits what a read may take. That a driver from an earlier release may use the store's reserve for a first budget has no test.
- The statuses, words and order of refusals over HTTP, in src/failures.tests, and what a proxy's or a browser's headers do to an answer, in src/headers.tests.
- The index's totals of settled fuel. src/counts.tests compares weeks and months with their days' usage over random calls, and src/periods.tests compares every day's week and month with a plain calendar.
- That a busy month holds up no pump, in slow/busy_month.py, which is run as below. With 288,000 fills in the driver's month, a hold took under 1 ms, and a page of 100 busy drivers' budgets took 12 ms.
- The counts behind the limits on holds and `removed`. src/counts.tests compares them with a recount over random calls. src/fleet/capacity.tests reaches 100,000 holds of a pump and 1,000,000 in all, without HTTP or a disk. On the built program, test/limits.py reaches 10,000 drivers, and slow/million_holds.py fills and purges a million holds, which takes a few minutes:

      PROGRAM=tmp/main PORT=8081 slow/million_holds.py

## The code
In src/, holds.stet, allowance.stet, budgets.stet, periods.stet and clock.stet are the rules as pure functions. The modules in fleet/ apply them to the data in state.stet, whose parts state/usage.stet and state/volumes.stet add up a day and a period, and sweeper.stet deletes what a purge left. memory.stet says how much may be stored. routes.stet, callers.stet and wire.stet are the HTTP. privacy.stet has only proofs.
