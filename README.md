# Fuel card authorization service

This HTTP service caps the fuel that each driver of a fleet takes in a day, a week and a month. Before a pump dispenses, it asks for a *hold*, which reserves some of the driver's fuel for 15 minutes. Afterwards it *settles* the hold with the actual volume, or cancels it if nothing was dispensed. Open holds count toward the caps, so two pumps are never granted the same fuel. A settlement counts exactly once, however late or often it arrives.

There are three kinds of caller, each with a token of its own. The one named `admin` is the manager, who sets the caps and the clock. A name that starts with `pump-` is a pump. Any other is a driver, who can read their own caps, usage and holds.

SPEC.md has the whole API, and NOTES.md has the choices that were made where it's silent.

## An example
Build the service with `stet build`, which writes tmp/main, or for production with `stet release`. Then start it. The example sets a made-up time, so it uses a temporary data folder.

    export TOKENS=admin:[REDACTED],pump-a:[REDACTED]
    PORT=8080 DATA=$(mktemp -d) tmp/main

In another terminal, define this helper, which takes a caller, a method, a path and a body. The answer to each call is shown in the comment below it.

    call() { curl -s -w '\n' -H "authorization: Bearer $1-0123456789ab" -X "$2" "127.0.0.1:8080$3" -d "$4"; }

The manager sets the clock, in seconds since 1970. Ann may then take 100 litres a day in up to three fills, and has a *budget* of 140 litres a week with no cap on the month. Volumes are in millilitres.

    call admin PUT /clock '{"now":1799020800}'
    # {"now":1799020800,"day":20822}
    call admin PUT /drivers/ann '{"daily_ml":100000,"daily_fills":3,"blocked":false}'
    # {"name":"ann","daily_ml":100000,"daily_fills":3,"blocked":false}
    call admin PUT /drivers/ann/budget '{"weekly_ml":140000,"monthly_ml":null}'
    # {"driver":"ann","weekly_ml":140000,"monthly_ml":null}

A pump asks for 60 litres. It chooses the `ref` itself, and gets the same hold if it sends the request again.

    call pump-a POST /holds '{"ref":"a1","driver":"ann","ml":60000}'
    # {"id":1,"pump":"pump-a","ref":"a1","driver":"ann","asked_ml":60000,"granted_ml":60000,"day":20822,"created_at":1799020800,"expires_at":1799021700,"state":"open","settled_ml":null,"settled_at":null,"late":false}

Ten minutes later the fill isn't finished, so the pump extends the hold. An extension gives a hold 15 minutes from the service's present time, up to an hour in all, and has to come before the hold expires. The pump then settles the 55 litres that it dispensed.

    call admin PUT /clock '{"now":1799021400}'
    # {"now":1799021400,"day":20822}
    call pump-a POST /holds/1/extend
    # {"id":1,"pump":"pump-a","ref":"a1","driver":"ann","asked_ml":60000,"granted_ml":60000,"day":20822,"created_at":1799020800,"expires_at":1799022300,"state":"open","settled_ml":null,"settled_at":null,"late":false}
    call pump-a POST /holds/1/settle '{"ml":55000}'
    # {"id":1,"pump":"pump-a","ref":"a1","driver":"ann","asked_ml":60000,"granted_ml":60000,"day":20822,"created_at":1799020800,"expires_at":1799022300,"state":"settled","settled_ml":55000,"settled_at":1799021400,"late":false}

Ann has 45 litres left today. The next request is granted only those, and the one after it is refused.

    call pump-a POST /holds '{"ref":"a2","driver":"ann","ml":60000}'
    # {"id":2,"pump":"pump-a","ref":"a2","driver":"ann","asked_ml":60000,"granted_ml":45000,"day":20822,"created_at":1799021400,"expires_at":1799022300,"state":"open","settled_ml":null,"settled_at":null,"late":false}
    call pump-a POST /holds '{"ref":"a3","driver":"ann","ml":60000}'
    # {"error":"daily_volume"}

The manager can see Ann's day, and where the whole fleet stands in the week and the month.

    call admin GET /drivers/ann/usage
    # {"driver":"ann","day":20822,"settled_ml":55000,"held_ml":45000,"fills":2,"available_ml":0,"over_ml":0}
    call admin GET /budgets
    # {"budgets":[{"driver":"ann","day":20822,"available_ml":0,"week":{"first_day":20822,"last_day":20828,"cap_ml":140000,"settled_ml":55000,"held_ml":45000,"available_ml":40000,"over_ml":0},"month":{"first_day":20819,"last_day":20849,"cap_ml":null,"settled_ml":55000,"held_ml":45000,"available_ml":null,"over_ml":0}}],"next":null}

## Running it for a fleet
Set DATA to a folder that will last, and give each caller a secret token of 16 or more letters, digits and hyphens. The service listens on 127.0.0.1 alone, so put a proxy with TLS in front of it for real pumps.

**The manager has to move the clock.** The service never takes its time from the machine. It starts at 0 and moves only by `PUT /clock`, and without that no hold expires and no day ends. So have a scheduler send the present time regularly, such as once a minute. After the first step, none may be longer than 31 days. Days, weeks and months are in UTC.

**The manager has to purge old holds,** since nothing else removes them. Once a day, send `POST /purge` with `{"before_day":N}`, where N is the clock's `day` minus 90. That removes the holds of all days before N, and a larger N is refused. It also removes those that were never settled, which then can't be.

**A hold stays for 91 days, which limits how many can be made.** The service stores at most 1,000,000 holds, and 100,000 for one pump. So a fleet can make about 11,000 a day, and one pump about 1,100, cancelled ones included. Past that, new holds are refused with `full` until old ones may be purged. A small memory limit allows fewer, as the table below shows.

**No step of the clock can be undone.** After a time that's too far ahead, the true time is refused until it catches up, and meanwhile no hold expires and no day ends. The only other way back is a new data folder. Take most care with the first step, which may be of any length.

**No settlement can be corrected.** A wrong volume counts in full toward the driver's day, week and month, and the manager can only raise the caps.

**The manager shouldn't cancel a hold whose pump may still be dispensing.** The pump's settlement would get `cancelled`, and that fuel would never be recorded. Let the hold expire instead, which frees its grant and still lets the pump settle.

Data from an earlier release opens as it is. A release from before budgets refuses the data once a driver has been added or a budget set, and one from before extensions refuses it once a hold has been extended.

## Memory
STET_MEMORY sets the memory limit, which is otherwise the container's or the machine's. Allow at least 32M, and 1120M for a million holds and 10,000 drivers with the longest names. Those took about 600 MB, and 5 to 12 seconds to restart.

When memory is full, new holds and new drivers get 507 `memory`, and everything else goes on. A purge makes room within moments. Room is kept for what the stored holds and drivers may still need, so memory counts as full while much of it is still free. A limit allows roughly this many holds:

| STET_MEMORY | Short names | Short, with refs of 64 characters | The longest names |
|-|-:|-:|-:|
| 32M | 35,000 | 25,000 | 13,000 |
| 64M | 90,000 | 65,000 | 35,000 |
| 128M | 200,000 | 145,000 | 79,000 |
| 256M | 460,000 | 335,000 | 180,000 |
| 512M | 1,000,000 | 820,000 | 440,000 |
| 1120M | 1,000,000 | 1,000,000 | 1,000,000 |

Short names are like `pump-a`, `ann` and a ref of 8 characters, and the longest have 64 each. Each driver takes the room of one hold with the longest names. src/memory.stet has the formula.

**Before you upgrade or lower the limit,** check the stored holds against the table, since an earlier release took two or three times as many. Data that's past it still opens, with a warning in the log, but gets no new holds until enough is purged. No room was kept for it, so settling many of its holds can use up the memory and stop other calls. Raise the limit if you see that warning.

## What's proved
`stet prove` shows that what follows holds for every input. It assumes that the library's store and its indexes work as they say, and it's about calls that don't panic.

Anything said here about a week's or a month's fuel rests on two things that are only tested. One is that the store's running total of each driver's settled fuel for each day is right. The other is which days make up a month. Which days make up a week is proved.

### Of every change, whichever route makes it
- **Caps.** A new hold's driver exists and isn't blocked. When the hold is made, the driver's fuel and fills, with it counted, are within that day's caps, and the fuel is within that week's and that month's too. A settlement that's late or larger than its grant can still pass a cap.
- **Holds.** A new hold is open, is dated now, expires in 15 minutes and has an id that was never used. It then changes only by being extended, settled or cancelled, and never again once it's settled or cancelled. A settlement is dated now, and is late exactly when the hold had expired.
- **Extensions.** A hold's expiry moves only while it's open, so an expired hold never opens again. It never moves earlier, nor more than an hour past the hold's creation, and nothing else in the hold changes with it.
- **What stays.** The time never goes back, and no driver is deleted. No purge is undone or reaches the last 90 days, and only a purged hold is deleted.
- **Who.** Only the manager sets the time, a driver or a budget, or purges. Only its own pump makes, extends or settles a hold, and only that pump or the manager cancels it. That a token gives the right name is only tested.

All of these but the caps are also checked at run time, at every change. That no pump has a ref twice is checked then too, by the store.

### Of each call
These are about the function that a route calls. Reading the request and writing the JSON are only tested. So is passing the right caller and values to that function, except as the last item says.

- **Asking again.** A pump that repeats a stored hold's ref gets that hold if the driver and the volume are the same, and `ref_conflict` if they aren't. A repeat changes nothing.
- **Asking for a new hold.** A request is refused for the first of these that applies: the driver doesn't exist, is blocked, has no fill left today, or has no fuel left today, this week or this month. After those it can be refused only for lack of room, with `too_many_open`, `full` or `memory`. That those three come just when a limit is reached, and in that order, is only tested. A refusal changes nothing. Otherwise the pump is granted as much of what it asked for as the day's, the week's and the month's caps all leave, and the hold is stored as it's answered.
- **Settling.** An open or expired hold is settled with the whole volume, whatever the caps and limits. The same volume again is accepted and writes nothing. Another volume gets `already_settled`, and a cancelled hold gets `cancelled`.
- **Cancelling.** A settled hold gets `already_settled`, and any other is cancelled. Cancelling it again writes nothing.
- **Extending.** Whatever the caps and limits, an open hold is set to expire 15 minutes from now, or an hour from its creation if that's earlier. Any other gets `not_extendable`. A call that gives the same expiry writes nothing. After extending, settling or cancelling, the hold in the answer is the one that's stored, and nothing else has changed.
- **A day's usage.** The settled volume adds up the driver's settled holds of that day, the held volume adds up the open ones, and the fills count both. All are 0 if the day is purged, and no hold counts as both settled and held. What's available or over is how far the two volumes together are under or over the cap.
- **Where a driver stands.** A week's and a month's volumes are the sums of their days' usage, with purged days left out. Each is set against the driver's present cap in the same way, if there is one. What's available in all is the least that the day, the week and the month leave.
- **Lists.** A page of holds has only that driver's stored holds of that day whose ids are above `after`, in rising order, and at most 100. It skips none, and has a `next` exactly when more match. The same goes for a page of budgets and the drivers whose names are above its `after`, and each entry is what that driver's own call gives.
- **The clock.** A new time is stored exactly when it isn't earlier and, unless the time is still 0, is at most 31 days later. Otherwise it gets `clock_backward` or `clock_jump`.
- **Drivers and budgets.** An existing driver's settings and budget can always be replaced, and neither changes the other or any hold. A new driver is refused only if there are 10,000 already or memory is full. Working out whether it's full is only tested.
- **Purges.** A purge is refused exactly when it would reach the last 90 days. Otherwise it takes away just the holds of the days before the one that it names. The cleanup after it changes no hold that isn't purged. That the cleanup deletes the purged ones is only tested, and so is the count in a purge's answer.
- **Privacy.** A hold that isn't purged is found exactly when it's the caller's own or the caller is the manager. Adding, changing or removing someone else's makes no difference to showing, extending, settling or cancelling any hold, or to a driver's usage. The check for reading a driver admits just the manager and that driver. That the routes which show a hold or a driver's data use these checks is only tested, and so is that only the manager lists the budgets. Nothing is said of timing. Nor is it a secret how many holds were made, which their ids show, or what a driver has left, which any pump learns by asking.
- **Routes.** Asking for a hold succeeds only once the store has that hold. Likewise, extending, settling and cancelling succeed only once it has the new expiry, the settled volume or the cancellation. That this then survives a crash is only tested. `GET /holds/{id}` never looks a hold up in another caller's name.

## What's only tested
- Calls that are made at once act as if they were made one at a time (src/races.tests). What was answered survives a kill, a power loss or a failing disk (src/crashes.tests). test/races_and_kills.py tries races and kills on the built program.
- Over random calls, the answers agree with a plain model that recounts a list of holds (src/agreement.tests).
- Outsiders get the same bytes from the server with and without a secret (src/privacy.tests).
- Refusals over HTTP have the right statuses, words and order (src/failures.tests). A proxy's or a browser's headers change an answer only as NOTES.md says (src/headers.tests).
- The running totals of settled fuel are right, since src/counts.tests compares weeks and months with their days' usage over random calls. src/periods.tests compares every day's week and month with a plain calendar.
- The counts behind the limits on holds, and a purge's count, agree with a recount over random calls (src/counts.tests). src/fleet/capacity.tests reaches 100,000 holds of a pump and 1,000,000 in all, without HTTP or a disk. On the built program, test/limits.py reaches 10,000 drivers, and slow/million_holds.py fills and purges a million holds.
- Full memory refuses only new holds and drivers, and a purge makes room. The sizes in src/memory.stet come from measuring, so nothing proves them. test/late_settlements.py, test/full_memory.py, test/busy_day.py and test/lowered_limit.py try them on the built program. test/drawn_fleets.py and slow/many_fleets.py do so with random names, orders and purges. src/agreement.tests compares a server whose store is short of memory with the model, and src/working_memory.tests limits what a read may take. That a driver from an earlier release may use the store's reserve for a first budget has no test.
- A busy month holds up no pump (slow/busy_month.py). With 288,000 fills in the driver's month, a hold took under 1 ms, and a page of 100 busy drivers' budgets took about 10 ms.

## Working on it
A change has to pass `stet prove --thorough` and `stet test --thorough --scripts`. Those leave out the scripts in slow/, which take minutes each. Run one like this, after `stet build`:

    PROGRAM=tmp/main PORT=8081 slow/million_holds.py

The code is in src/, where a label such as R7 or P2 names a rule or a promise in SPEC.md.
- holds.stet, allowance.stet, budgets.stet, periods.stet and clock.stet are the rules as pure functions.
- The modules in fleet/ apply those rules to the stored data, and know nothing of HTTP. A pump's request for a hold is in granting.stet, and the spec functions that their claims use are in terms.stet.
- state.stet is the stored data, and its parts are in state/. rules.stet and caps.stet say what every change has to keep, and usage.stet and volumes.stet add up a day and a period. recount.stet and sums.stet are only for their claims and proofs.
- sweeper.stet deletes what a purge left, and memory.stet says how much may be stored.
- routes.stet, callers.stet and wire.stet are the HTTP, and privacy.stet has only proofs.
