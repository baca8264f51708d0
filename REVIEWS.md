# Reviews

## 2027-01-06, after extensions (0b0e682)
One bug, which takes an unusual load and lost no data that I saw. None in the rules on holds, budgets or extensions.

### Bug: after many late settlements in full memory, a purge makes no room
This has since been fixed, and test/late_settlements.py has the case.

**Input.** Start the built program on an empty folder, with `STET_MEMORY=64M` and eight pumps.
1. Give `ann` 10,000,000 ml and 100 fills a day.
2. Move the clock on by 300 seconds, and have each pump ask for 1 ml for her, with a new ref of 64 characters. Repeat until all eight get 507 `memory`, which took 153,184 holds and reached day 66.
3. Settle every hold with 1 ml, one call at a time. All get 200.
4. Move the clock on by 31 days, three times, and purge with `{"before_day":67}`. It answers `{"removed":153184}`, which is all of them.
5. Ask for a new hold.

**Right answer.** 201, within moments. SPEC.md says that a purge makes room. NOTES.md says that its holds' memory "is freed over the following moments", and allows for a restart only with a limit under 32 MB.

**What it did.** All 120 tries got 507, over the four minutes that I waited, so no pump could start a fill. The log had "background task 1 was stopped by its memory limit", more than once. After a restart a new hold got 201. Also, between steps 3 and 4, `GET /drivers/ann/usage` got 503 from the idle server.

**Its reach.** It also happened at 32M and 48M, but not in one run at 128M. At 64M it happened with 120,000 holds settled in step 3, but not with 75,000 or fewer, nor when each hold was settled as soon as it was made.

### For the owner to decide
The first five are as SPEC.md or NOTES.md says, but could hurt a user. I saw each of these.
- **One pump can shut a driver out for the month.** A hold of 1 ml was settled with 2,000,000. Twenty days later, another pump got `monthly_volume` for that driver. The manager can't correct a settlement, and can only raise the cap.
- **An extension that's a second late is refused** (the open question in NOTES.md). Another pump was then granted the same fuel, and the first one's settlement left the driver 100,000 ml over a cap of 100,000.
- **If the manager cancels a hold during a fill, the fuel isn't recorded.** Its settlement gets `cancelled` (R10), although rule 2 in NOTES.md says that dispensed fuel always is.
- **A mistyped first time is final.** After `PUT /clock` with 2799000000 for 1799000000, the right time gets `clock_backward`.
- **A purge drops holds that were never settled.** Such a hold's settlement gets `not_found`, and a repeat of its request makes a new hold.
- **A journal that's cut short after a kill can go unnoticed.** I killed the server, and cut state.1 at a line's end near its middle, as a broken copy might. It started without a warning, had 19 of 50 settlements, and gave out id 20 again. It does warn of a cut inside a line, and refuses a cut after a clean stop. This is damage from outside, so I don't count it as a bug.
- **A data folder that's replaced while in use isn't noticed at once.** One more hold and its settlement were accepted, and weren't in the new folder. Later writes got 503.

### Tried, and found right
- 96,000 random steps on the built program, against a model that I wrote from SPEC.md. They had the edges of expiries, days, weeks and months, the last valid time, purges and kills. Half of the runs began on the release before budgets, and were upgraded twice.
- Extensions up to the hour's last second, across a month's end.
- 1,500 races of an extension with the clock and 11 other pumps. No fuel was held twice.
- 20 kills under load. All 25,948 answered holds were kept, with their extensions and settlements.
- Strangers and each role, the order of refusals, and odd ids, numbers, JSON, queries, headers and body sizes.
- A second server on one folder, a flipped bit in the journal, and an older release on extended holds are each refused. A linked data folder works.
- The largest sizes, by test/limits.py and both scripts in slow/. Times and memory were about as README.md says.

## 2027-01-07, a second look at the same code (36c0a2b)
No new bug. The one above is still open, since the code hasn't changed, and I didn't try it again.

### For the owner to decide
These are in addition to the list above. Each is as SPEC.md or NOTES.md says, but could hurt a user, and I saw each of them.
- **A busy fleet can fill the service before it may purge.** I gave 10,000 drivers two settled fills a day, which made 1,000,000 holds in 50 days. New holds were then refused, and every purge that would remove one got `too_recent`, until 41 days later. So the limits allow only about 11,000 holds a day for the fleet, and 1,100 for a pump, cancelled ones included. Nothing tells the manager how near the limit is.
- **A wrong time is final after the first step too.** At 1799000000, `PUT /clock` with 1801000000 was accepted, which is 23 days ahead. The true time then got `clock_backward`, even 20 days on. Until it catches up, no hold expires and no new day begins, so a driver who had taken one day's fuel still got `daily_volume`.
- **Any pump can use up any driver's fuel, without settling anything.** One pump asked for 2,000,000 ml for a driver whose cap was 100,000. The grant told it what the driver had left, and another pump then got `daily_volume`.
- **When memory is full, a driver can't be given a first budget.** That got 507 at `STET_MEMORY=64M`, although SPEC.md's own limits never block a change to an existing driver. Blocking the driver still worked.

### Tried, and found right
All of these were on the built program, except where it says simulated.
- A purge of 518,100 of 600,000 holds, followed by 24 kills and stops, many of them during its cleanup, while ten pumps used the freed refs again. All 31,896 new holds and every unpurged one were kept, and the weeks' and the month's totals matched my own sums.
- The list of budgets for 10,000 drivers with nearly a million settled holds. Reading all its pages took 0.6 s, and each driver's week was right.
- 160,000 reads on other connections straight after a write, of which none was stale. Pipelined calls ran in order, and 300 pages of budgets each showed one moment while caps were changing.
- Floods by a stranger, a driver, a pump and the manager, and 900 stalled bodies. Another pump's hold and cancellation together took under 20 ms. A driver with 600 connections got some 503s itself.
- Full memory at 64M and 160M, with most holds settled at once. Settlements, cancellations and the clock still worked, as did extensions and repeats at 64M. It restarted within the same limit, and a purge of two days then made room. With far too low a limit it refuses to start, and loses nothing.
- Writes that fail at a limit on the file's size, no free file descriptors, and a log that nobody reads. No answered hold was lost, and writes went on by themselves once the size limit was lifted. I couldn't try a disk that was really full.
- Each data file removed or emptied in turn. It either refused to start or still had the latest hold.
- Chunked bodies, `Expect`, HTTP/1.0, half-closed connections, a request hidden in another's body, 30 odd headers, deep or escaped JSON, and drivers named `null` or `-`.
- A TOKENS with stray spaces or an empty name is refused. One pump may have two tokens.
- Purged holds' bytes left the disk about a minute after a restart, and within 24 simulated hours without one.
