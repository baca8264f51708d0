# Reviews

## 2027-01-06, after extensions (0b0e682)
One bug, which takes an unusual load and lost no data that I saw. None in the rules on holds, budgets or extensions.

### Bug: after many late settlements in full memory, a purge makes no room
**Input.** Start the built program on an empty folder, with `STET_MEMORY=64M` and eight pumps.
1. Give `ann` 10,000,000 ml and 100 fills a day.
2. Move the clock on by 300 seconds, and have each pump ask for 1 ml for her, with a new ref of 64 characters. Repeat until all eight get 507 `memory`, which took 153,184 holds and reached day 66.
3. Settle every hold with 1 ml, one call at a time. All get 200.
4. Move the clock on by 31 days, three times, and purge with `{"before_day":67}`. It answers `{"removed":153184}`, which is all of them.
5. Ask for a new hold.

**Right answer.** 201, within moments. SPEC.md says that a purge makes room. NOTES.md says that its holds' memory "is freed over the following moments", and allows for a restart only with a limit under 32 MB.

**What it did.** All 120 tries got 507, over the four minutes that I waited, so no pump could start a fill. The log had "background task 1 was stopped by its memory limit", more than once. After a restart a new hold got 201. Also, between steps 3 and 4, `GET /drivers/ann/usage` got 503 from the idle server.

**Its reach.** It also happened at 32M and 48M, but not in one run at 128M. At 64M it happened with 120,000 holds settled in step 3, but not with 75,000 or fewer, nor when each hold was settled as soon as it was made.

### For the owner to decide
The first five are as SPEC.md or NOTES.md says, but could hurt a user. I saw each of these.
- **One pump can shut a driver out for the month.** A hold of 1 ml was settled with 2,000,000. Twenty days later, another pump got `monthly_volume` for that driver. The manager can't correct a settlement, and can only raise the cap.
- **An extension that's a second late is refused** (the open question in NOTES.md). Another pump was then granted the same fuel, and the first one's settlement left the driver 100,000 ml over a cap of 100,000.
- **If the manager cancels a hold during a fill, the fuel isn't recorded.** Its settlement gets `cancelled` (R10), although rule 2 in NOTES.md says that dispensed fuel always is.
- **A mistyped first time is final.** After `PUT /clock` with 2799000000 for 1799000000, the right time gets `clock_backward`.
- **A purge drops holds that were never settled.** Such a hold's settlement gets `not_found`, and a repeat of its request makes a new hold.
- **A journal that's cut short after a kill can go unnoticed.** I killed the server, and cut state.1 at a line's end near its middle, as a broken copy might. It started without a warning, had 19 of 50 settlements, and gave out id 20 again. It does warn of a cut inside a line, and refuses a cut after a clean stop. This is damage from outside, so I don't count it as a bug.
- **A data folder that's replaced while in use isn't noticed at once.** One more hold and its settlement were accepted, and weren't in the new folder. Later writes got 503.

### Tried, and found right
- 96,000 random steps on the built program, against a model that I wrote from SPEC.md. They had the edges of expiries, days, weeks and months, the last valid time, purges and kills. Half of the runs began on the release before budgets, and were upgraded twice.
- Extensions up to the hour's last second, across a month's end.
- 1,500 races of an extension with the clock and 11 other pumps. No fuel was held twice.
- 20 kills under load. All 25,948 answered holds were kept, with their extensions and settlements.
- Strangers and each role, the order of refusals, and odd ids, numbers, JSON, queries, headers and body sizes.
- A second server on one folder, a flipped bit in the journal, and an older release on extended holds are each refused. A linked data folder works.
- The largest sizes, by test/limits.py and both scripts in slow/. Times and memory were about as README.md says.
