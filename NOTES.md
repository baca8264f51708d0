# Notes

## Open questions
None yet.

## Rules that must always hold
1. A driver is never granted more fuel or more fills than the day's caps leave, however many pumps ask at once.
2. Fuel that was dispensed is recorded in full and counts exactly once, however late or often its settlement arrives.
3. A pump that repeats a request gets the same hold, and never a second one.
4. What was answered with success is never lost, and an id is never used twice.
5. A hold goes only by a purge, and never within 90 days.
6. Nobody sees or changes a hold or a driver that isn't theirs, apart from the manager.
7. Time never goes back, so an expired hold never opens again.
