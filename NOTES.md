# Notes

## Rules that must always hold
1. A driver is never granted more fuel than the day's, the week's and the month's caps leave, nor more fills than the day's, however many pumps ask at once.
2. For every hold that's neither cancelled nor purged, the fuel that was dispensed is recorded in full and counts exactly once, however late or often its settlement arrives.
3. A pump that repeats a request gets the same hold, and never a second one.
4. What was answered with success is never lost, and an id is never used twice.
5. A hold goes only by a purge, and never within 90 days.
6. Nobody but the manager sees or changes a hold, a driver or a budget that isn't theirs. Only the manager sets a budget, and only a hold's own pump extends it.
7. Time never goes back, and an expired hold never opens again. An extension changes nothing but that hold's `expires_at`, which never moves earlier, nor more than an hour past `created_at`.
8. A week's or a month's volumes always equal the sum of its days' usage, after any late settlement, cancellation, expiry or purge.
9. Full memory stops only new holds and new drivers, and a purge makes room within moments, without a restart. R20 in SPEC.md says which limits and data this covers.

## Other rules that a user would notice
- Any pump may ask for any driver. So one pump's token is enough to learn what each driver has left, of a budget too, and to use it up.
- A driver may have any valid name, even `admin` or `pump-a`. That gives the caller of that name no further rights.
- A purge takes effect at once. Its holds' memory is freed over the following moments, and their bytes leave the disk within a day. If memory was full, new holds get 507 until enough has been freed.
- Full memory is worked out from what's stored, and not measured. A hold counts for the same in every state, and for more with longer names, so a purge of one hold with short names may not make room for one with long names.
- PORT defaults to 8080, and DATA to `data`. Without TOKENS, or with a token listed twice, it doesn't start. A token that isn't of the spec's form is accepted, with a warning in the log if it's under 16 bytes. A public address then gets 429 after 30 short wrong tokens.
- A known field or query parameter that's sent twice is `malformed`, and so is an empty `day` or `after`.
- A number in a URL may have leading zeros. Values in a URL are percent-decoded first, and one that can't be is `malformed`.
- A path with a final or doubled slash fits no route. A GET route also answers HEAD.
- The limit on a body applies to every route, even one that ignores its body.
- Other sites' pages have no access by CORS. A POST that has a cookie and comes from such a page gets 401, even with a valid token, unless its body is labelled as JSON. A body's content type isn't checked otherwise.
- A call is served whatever its Host header names, unless HOSTS is set to the server's names. Then any other name with a dot gets 421 `other_host`, even with a valid token. An IP address or a name with no dot is always served. At startup the log warns that any host is accepted, which is safe while every route needs a token and no proxy adds one.
- The server library refuses some calls with statuses and words of its own, in the same form of body. Examples are broken HTTP, a path over 4,096 bytes (414), a slow client (408), a `stet-owner` header that names someone else (412), overload (503) and a full disk (507). After a 5xx a change may have been saved, so send it again.
