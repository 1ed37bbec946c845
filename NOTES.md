# Notes

## Rules that must always hold
1. A wavelength check passes exactly when every measured peak is within its tolerance of the reference, in whole picometres. The same goes for the absorbances, and no reading can be left out.
2. A result is flagged exactly when the latest check recorded before it failed, or was measured more than its interval before the result was taken, or there is none.
3. A check that's recorded late never clears the flag on a result that was taken before it was recorded. That includes a `"now"` result that arrived before the check was sent, however slow the database is, unless the database's clock is being set. A pipelined request arrives once the one ahead of it on its connection is answered.
4. No check, result or decision is ever changed or removed, so no saved flag or reading changes.
5. No result is saved unless its analyst said when it was taken.
6. A pass never takes the place of a check that was measured after it.
7. A result is `clear` exactly when it's unflagged and no failure reaches it (README.md, under Reviewing results), in whatever order results and checks arrive. So none is `clear` if the last check measured before it failed, or the first one measured at or after it did.
8. No result that has left `clear` returns to it. Only a reviewer's decision takes a result out of `open`, and no decision replaces another without `revise`.
9. An instrument never has more than one pending check.
10. No stream of requests, accepted or refused, holds back a lapse, and each lapse is saved once.
11. The bench lead is mailed about every check that fails or lapses, and about no other.
12. Only a technician records a check, only an analyst posts a result, only a reviewer decides on one, and only an admin sets what an instrument is checked against.
13. Once a token's replacement has been answered, nothing more is saved with the old token.
14. One instrument that's locked holds up no other's writes. Its own are still saved if the lock ends within 10 seconds.
15. flags.csv shows all of its results as they stood at one moment, and no download holds up a write.

## Other rules

### Checks and their schedule
- A check has both the holmium and the dichromate readings, and one half can't be repeated alone. A reading right at its tolerance passes.
- A check may be recorded before it's due, and any number of times a day. Each ends the pending one.
- A pass that's typed late undoes no lapse, and may bring the deadline forward. One that's recorded at the very end of its interval is `too_old`, since it could qualify no result.
- `measured_at` is kept to the microsecond, and finer digits are dropped. It's shown in UTC, and counts as badly formed unless its year there is from 0 to 9999. Sending null is like leaving it out. A check from before there was such a field shows its `ended_at`, and a lapse has none.
- After a failure is recorded, and for a new instrument, the next check is due at once, and lapses one interval later.
- After a lapse, the next check is due at once, and lapses 24 hours later. So each missed day has its own lapse and its own mail, even a day when the service was down.
- A lapse is saved, and its mail queued, within about a second of its deadline. It shows the standards and the interval that the instrument had then.
- New standards or a new interval, shorter or longer, apply from the next check. They don't move the pending check's deadline.
- An instrument that's out of service gets no lapses, and so no mail as its last pass runs out. Its results are still taken, and flagged by the usual rule. Its time out of service has no row in the history.

### Results and decisions
- A lapse isn't a check for the purpose of flags. A result after one goes by the last check that was recorded.
- A result right at the end of a pass's interval isn't flagged.
- A check at the very same microsecond as a result isn't before it, and so is its next check. A next check counts however long after the result it comes.
- A result whose `taken_at` is ahead of the database's clock is refused, since a check could still come before it.
- The server only knows when a `"now"` result arrived to within a round trip to the database. If a check was recorded in that span, the result is flagged if it would be on either side of that check. Its `taken_at` is the latest moment in the span that gives it a flag, or else the span's end.
- A `"now"` result that raced a pass, and is unflagged either way, is reached by a failure on either side of that pass, even though its `taken_at` shows it just after the pass.
- With `revise`, a decision may cover both results that have one and results that are `open`. Nothing makes a result `open` again.
- A repeat that falls into doubt needs its own review, and the original stays `repeated` even if the repeat is withdrawn.
- A repeat may be named by several decisions. A failure on its instrument that's being saved just as it's named counts as coming later.
- A reason is saved as it's sent. It can't have a NUL, and zero-width characters count as white space.
- An empty `?status=` filters nothing. "Newest first" goes by when results were posted, and not by `taken_at`.

### Mail
- A mail goes to whoever is the bench lead when it's sent. It's tried until the relay takes it, and may arrive twice after a crash. If the relay rejects the address or the message, that's logged, and it's tried again every hour.
- A failure's count of results in doubt is the same whenever its mail is sent, and whatever has been decided since. But a mail that's still unsent at an upgrade also counts the results that the upgrade finds.

### Accounts and requests
- No role includes another's work. ADMIN_TOKEN always signs in as account 1, even if that's given another token.
- A token's writes get 401 from when its replacement begins, though that first waits for the writes that the token has already let in.
- A refused request saves nothing of what it asked for, so a retry under its `idempotency-key` is judged afresh.
- A signed-in request that writes to a locked instrument waits in its line even if it's a retry, or will be refused.
- A copy that's full answers 503 at once, since a result that it queued would be dated late. It runs up to 10,000 requests at a time, or fewer if it's short of memory, CPU time or file descriptors.
- A request's body has up to 65,536 bytes, and a larger one gets 413.
- Instruments' names are unique. A name has up to 100 characters, and a sample's up to 200. An instrument has 1 to 100 peaks and 1 to 100 absorbances, and an interval of up to ten years. A wavelength is from 1 pm to 1 mm, and an absorbance from -100 to 100.

### When the database's clock jumps
- If the clock goes back, an instrument's times still go forward. Until the clock has caught up, a result that's sent as `"now"` is dated when it's saved, and it's the instrument's time that `in_the_future` goes by.
- A check gets 500, and isn't saved, if the clock moves on by over a minute while it's being saved. It can be sent again.
