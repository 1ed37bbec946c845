# Notes

## Open questions
- Should a `"now"` result that raced a pass be in doubt on both sides of it? The ticket only says to flag it if either order would. Between two passes neither does, and then either date could leave it `clear` beside a failure, against rule 16 or 18. So a failure on either side reaches it, even though its `taken_at` shows it just after the pass.

## Rules that must always hold
1. A wavelength check passes exactly when every measured peak is within its tolerance of the reference, in whole picometres. The same goes for the absorbances, and no reading can be left out.
2. A result is flagged exactly when the latest check recorded before it failed, or was measured more than its interval before the result was taken, or there is none.
3. A check that's recorded late never clears the flag on a result that was taken before it was recorded, including one that's sent as `"now"`, unless the database's clock is being set (see below). Nothing in the history is ever changed or removed.
4. An instrument never has more than one pending check.
5. The bench lead is mailed about every check that fails or lapses, and about no other.
6. Only a technician records a check, only an analyst posts a result, only a reviewer decides on one, and only an admin sets what an instrument is checked against.
7. Once a token's replacement has been answered, nothing more is saved with the old token.
8. No result is saved unless its analyst said when it was taken.
9. No stream of requests, accepted or refused, holds back a lapse, and each lapse is saved once.
10. A result is `clear` exactly when it's unflagged and no failure reaches it (README.md, under Reviewing results), in whatever order results and checks arrive.
11. Only a reviewer's decision takes a result out of `open`, and no decision replaces another without `revise`.
12. No decision changes a flag or a reading, and no decision is ever changed or removed.
13. No result is left unflagged by a pass that was measured more than its interval before the result was taken.
14. A pass never takes the place of a check that was measured after it.
15. A laboratory that never sends `measured_at` gets the flags, statuses, deadlines and mail that it did before there was one.
16. No result is `clear` if the last check measured before it failed, or the first one measured at or after it did.
17. No saved flag ever changes, and no result that has left `clear` returns to it.
18. A slow database never lets a pass clear a `"now"` result that arrived before that pass was sent. A pipelined request arrives once the one ahead of it on its connection is answered, here and in rule 3.
19. One instrument that's locked holds up no other's writes. Its own are still saved if the lock ends within 10 seconds.
20. flags.csv shows all of its results as they stood at one moment, and no download holds up a write.

## Other rules
- A result from an instrument that was never checked is flagged.
- For flags and deadlines, a check takes effect when it's recorded, by the database's clock. So a pass that's typed in hours later qualifies the instrument from then until one interval after its `measured_at`, and undoes no lapse. A failure doesn't flag the results from those hours, though it puts the unflagged ones in doubt.
- A pass that's recorded at the very end of its interval is `too_old`, since it could qualify no result.
- `measured_at` is kept to the microsecond, and finer digits are dropped. It's shown in UTC, and counts as badly formed unless its year there is from 0 to 9999.
- A check has both the holmium and the dichromate readings, and passes only if both halves do. One half can't be repeated alone.
- Each instrument has its own interval. A check's window closes when the last check gets too old, and not at a fixed time of day.
- After a pass, the next check lapses one interval after `measured_at`, even if that brings the deadline forward. It's due 24 hours after `measured_at`, or as it lapses if that's sooner. After a failure is recorded, and for a new instrument, it's due at once, and lapses one interval later.
- A check may be recorded before it's due, and any number of times a day. Each ends the pending one.
- After a lapse, the next check is due at once, and lapses 24 hours later. So each missed day has its own lapse and its own mail, even a day when the service was down.
- A lapse is saved, and its mail queued, within about a second of its deadline.
- A refused request saves nothing of what it asked for, so a retry under its `idempotency-key` is judged afresh.
- A lapse isn't a check for the purpose of flags. A result after one goes by the last check that was recorded.
- A reading right at its tolerance passes, and a result right at the end of the interval isn't flagged. A check at the very same microsecond as a result isn't before it.
- A result whose `taken_at` is ahead of the database's clock is refused, since a check could still come before it.
- New standards or a new interval, shorter or longer, apply from the next check. They don't move the pending check's deadline.
- An instrument that's out of service gets no lapses, and so no mail as its last pass runs out. Its results are still taken, and flagged by the usual rule. Its time out of service has no row in the history.
- If the database's clock goes back, an instrument's times still go forward, and until it has caught up, a result that's sent as `"now"` is dated when it's saved, and it's the instrument's time that `in_the_future` goes by. While the clock is a minute or more behind its last write, it takes no checks, results, decisions or changes, which get 503.
- `"now"` isn't refused while the database's clock is being set, so such a result may then be dated after a check that it was sent before. The owner has accepted that limit.
- A copy that's full answers 503 at once, since a result that it queued would be dated late. It runs up to 10,000 requests at a time, or fewer if it's short of memory, CPU time or file descriptors.
- A signed-in request that writes to a locked instrument waits in its line even if it's a retry, or will be refused.
- A token's writes get 401 from when its replacement begins, though that first waits for the writes that the token has already let in.
- Nobody can void a record, even one that was saved while the database's clock was far ahead by mistake.
- A check gets 500, and isn't saved, if the database's clock moves on by over a minute while it's being saved, as when that clock jumps. It can be sent again.
- A lapse shows the standards and the interval that the instrument had at its deadline.
- A check at the very same microsecond as a result is its next check. A lapse never is, and a next check counts however long after the result it comes.
- A failed check's mail counts the results that it put in doubt and that were posted before it, whenever the mail is sent and whatever has been decided since. So one that's still unsent at an upgrade also counts those that the upgrade finds.
- With `revise`, a decision may cover both results that have one and results that are `open`. Nothing makes a result `open` or `clear` again.
- A repeat has to be `clear` when it's named, and may be named by several decisions. A failure on its instrument that's being saved at that very moment counts as coming later.
- A reason is saved as it's sent. It can't have a NUL, and zero-width characters count as white space.
- An empty `?status=` filters nothing. "Newest first" goes by when results were posted, and not by `taken_at`.
- A mail goes to whoever is the bench lead when it's sent. It's tried until the relay takes it, and may arrive twice after a crash. If the relay rejects the address or the message, that's logged, and it's tried again every hour.
- Two accounts may share a name. An account has one role, and no role includes another's work. ADMIN_TOKEN always signs in as account 1, even if that's given another token.
- Instruments' names are unique. A name has up to 100 characters, and a sample's up to 200. An instrument has 1 to 100 peaks and 1 to 100 absorbances, and an interval of up to ten years. A wavelength is from 1 pm to 1 mm, and an absorbance from -100 to 100.
