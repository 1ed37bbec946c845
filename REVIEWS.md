# Reviews
A ticket has since dealt with both reviews' bugs and settled their questions. README.md and NOTES.md say what holds today.

## 2027-01-07, at 39452e7
One bug, in a narrow race. The first question below is likelier to hurt a laboratory.

### What was tried
The built server ran on Postgres, with a mail relay over TLS.
- Odd times, numbers, names and addresses, the edges of tolerances, and each route as each role, a stranger and a replaced token.
- Retries under one key, 300 lapses at once, ten years of lapses, 800 results behind a lock, a slow link to the database, and a download during which the database's connections were cut.
- Good mail behind 84 that the relay refused or deferred. It went at once.
- 6,600 racing checks and results on two copies, one of which was killed five times. Each was saved once, and every flag, status and mail was right.
- A failure that put 1.5 million results in doubt, which took 28 seconds.

The database's clock wasn't set. Moving an instrument's last time ahead stood in for that.

### Bug: a pass clears a `"now"` result that reached the server before it was recorded
**Input.** Run two copies, and have one reach the database through a proxy that delays each direction by 250 ms. Nobody sets the database's clock.
1. Record a failure.
2. Send the slow copy a result with `"taken_at": "now"`.
3. 100 ms later, send the other copy a pass.

**The right answer** is `check_failed` and `open`. The result had arrived before the pass was even sent. SPEC.md says that a late check never clears the flags on results taken before it was recorded, and rule 3 in NOTES.md includes `"now"`, except while the clock is being set.

**What it did.** In 6 tries of 6, the pass was recorded about 100 ms after the result was sent, and the result was dated about 250 or 750 ms after it was sent. It got `"flag": null` and `clear`, and named that pass. So no reviewer can decide on it, and its flag can't be corrected.

The error grows with the delay. With 40 ms each way, and the pass sent 10 ms after the result, it also happened in 6 tries of 6. One copy is enough: with 100 ms each way, a result that was sent 66 ms before the pass's `ended_at` was left unflagged. With no proxy, the largest such gap in 1,800 results was under 2 ms.

### For the owner to decide
Each of these was seen. All but the last are as README.md or NOTES.md describes.
1. **Should doubt go by when checks were measured?** (It's NOTES.md's open question.) In both of these cases the result stays `clear`, and withdrawing it gets 409 `not_in_review`:
   - A pass, a result, a second pass, and then a failure that was measured before the result. The instrument's last measurement before the result failed, yet the mail says "Results put in doubt: 0".
   - A pass, a result, a pass that was measured before the result, and then a failure. The first measurement after the result failed.
2. **Should a record that's wrong be correctable?** A sample that was measured during a failure, and sent as `"now"` after the next pass, is `clear` for good. An old pass that's typed after a failure, with no `measured_at`, qualifies the instrument. Nobody can void either.
3. **Should a shorter interval apply at once?** After it was cut from 26 hours to a second, a result that was over 2 seconds past the last pass was `clear`. So an interval that's mistyped as too long stays in force until the next check, and no lapse asks for that check until it ends.
4. **Should a result reopen when its repeat is withdrawn?** It stays `repeated`, so the sample has no good result, and `?status=open` shows nothing.
5. **Should auditors see time out of service?** An admin who takes an instrument out just before its deadline prevents the lapse and its mail, and checks.csv has no trace of that. Results are still flagged.
6. **Should there be a way back from a clock that was far ahead?** The instrument answers 503, even to being taken out of service, and gets no lapses meanwhile.
7. **Should anyone be told when another program's lock holds back a lapse?** That lapse was only saved once the lock was released. Another instrument's was saved meanwhile.
8. **Should an `idempotency-key` last longer than a day?** With its record aged by 25 hours, a retry saved the result twice. That's the server library's limit, and README.md doesn't give it.

## 2027-01-07, a second review, at 32d0f45
One more way to break the rule about `"now"`, which few clients would meet. No code has changed, so the bug and the questions above are still open.

### What was tried
The built server ran on Postgres. This review looked where the first didn't.
- 6,000 random steps on five instruments, over 443 days of a moved clock, beside a model written for this review. Every refusal, flag, status, lapse and filtered list agreed, as did the number of mails.
- The clock a month ahead and then corrected, and 30 seconds back. It did what README.md says. The clock was moved by replacing `now()` and `clock_timestamp()` on the search path.
- Upgrades through three earlier builds, with the older copies still serving and keys retried across each. Then a dump and a restore, and `truncate`, which was refused.
- Five years of 40 instruments, with 2.8 million results. No page of a list took half a second, and a download of 730,000 rows took 4.
- A download that was read for 70 seconds, and ones that were cut by a replaced token or a shutdown. The client got an error for each cut, even over HTTP/1.0 at the shutdown.
- A relay that needs a login, a login that's refused and then accepted, and eight kinds of refusal ahead of good mail.
- A database that was down or silent for 40 seconds across a deadline. The lapse and its mail followed within 9 seconds of its return.
- Misspelled and doubled fields, partial changes to standards, one key at two instruments and two accounts, a token replaced while a body was arriving, and two admins replacing each other's tokens.

### Bug: a pass clears `"now"` results that reached the server earlier on a pipelined connection
**Input.** One copy, with the database on the same machine. There's no proxy, and nobody sets the clock.
1. Record a failure.
2. On one HTTP/1.1 connection, send 100 results with `"taken_at": "now"` in a single write, without waiting for the answers.
3. 50 ms later, send a pass on another connection.

**The right answer** is `check_failed` and `open` for all 100, since each had reached the server before the pass was sent. README.md says that `"now"` is dated by when it reached the server, and rule 3 in NOTES.md says that a late check never clears such a flag.

**What it did.** In 6 tries of 6, from 61 to 91 of them got `"flag": null` and `clear`, and named that pass. The last was dated 130 to 250 ms after it was sent.

Two results are enough if the instrument is busy. With its row locked for 3 seconds, and the pass sent a second after the results, the second result was dated 2.7 seconds late in 3 tries of 3. In one of those it was `clear`, and withdrawing it got 409 `not_in_review`.

Unlike the first review's bug, this needs no slow database. But most HTTP clients don't pipeline, and 5,000 results behind a lock, each on its own connection, all kept their flags.

### For the owner to decide
Each of these was seen, and neither README.md nor NOTES.md mentions it.
1. **Should one stuck instrument stop the others' writes?** Another program kept one instrument's row locked, and 14 results waited for it. A failed check of a different instrument then took 29 seconds to record, until those results gave up with 503. Another instrument's lapse, and its mail, weren't held back.
2. **Should flags.csv show a single moment?** One decision withdrew two results during a long download. The file had one as `withdrawn`, and the other as still `accepted`, though they're "decided all together or not at all". A comment in src/history.stet allows that, but nothing tells the auditor.
3. **Should auditors be told that a download marks some samples' names?** `2027-001` is written as `'2027-001`, and `007` as `'007`, so that a spreadsheet won't convert them. A program that matches flags.csv against the laboratory's own list of samples would miss those rows.
4. **Should /healthz fail when the database is down?** It answered 200 while a result got 503, so a monitor that watches it won't notice that no lapse is being saved or mailed.
