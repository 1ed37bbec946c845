# Photometer Qualification Scheduler

An HTTP service on Postgres that schedules a daily holmium and dichromate check for each spectrophotometer. It mails the bench lead when a check fails or lapses, flags the sample results that were taken while the instrument wasn't qualified, has reviewers decide on those and on any that a later failure puts in doubt, and gives auditors the history as CSV. Every time is by the database's clock, and any number of copies can share the database.

## Running it
Postgres 14 or later has to be installed. This serves http://127.0.0.1:8080 on a development database, and prints mail to the log:

    export ADMIN_TOKEN=$(openssl rand -hex 16)
    SMTP=log MAIL_FROM=qc@lab.example stet run

For production, `stet release` builds it in out/.

| Setting | |
|-|-|
| `DATABASE_URL` | The Postgres database. Each copy opens up to 16 connections for requests and mail, and up to 6 more for lapses |
| `ADMIN_TOKEN` | The first admin's token, of at least 16 bytes |
| `SMTP`, `SMTP_LOGIN` | The mail relay as HOST:PORT, which has to offer TLS, and its login as user:password@HOST if it needs one |
| `MAIL_FROM` | The address that mail comes from |
| `HOST`, `PORT`, `HOSTS` | Where it listens, and the names that it answers to |

**Keep the database's clock right, and stop the service before anyone sets it.** If it's far ahead, even for a second while the service runs, the damage is permanent, since nobody can void a record:
- Each day that the clock skipped is saved as a lapse of every instrument in service, and mailed to its bench lead.
- Checks and results that are sent meanwhile keep the wrong times, and any flags that those gave them.
- Once the clock is corrected, each instrument that had a lapse or any other write meanwhile refuses checks, results, decisions and changes with 503 `clock_went_back`, until the clock is within a minute of that write's time. It gets no lapses or mail about them until then either. No route can end that, so to go on working, register the instrument again under another name.

If another program keeps an instrument's row locked, that instrument's writes wait. After 25 to 30 seconds they get 503, and save nothing. They keep two of a copy's connections between them, so other instruments' writes go on unless seven or more are stuck at once.

The first start on a database from before there were reviews finds the old results that need one, which took about 5 seconds for 1.2 million. Stop every older copy before you add a reviewer, since it can't read that account. Also stop them before anyone sends a `measured_at`: an older copy doesn't know it, and gets 500 for a result that it would wrongly leave unflagged.

The first start on a database from before doubt went by `measured_at` opens the old results that a failure now reaches, and sends no mail about them. That took about 2 seconds for 1.5 million. Older copies' checks and results wait meanwhile, and if that's over 5 seconds the new copy gives up, so stop them and start it again.

## A day at the bench
In another shell that has the same ADMIN_TOKEN:

    as() { curl -s -H "Authorization: Bearer $1" "127.0.0.1:8080$2" "${@:3}"; echo; }
    account() { as $ADMIN_TOKEN /accounts --json "{\"name\": \"$1\", \"role\": \"$2\"}" | cut -d'"' -f6; }
    TESS=$(account Tess technician) ANA=$(account Ana analyst) REV=$(account Rev reviewer) AUD=$(account Aud auditor)

    # Each check of this instrument is good for 26 hours.
    as $ADMIN_TOKEN /instruments --json '{
      "name": "UV-1", "lead_email": "lead@lab.example", "allowed_seconds": 93600,
      "standards": {
        "holmium": [{"reference_pm": 241130, "tolerance_pm": 1000}, {"reference_pm": 536640, "tolerance_pm": 3000}],
        "dichromate": [{"wavelength_pm": 235000, "certified": 0.748, "tolerance": 0.01}]}}'

    # A check passes, so the result after it has "flag": null.
    as $TESS /instruments/1/checks --json '{"holmium_pm": [241200, 536500], "dichromate": [0.751]}'
    as $ANA /instruments/1/results --json '{"sample": "S-1", "wavelength_pm": 260000, "absorbance": 0.4312, "taken_at": "now"}'

    # One fails, so the lead is mailed, and the next result has "flag": "check_failed".
    as $TESS /instruments/1/checks --json '{"holmium_pm": [243000, 536500], "dichromate": [0.751]}'
    as $ANA /instruments/1/results --json '{"sample": "S-2", "wavelength_pm": 260000, "absorbance": 0.4407, "taken_at": "now"}'

    # That failure also put S-1 in doubt, so both results are open until a reviewer decides.
    as $REV '/results?status=open'
    as $REV /instruments/1/decisions --json '{"result_ids": [1, 2], "outcome": "accepted", "reason": "The shift is too small to affect this assay."}'

    as $AUD /instruments/1/flags.csv
    as $AUD /instruments/1/decisions.csv

Wavelengths are whole picometres, and absorbances have up to six places. A check's readings go in the order of the instrument's standards. A result's `flag` is null, `check_failed`, `check_expired` or `never_checked`.

A result has to have a `taken_at`. That's a time in RFC 3339, or exactly `"now"` for a result that's sent as it's measured, which is dated by when it reached the server. **The service trusts the analyst's `taken_at`, so `"now"` is wrong for a sample that was measured earlier.** Such a result would be judged by any check that has been recorded since, and its flag can never be corrected.

The server only knows when a result arrived, by the database's clock, to within a round trip to the database. If a check was recorded in that span, the result is flagged if it would be on either side of that check. Its `taken_at` is the latest moment in the span that gives it a flag, or else the span's end. If it's unflagged either way, a failure puts it in doubt by reaching any moment of the span.

**A client that pipelines its requests has to send a time, and not `"now"`.** The server can't see how long a request has waited on its connection. So one that's sent before the answer to the one ahead of it only counts as arriving once that has been answered, and a pass that's recorded meanwhile can leave it unflagged. The same goes for a request that a flooded server is slow to read, as 4 of 12,000 were that it was sent at once.

`"now"` also has a limit while the database's clock is being set. If that clock is stepped while the result waits behind a check, or has gone back by under a minute and not yet caught up, the result can be dated after that check. It's then judged by that check, so a pass can leave it unflagged.

| Route | Who | |
|-|-|-|
| `POST /accounts`, `GET /accounts` | admin | Adds an account and shows its token once, or lists them |
| `POST /accounts/:id/token` | admin | Replaces the account's token |
| `POST /instruments`, `PATCH /instruments/:id` | admin | Registers an instrument, or changes any of its fields |
| `DELETE /instruments/:id/pending-check` | admin | Takes it out of service, until a check is next recorded |
| `POST /instruments/:id/checks` | technician | Ends the pending check with these readings, and schedules the next. It may have a `measured_at` |
| `POST /instruments/:id/results` | analyst | Posts a sample result |
| `POST /instruments/:id/decisions` | reviewer | Decides on results that are flagged or in doubt |
| `GET /instruments`, `GET /instruments/:id` | any account | Shows instruments, each with its pending check |
| `GET /instruments/:id/checks`, `GET /instruments/:id/results` | any account | Lists them, newest first |
| `GET /results` | any account | Lists every instrument's results, newest first |
| `GET /instruments/:id/flags.csv` | auditor | Every result, with its flag, the check that decided it, its `status` and its `doubted_by`, all as they stood when the download began |
| `GET /instruments/:id/decisions.csv` | auditor | Each result of each decision, even one that's been revised, oldest first |
| `GET /instruments/:id/checks.csv` | auditor | Every lapse, and every reading beside its standard, with `measured_at` last |
| `GET /healthz` | anyone | 200 if the database answers within 5 seconds, and otherwise 503 |

Names may be shared, so each row of flags.csv has an `analyst_id`, each row of decisions.csv a `reviewer_id`, and each row of checks.csv a `technician_id`, which is empty for a lapse. Those are the ids that `GET /accounts` shows.

A list has up to 100 `items`, and a `next` to pass as `?after=` for more. To retry a check, a result or a decision without saving it twice, send an `idempotency-key` header.

## Checks that are typed in later
A check may say when it was measured, in RFC 3339:

    as $TESS /instruments/1/checks --json '{"holmium_pm": [243000, 536500], "dichromate": [0.751], "measured_at": "2027-01-04T07:00:00+05:30"}'

If `measured_at` is left out or null, it's the time at which the check is recorded, which is its `ended_at`. The same goes for the checks from before there was such a field. A lapse has none.

- A pass runs out one interval after `measured_at`, and the next check lapses then. That's due 24 hours after `measured_at`, or when the pass runs out if that's sooner, so it may be due already. The pass still only counts for results that are taken after it's recorded.
- A failure is taken however long ago it was measured. Its flags, deadline and mail go by when it's recorded, and its doubts also by when it was measured.
- Either is judged by the standards and the interval that the instrument has when it's recorded.

A badly formed time gets 400 with the `field`. These come after the other refusals, in this order:

| Refusal | For |
|-|-|
| 400 `in_the_future` | A time that's later than the database's clock |
| 400 `too_old` | A pass that has already run out |
| 409 `out_of_order` | A pass, if any of the instrument's checks on record was measured at the same time or later |

## Reviewing results
An unflagged result is *in doubt* once a failed check of its instrument reaches it, whether it's posted before that check or after. A failure reaches a result in either of two ways, and lapses count for neither:
- It's the first check that was recorded at or after the result's `taken_at`.
- The result was taken after the last pass that was measured before the failure, up to and including the moment when the first pass after it was measured. Only passes that were recorded before the failure count, and not one that was measured at the very same time. With no earlier pass that span has no start, and with no later one it ends when the failure is recorded.

The failure's mail says how many of the results then on record it was the first to reach. Each result has:
- `doubted_by`: the id of the first recorded failure that reaches it, or null.
- `decision`: its latest decision, or null.
- `status`: `clear` if it's neither flagged nor in doubt. Otherwise it's its latest decision's outcome, or `open` if there's none. Both lists of results take `?status=`.

| A decision's field | |
|-|-|
| `result_ids` | 1 to 1,000 different results of that instrument, which are decided all together or not at all |
| `outcome` | `accepted`, `withdrawn`, or for a single result `repeated` |
| `reason` | Up to 1,000 characters, and not blank |
| `repeat_id` | For `repeated` alone, which needs it. It's a `clear` result from any instrument, with exactly the same sample and wavelength, and a later `taken_at`. If that falls into doubt later, it needs its own review, and the original stays `repeated` |
| `revise` | If true, the results may already have a decision, which stays on record |

The answer is 201, with the decision's `id`, `outcome`, `reason`, `repeat_id`, `reviewer_id` and `decided_at`. The refusals, in order, are 400 with the `field`, 404 for an unknown instrument or a result that isn't its own, and 409 for `not_in_review` (a result is `clear`), `already_decided` and `bad_repeat`.

Some things take longer as results in doubt pile up. A failed check that put 300,000 in doubt took 4 seconds to record. Each further failure before the next pass took half a second, as did a page of `?status=clear` that had to pass over them.

## What's proved, and what's tested
Proved of the functions that make each decision, for all inputs:
- Readings pass exactly when every peak and every absorbance is within its tolerance. They get no verdict unless there's one for each standard.
- For the mail and checks.csv, each reading is put beside its own standard, and marked as within tolerance exactly when it is. They're all within it exactly when the readings pass.
- A result is flagged exactly when the latest check before it failed, was measured more than its interval before the result was taken, or doesn't exist.
- Given the span in which a result arrived, it gets a time in that span, and is flagged at that time exactly when it would be at some moment of the span.
- The next deadline is one interval after a pass was measured, or after a failure was recorded. After a pass, that's exactly when results begin to be flagged, and the next check is due within a day of when the pass was measured.
- A check is refused for its `measured_at` exactly when that's in the future, or the check is a pass that has run out or is out of order. It gets the first of those reasons.
- The time that's chosen for recording a check or posting a result is later than the instrument's last one, and at most a minute ahead of the clock.
- A decision is refused exactly when one of its results is missing, one is `clear`, one isn't `open` and there's no `revise`, or the repeat doesn't fit. It gets the first of those reasons.

The work around those functions isn't proved: reading the request, finding the checks and results that they judge, saving their answers, and writing the reply, the mail or the download. That's tested, and the database checks some of it, as listed below.

So it isn't proved that a late check never clears an earlier result's flag. That also depends on the times that are saved, and on how `"now"` is dated. Working out the span in which a result arrived is only tested.

Proved of every route and job, including those that are added later:
- A check is only saved with the verdict that its readings earn by the instrument's standards.
- No check is saved that was measured after it's recorded, and no pass that has already run out. A pass is only saved once a search has found no check that was measured at the same time or later.
- A check only lapses once its deadline has come. Before a check or a result is saved, or a pending check is replaced, one lapse is saved for each deadline that has come by then. (The proofs about deadlines hold until the year 10000.) That a lapse is saved on time, whatever requests are being sent or refused, is only tested.
- One mail is queued with each check that's saved as failed or lapsed, and with no other. A mail only counts as sent once the relay has taken it. That it's ever sent or retried, who gets it, and what it says, are only tested.
- Only the route for decisions saves one, or sets a status. It first locks the instrument and finds nothing to refuse. A `repeated` decision has one result and a `repeat_id`, and no other decision has a `repeat_id`.
- Every route but /healthz needs a token. Saving readings needs a technician, saving a result needs an analyst, and saving a decision needs a reviewer. No other role can act as one of those, or as an auditor.

The rest of who may do what is only tested: that a token signs in as the right account and role, that a replaced token saves nothing more, that the admin's routes are kept to admins, and that the downloads are kept to auditors.

The proofs see which functions are called, and with what, but not what a SQL statement does. So "saved" above means passed to the code that saves it. They wouldn't notice an admin's route that moved a deadline by a statement of its own, and the database only does if that deadline has passed. They trust Stet's libraries, and that nobody adds a new way to reach the tables in src/access.stet, or to lock an instrument in src/turns.stet.

Checked by the database on every write, even another program's:
- A newly recorded check's outcome follows from the readings and standards that are saved with it. Those standards, and its interval, are the instrument's.
- A new result names the latest check of its instrument before it, and its flag agrees with that check, whose age counts from when it was measured.
- No check was measured after it was recorded, and a pass was measured later than every check that was recorded before it.
- No check, result or decision is changed or deleted, and no check is recorded with a time before a result or a failure that's already there.
- A decision names a reviewer, and covers only its instrument's results that are flagged or in doubt. A result that's in review only changes its status to a newer decision's outcome, and only with `revise` if it already had one.
- A recorded check isn't dated before its transaction began, nor over a minute before its commit. So a late check doesn't clear a result that has yet to be posted either, unless that was taken while the check was being saved. This goes by the database's clock, and nothing checks that clock, or that an analyst's `taken_at` or a technician's `measured_at` is true.
- No recorded check or result is dated over a minute ahead of the clock.
- An instrument has at most one pending check, since that's kept in its own row.
- Once its deadline has passed, that deadline, its standards and its interval only change along with a lapse for each missed day, which shows them as they were.

The database doesn't check that another program's numbers are in the server's ranges, that its pass hadn't already run out, or that a lapse which it adds was due. Nor did these rules look at the rows from before they were added. Anyone who has the service's own database login can turn them off.

The database's own triggers open a review for each result that's flagged or in doubt, whichever program saves the result or the check. That they pick the right results is only tested, as is the mail's count. The database doesn't check that another program's repeat fits, or a row that it adds to the `review` table itself.

flags.csv only shows one moment if any other program that writes an instrument's history first locks its row, as the server does.

Another program can still hold back a lapse, by keeping its instrument's row locked. If it does that to four overdue instruments at once, the lapse of any other that's busy with refused requests waits too.

The rest is only tested, including the locking and the downloads. The tests run the server on a simulated clock with crashes, outages and races, and race two real copies. They compare its checks, flags, statuses, decisions and mail with a plain model, as two instruments are used, changed, taken out of service and left through restarts. They look for any result that's left clear beside a failure, race `"now"` results against checks over a slow link to the database, and change results during a download. They time a lapse under streams of requests that are refused at each stage, writes beside a locked instrument, /healthz through outages, and the lists among 300,000 results. They also find the routes by themselves, try each as each role, and search for a request that gets a 500. Their mail goes to a simulated relay, with no login.
