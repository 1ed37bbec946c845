# Photometer Qualification Scheduler

A laboratory that reports absorbances has to show that each spectrophotometer was qualified when it took its readings. This HTTP service keeps that record in Postgres. It schedules a daily check of each instrument, judges the check's readings, and marks the sample results that can't be relied on.

A **check** measures two standards, and passes if every reading is within its tolerance:
- A **holmium** oxide filter tests the wavelengths. Its peaks have to fall near their known positions.
- A potassium **dichromate** standard tests the absorbances. They have to fall near their certified values.

A pass is good for an interval that's set for each instrument, such as 26 hours. If that runs out before the next check, the check has **lapsed**. The instrument's bench lead is mailed about every check that fails or lapses.

A sample result needs a reviewer's decision in either of two cases:
- It's **flagged** if its instrument wasn't qualified when it was taken, because the last check had failed or run out, or there was none. A later pass never clears a flag.
- It's **in doubt** if the instrument seemed qualified, but a failed check then showed that it may already have drifted.

Each account has one of five roles:

| Role | What they do |
|-|-|
| `admin` | Adds accounts, and registers instruments with their standards |
| `technician` | Records checks |
| `analyst` | Posts sample results |
| `reviewer` | Decides on results that are flagged or in doubt |
| `auditor` | Downloads each instrument's history as CSV |

## A day at the bench
You need Stet, Postgres 14 or later, and curl 7.82 or later. This command serves http://127.0.0.1:8080 on a development database, and prints mail to its log:

    ADMIN_TOKEN=only-for-trying-it-out SMTP=log MAIL_FROM=qc@lab.example stet run

Once it's listening, paste this into bash in another terminal. Its ids assume that the database is new.

    ADMIN=only-for-trying-it-out
    as() { curl -s -H "Authorization: Bearer $1" "127.0.0.1:8080$2" "${@:3}"; echo; }

    # The admin adds an account for each other role, and each gets a token.
    account() { as $ADMIN /accounts --json "{\"name\": \"$1\", \"role\": \"$2\"}" | cut -d'"' -f6; }
    TESS=$(account Tess technician) ANA=$(account Ana analyst) REV=$(account Rev reviewer) AUD=$(account Aud auditor)

    # The admin registers an instrument whose passes are good for 26 hours.
    as $ADMIN /instruments --json '{
      "name": "UV-1", "lead_email": "lead@lab.example", "allowed_seconds": 93600,
      "standards": {
        "holmium": [{"reference_pm": 241130, "tolerance_pm": 1000}, {"reference_pm": 536640, "tolerance_pm": 3000}],
        "dichromate": [{"wavelength_pm": 235000, "certified": 0.748, "tolerance": 0.01}]}}'

    # A check passes, so the result after it has "flag": null.
    as $TESS /instruments/1/checks --json '{"holmium_pm": [241200, 536500], "dichromate": [0.751]}'
    as $ANA /instruments/1/results --json '{"sample": "S-1", "wavelength_pm": 260000, "absorbance": 0.4312, "taken_at": "now"}'

    # A check fails, so the lead is mailed, and the next result has "flag": "check_failed".
    as $TESS /instruments/1/checks --json '{"holmium_pm": [243000, 536500], "dichromate": [0.751]}'
    as $ANA /instruments/1/results --json '{"sample": "S-2", "wavelength_pm": 260000, "absorbance": 0.4407, "taken_at": "now"}'

    # That failure also put S-1 in doubt, so both results are open until a reviewer decides.
    as $REV '/results?status=open'
    as $REV /instruments/1/decisions --json '{"result_ids": [1, 2], "outcome": "accepted", "reason": "The shift is too small to affect this assay."}'

    # The auditor downloads the history.
    as $AUD /instruments/1/flags.csv
    as $AUD /instruments/1/decisions.csv

Wavelengths are whole picometres, and absorbances have up to six decimal places. A check's readings go in the order of the instrument's standards.

## The routes
| Route | Who | What it does |
|-|-|-|
| `POST /accounts`, `GET /accounts` | admin | Adds an account and shows its token once, or lists the accounts |
| `POST /accounts/:id/token` | admin | Replaces the account's token |
| `POST /instruments`, `PATCH /instruments/:id` | admin | Registers an instrument, or changes any of its fields |
| `DELETE /instruments/:id/pending-check` | admin | Takes it out of service, until a check is next recorded |
| `POST /instruments/:id/checks` | technician | Records a check, and schedules the next |
| `POST /instruments/:id/results` | analyst | Posts a sample result |
| `POST /instruments/:id/decisions` | reviewer | Decides on results that are flagged or in doubt |
| `GET /instruments`, `GET /instruments/:id` | any account | Shows instruments, each with its pending check |
| `GET /instruments/:id/checks`, `GET /instruments/:id/results` | any account | Lists them, newest first |
| `GET /results` | any account | Lists every instrument's results, newest first |
| `GET /instruments/:id/flags.csv` | auditor | Downloads each result with its flag and status, as they stood when the download began |
| `GET /instruments/:id/decisions.csv` | auditor | Downloads each result of each decision, even a revised one, oldest first |
| `GET /instruments/:id/checks.csv` | auditor | Downloads each lapse, and each reading beside its standard |
| `GET /healthz` | anyone | Answers 200 if the database answers within 5 seconds, and otherwise 503 |

A list has up to 100 `items`, and a `next` to pass as `?after=` for more.

To retry a check, a result or a decision without saving it twice, send an `idempotency-key` header. **A key lasts a day,** so a later retry is saved again. Each account has its own keys, and another request under a used one gets 409 `key_reused`.

**The downloads put `'` before a sample that a spreadsheet would convert.** So `2027-001` is written as `'2027-001`, and `007` as `'007`, while `S-1` and `12345` are unchanged. The lists show each sample as it was sent. Since accounts may share a name, each row also has the id that `GET /accounts` shows for its analyst, technician or reviewer.

### Posting results
A result's `flag` is null, `check_failed`, `check_expired` or `never_checked`, and its `check_id` is the check that decided that.

Every result needs a `taken_at`. That's a time in RFC 3339, or `"now"` for a result that's sent as it's measured, which is dated by when it reached the server. The service trusts it, and a flag can never be corrected. **So send a time, and not `"now"`, in these two cases:**
- The sample was measured earlier. It would otherwise be judged by any check that has been recorded since.
- The client pipelines its requests. Each only counts as arriving once the one ahead of it has been answered, so a pass that's recorded meanwhile can leave it unflagged.

### Checks that are typed in later
A check may say when it was measured. Otherwise its `measured_at` is the time at which it's recorded, which is its `ended_at`.

    as $TESS /instruments/1/checks --json '{"holmium_pm": [243000, 536500], "dichromate": [0.751], "measured_at": "2027-01-04T07:00:00+05:30"}'

- A pass only counts for results that are taken after it's recorded, but it runs out one interval after `measured_at`. The next check is due 24 hours after `measured_at`, or when the pass runs out if that's sooner.
- A failure is taken however long ago it was measured. Its flags, deadline and mail go by when it's recorded, and its doubts also by when it was measured.
- Either is judged by the standards and the interval that the instrument has when it's recorded.

A badly formed time gets 400 with the `field`. These refusals come after any others, in this order:

| Refusal | What it's for |
|-|-|
| 400 `in_the_future` | A time that's later than the database's clock |
| 400 `too_old` | A pass that has already run out |
| 409 `out_of_order` | A pass, if one of the instrument's checks on record was measured at the same time or later |

### Reviewing results
An unflagged result is in doubt once a failed check of its instrument *reaches* it, whether it's posted before that check or after. Usually a failure reaches the results since the last pass. To be exact, it reaches a result in either of two ways, and lapses count for neither:
- It's the first check that was recorded at or after the result's `taken_at`.
- The result was taken after the last pass that was measured before the failure, and no later than the first pass that was measured after it. Only passes that were recorded before the failure count, and not one that was measured at the very same time. With no earlier pass that span has no start, and with no later one it ends when the failure is recorded.

A result's `doubted_by` is the first recorded failure that reaches it. That failure's mail counts the results then on record that it was the first to reach.

A result's `status` is `clear` if it's neither flagged nor in doubt. Otherwise it's `open` until it has a `decision`, and then it's the latest one's outcome. Both lists of results take `?status=`.

| A decision's field | What it has |
|-|-|
| `result_ids` | 1 to 1,000 different results of that instrument, which are decided all together or not at all |
| `outcome` | `accepted`, `withdrawn`, or for a single result `repeated` |
| `reason` | Up to 1,000 characters, and not blank |
| `repeat_id` | For `repeated` alone, the result that replaces it. That has to be `clear`, with exactly the same sample and wavelength and a later `taken_at`, and may be from any instrument |
| `revise` | True if the results may already have a decision, which stays on record |

The answer is 201, with the decision. The refusals, in order, are 400 with the `field`, 404 for an unknown instrument or a result that isn't its own, and 409 for `not_in_review` (a result is `clear`), `already_decided` and `bad_repeat`.

NOTES.md has the finer rules, and the limits on each field.

## What's proved, and what's only tested
### Proved
These hold for all inputs of the functions that make each decision:
- Readings pass exactly when every peak and every absorbance is within its tolerance. They get no verdict unless there's one for each standard.
- For the mail and checks.csv, each reading is put beside its own standard, and marked as within tolerance exactly when it is. They're all within it exactly when the readings pass.
- A result is flagged exactly when the latest check before it failed, was measured more than its interval before the result was taken, or doesn't exist.
- Given the span of time in which a `"now"` result arrived, it's dated within that span, and is flagged then exactly when it would be at some moment of the span.
- The next deadline is one interval after a pass was measured, or after a failure was recorded. After a pass, that's exactly when results begin to be flagged, and the next check is due within a day of when the pass was measured.
- A check is refused for its `measured_at` exactly when that's in the future, or the check is a pass that has run out or is out of order. It gets the first of those reasons.
- The time that's chosen for recording a check or posting a result is later than the instrument's last one, and at most a minute ahead of the clock.
- A decision is refused exactly when one of its results is missing, one is `clear`, one isn't `open` and there's no `revise`, or the repeat doesn't fit. It gets the first of those reasons.

These hold for every route and job, including any that's added later:
- A check is only saved with the verdict that its readings earn by the instrument's standards.
- No check is saved that was measured after it's recorded, and no pass that has already run out. A pass is only saved once a search has found no check that was measured at the same time or later.
- A check only lapses once its deadline has come. Before a check or a result is saved, or a pending check is replaced, one lapse is saved for each deadline that has come by then. (The proofs about deadlines hold until the year 10000.)
- One mail is queued with each check that's saved as failed or lapsed, and with no other. A mail only counts as sent once the relay has taken it.
- Only the route for decisions saves one, or sets a status. It first locks the instrument and finds nothing to refuse. A `repeated` decision has one result and a `repeat_id`, and no other decision has a `repeat_id`.
- Every route but /healthz needs a token. Saving readings needs a technician, saving a result needs an analyst, and saving a decision needs a reviewer. No other role can act as one of those, or as an auditor.

The proofs can't see what a SQL statement does, so "saved" means passed to the code that saves it. They wouldn't notice an admin's route that moved a deadline by a statement of its own. They trust Stet's libraries, and that nobody adds a new way to reach the tables in src/access.stet, or to lock an instrument in src/turns.stet.

### Checked by the database
The database has rules of its own, which check every write, even another program's. src/schema/ has them in full. In short:
- A recorded check's outcome follows from its readings and the instrument's standards, and a result's flag follows from the latest check before it.
- A check can't be backdated or come from over a minute in the future, and a pass can't take the place of a check that was measured after it.
- No check, result or decision is changed or deleted, and a result that's in review only changes its status by a reviewer's decision.
- An instrument has at most one pending check, and a deadline that has passed only moves along with a lapse for each missed day.

The database doesn't check that another program's numbers are in the server's ranges, that its pass hadn't run out, that its lapse was due, that its repeat fits, or a row that it adds to the `review` table. These rules didn't look at the rows from before they were added, and anyone who has the service's database login can turn them off.

### Only tested
Everything else is only tested, including:
- That a late check never clears an earlier result's flag. This also depends on the times that are saved, and on working out when a `"now"` result arrived.
- Which results are in doubt, and the mail's count of them.
- That a lapse is saved on time, whatever requests are being sent or refused.
- That a mail is ever sent or retried, who gets it, and what it says. The tests' relay is simulated, and needs no login.
- That a token signs in as the right account, that a replaced one saves nothing more, and that the admin's routes and the auditor's downloads are kept to those roles.
- Reading each request, the locking, finding and saving rows, and writing each reply and download.

`stet test` runs the server on a simulated clock with crashes, outages and races, compares it with a plain model, and tries each route as each role. `stet test --scripts` also races two real copies, and tries the largest inputs. Nothing checks that the database's clock, an analyst's `taken_at` or a technician's `measured_at` is true.

## Running it in production
`stet release` builds the service in out/. Any number of copies can share the database.

| Setting | What it is |
|-|-|
| `DATABASE_URL` | The Postgres database. Each copy opens up to 16 connections for requests and mail, and up to 6 more for lapses |
| `ADMIN_TOKEN` | The first admin's token, of at least 16 bytes. `openssl rand -hex 16` makes a good one |
| `SMTP`, `SMTP_LOGIN` | The mail relay as HOST:PORT, which has to offer TLS, and its login as user:password@HOST if it needs one |
| `MAIL_FROM` | The address that mail comes from |
| `HOST`, `PORT`, `HOSTS` | Where it listens, and the names that it answers to |

### The database's clock
Every time goes by the database's clock. **Keep it right, and stop the service before anyone sets it.** If it's far ahead, even for a second while the service runs, the damage is permanent, since nobody can void a record:
- Each day that the clock skipped is saved as a lapse of every instrument in service, and mailed to its bench lead.
- Checks and results that are sent meanwhile keep the wrong times, and any flags that those gave them.
- Once the clock is corrected, each instrument that had a lapse or any other write meanwhile refuses writes with 503 `clock_went_back`, and gets no lapses, until the clock is within a minute of that write's time. No route can end that, so to go on working, register the instrument again under another name.

A smaller change can misdate a `"now"` result. If the clock is stepped while the result waits behind a check, or has gone back by under a minute and not yet caught up, the result can be dated after that check. A pass can then leave it unflagged.

### Other programs on the database
- If one keeps an instrument's row locked, that instrument's lapse and its writes wait. After 25 to 30 seconds the writes get 503, and save nothing. Other instruments' writes go on, unless seven or more are stuck at once.
- If it locks four overdue instruments at once, the lapse of any other that's busy with refused requests waits too.
- flags.csv only shows one moment if any program that writes an instrument's history first locks its row, as the server does.

### Heavy loads
- A flooded server can be slow to read a request, and then dates a `"now"` result late, so that a pass can leave it unflagged. That happened to 4 of 12,000 results that were sent at once.
- A failed check that put 300,000 results in doubt took 4 seconds to record. Each further failure before the next pass took half a second, as did a page of `?status=clear` that had to pass over them.

### Upgrading
A new build upgrades the database as it starts. Three upgrades need care:
- **From before there were reviews.** The first start finds the old results that need one, which took about 5 seconds for 1.2 million. Stop every older copy before you add a reviewer, since it can't read that account.
- **From before checks had a `measured_at`.** Stop every older copy before anyone sends one. Such a copy gets 500 for a result that it would wrongly leave unflagged.
- **From before doubt went by `measured_at`.** The first start opens the old results that a failure now reaches, and sends no mail about them. That took about 2 seconds for 1.5 million. Older copies' checks and results wait meanwhile, and after 5 seconds of that the new copy gives up, so stop them and start it again.
