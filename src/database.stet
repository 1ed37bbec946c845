// The tables, and the rules that the database enforces on them.
import server/db { Tx }
import server/db_rules
import server/idempotency_sql
import server/jobs_sql
import server/row

// What the database's clock says. It's never before the transaction began, even if the clock has
// gone back since, because check_is_dated_by_clock would refuse a check with such a time.
pub fn time(edit tx: Tx) -> Moment {
  row.required(tx.one<Moment>("select greatest(now(), clock_timestamp())"))
}

pub type Migrations {}

// At startup the server runs any of these that it hasn't run before. To change a table, add a step
// at the end, and never edit one that has run.
pub Migrations is db.Schema {
  steps = [
    // Another app has another id, so neither starts on the other's database.
    db.app_id("f34ac593d6a9a9d1"),
    idempotency_sql.create_table,
    db.step(
      "create_account",
      """
        create table account (
          id bigserial primary key,
          name text not null,
          role text not null,
          token_hash bytea unique);
        insert into account (name, role) values ('admin', 'admin')
        """,
    ),
    db.step(
      "create_instrument",
      """
        create table instrument (
          id bigserial primary key,
          name text not null unique,
          lead_email text not null,
          allowed_seconds bigint not null,
          standards jsonb not null,
          due_at timestamptz not null,
          closes_at timestamptz not null)
        """,
    ),
    db.step(
      "create_daily_check",
      """
        alter table instrument add last_turn_at timestamptz not null default now();
        create table daily_check (
          id bigserial primary key,
          instrument_id bigint not null references instrument,
          outcome text not null,
          due_at timestamptz not null,
          closes_at timestamptz not null,
          ended_at timestamptz not null,
          technician_id bigint not null references account,
          allowed_seconds bigint not null,
          standards jsonb not null,
          readings jsonb not null,
          wavelength_passed boolean not null,
          photometric_passed boolean not null,
          constraint passes_by_both_halves
            check ((outcome = 'passed') = (wavelength_passed and photometric_passed)));
        create index check_by_instrument on daily_check (instrument_id, id)
        """,
    ),
    db.step(
      "create_sample_result",
      """
        create table sample_result (
          id bigserial primary key,
          instrument_id bigint not null references instrument,
          sample text not null,
          wavelength_pm bigint not null,
          absorbance numeric not null,
          taken_at timestamptz not null,
          posted_at timestamptz not null,
          analyst_id bigint not null references account,
          flag text,
          check_id bigint references daily_check,
          constraint taken_before_posted check (taken_at <= posted_at));
        create index result_by_instrument on sample_result (instrument_id, id);
        create unique index recorded_check_by_time on daily_check (instrument_id, ended_at)
          where outcome in ('passed', 'failed')
        """,
    ),
    db_rules.on_update("check_is_final", "daily_check", "false"),
    db_rules.on_delete("check_is_kept", "daily_check", "false"),
    db_rules.on_update("result_is_final", "sample_result", "false"),
    db_rules.on_delete("result_is_kept", "sample_result", "false"),

    // These two keep every stored flag right. The first checks what flags.stet decided, and the
    // second that no later check could have changed it. flag_follows_measured_check has since
    // replaced the first.
    db_rules.on_insert(
      "flag_follows_latest_check",
      "sample_result",
      """
        coalesce(new.flag, 'none') = coalesce(
          (select case
              when outcome = 'failed' then 'check_failed'
              when new.taken_at > ended_at + allowed_seconds * interval '1 second'
                then 'check_expired'
              else 'none' end
            from daily_check
            where instrument_id = new.instrument_id and outcome in ('passed', 'failed')
              and ended_at < new.taken_at
            order by ended_at desc limit 1),
          'never_checked')
        """,
    ),
    db.step(
      "index_results_by_time",
      "create index result_by_time on sample_result (instrument_id, taken_at)",
    ),
    db_rules.on_insert(
      "check_is_not_backdated",
      "daily_check",
      """
        new.outcome not in ('passed', 'failed') or not exists (
          select 1 from sample_result
          where instrument_id = new.instrument_id and taken_at > new.ended_at)
        """,
    ),
    jobs_sql.create_calls_table,
    db.step(
      "allow_lapsed_checks",
      """
        alter table daily_check
          alter technician_id drop not null,
          alter readings drop not null,
          alter wavelength_passed drop not null,
          alter photometric_passed drop not null,
          add constraint measured_unless_lapsed check (
            num_nulls(technician_id, readings, wavelength_passed, photometric_passed)
              = case when outcome = 'lapsed' then 4 else 0 end);
        create index instrument_by_deadline on instrument (closes_at, id)
        """,
    ),
    db.step(
      "allow_no_pending_check",
      """
        alter table instrument
          alter due_at drop not null,
          alter closes_at drop not null,
          add constraint whole_window check ((due_at is null) = (closes_at is null))
        """,
    ),

    // Auditors are shown this check as the one that decided the flag. The rule says what "latest"
    // means, and doesn't repeat the query in dating.stet, so that one slip can't be in both.
    db_rules.on_insert(
      "result_names_latest_check",
      "sample_result",
      """
        (new.check_id is null or exists (
          select 1 from daily_check
          where instrument_id = new.instrument_id and id = new.check_id
            and outcome in ('passed', 'failed') and ended_at < new.taken_at))
        and not exists (
          select 1 from daily_check later
          where later.instrument_id = new.instrument_id and later.outcome in ('passed', 'failed')
            and later.ended_at < new.taken_at
            and later.ended_at > coalesce(
              (select named.ended_at from daily_check named
                where named.instrument_id = new.instrument_id and named.id = new.check_id),
              '-infinity'))
        """,
    ).ignorable(),

    // The flags would pass over a failure that was saved under any other word.
    db.step(
      "limit_outcomes",
      """
        alter table daily_check
          add constraint known_outcome check (outcome in ('passed', 'failed', 'lapsed'))
        """,
    ).ignorable(),

    // These two judge each half again, from the JSON as it's saved. A list that's empty, or whose
    // readings and standards don't pair up, makes the rule null, which breaks it.
    db_rules.on_insert(
      "wavelength_follows_readings",
      "daily_check",
      """
        new.outcome = 'lapsed' or new.wavelength_passed = (
          select bool_and(
            abs(pair.measured::numeric - (pair.peak -> 'reference_pm')::numeric)
              <= (pair.peak -> 'tolerance_pm')::numeric)
          from (
            select jsonb_array_elements(new.standards -> 'holmium') as peak,
              jsonb_array_elements(new.readings -> 'holmium_pm') as measured) pair
          having count(pair.peak) = count(pair.measured))
        """,
    ).ignorable(),
    db_rules.on_insert(
      "photometric_follows_readings",
      "daily_check",
      """
        new.outcome = 'lapsed' or new.photometric_passed = (
          select bool_and(
            abs(pair.measured::numeric - (pair.level -> 'certified')::numeric)
              <= (pair.level -> 'tolerance')::numeric)
          from (
            select jsonb_array_elements(new.standards -> 'dichromate') as level,
              jsonb_array_elements(new.readings -> 'dichromate') as measured) pair
          having count(pair.level) = count(pair.measured))
        """,
    ).ignorable(),

    // Otherwise a check could pass by wider tolerances than an admin set, or last for longer.
    // recorded_check_uses_profile has since replaced it.
    db_rules.on_insert(
      "check_uses_instruments_profile",
      "daily_check",
      """
        exists (
          select 1 from instrument
          where id = new.instrument_id
            and standards = new.standards and allowed_seconds = new.allowed_seconds)
        """,
    ).ignorable(),

    // A result may have been taken and not yet posted, so check_is_not_backdated can't see it, and
    // only the clock can protect it. `now()` is when the transaction began. The minutes allow for
    // a slow commit, and for a clock that has gone back (turns.stet). The `select` has the
    // clock read at the commit, and not at the insert. A constraint wouldn't do, since a restore
    // would test it again by its own clock.
    db_rules.on_insert(
      "check_is_dated_by_clock",
      "daily_check",
      """
        new.outcome = 'lapsed' or (
          select new.ended_at
            between greatest(now(), clock_timestamp() - interval '1 minute')
            and greatest(now(), clock_timestamp()) + interval '1 minute')
        """,
    ).ignorable(),

    // A result from the future would be flagged too soon, and would keep out the checks before it.
    db_rules.on_insert(
      "result_is_not_postdated",
      "sample_result",
      "new.posted_at <= greatest(now(), clock_timestamp()) + interval '1 minute'",
    ).ignorable(),

    // Once a deadline has passed, it can't be moved, and nor can the standards or the interval be
    // changed, without a lapse for each missed day that shows them as they were.
    db_rules.on_update(
      "lapses_are_saved_first",
      "instrument",
      """
        old.closes_at is null or old.closes_at > now()
        or (new.closes_at is not distinct from old.closes_at
          and new.standards = old.standards and new.allowed_seconds = old.allowed_seconds)
        or 1 + floor(extract(epoch from now() - old.closes_at) / 86400) = (
          select count(distinct lapse.closes_at) from daily_check lapse
          where lapse.instrument_id = old.id and lapse.outcome = 'lapsed'
            and lapse.closes_at between old.closes_at and now()
            and lapse.standards = old.standards and lapse.allowed_seconds = old.allowed_seconds)
        """,
    ).ignorable(),

    // A lapse may be committed with a change to the profile, so the rule above checks those. This
    // compares JSON, so a new field of Standards needs a step that adds it to each instrument.
    db_rules.on_insert(
      "recorded_check_uses_profile",
      "daily_check",
      """
        new.outcome = 'lapsed' or exists (
          select 1 from instrument
          where id = new.instrument_id
            and standards = new.standards and allowed_seconds = new.allowed_seconds)
        """,
    ).ignorable(),
    db_rules.drop("check_uses_instruments_profile").ignorable(),

    // flag_follows_latest_check alone would take 'none' for null, and the server can't read that.
    // It's `not valid` so that an old row, which can't be mended, doesn't keep the server down.
    db.step(
      "limit_flags",
      """
        alter table sample_result add constraint known_flag
          check (flag in ('never_checked', 'check_failed', 'check_expired')) not valid
        """,
    ).ignorable(),

    // `needs_review` says which results are flagged or in doubt. The table keeps that answer, so
    // that they can be listed without reading the others. Its rows all come from the view, and
    // foreign keys would only slow a failure that puts many results in doubt.
    db.step(
      "create_review",
      """
        create view needs_review as
          select sample_result.id as result_id, instrument_id, taken_at, flag,
            case when flag is null then next_check.id end as doubted_by
          from sample_result left join lateral (
            select id, outcome from daily_check
            where instrument_id = sample_result.instrument_id and outcome in ('passed', 'failed')
              and ended_at >= sample_result.taken_at
            order by ended_at limit 1) next_check on true
          where flag is not null or next_check.outcome = 'failed';
        create table review (
          result_id bigint primary key,
          instrument_id bigint not null,
          doubted_by bigint,
          status text not null default 'open')
        """,
    ).ignorable(),

    // Triggers open the reviews, so that an older build that's still serving opens them too. The
    // server already has the instrument's lock, but without it another program's result and failure
    // could each miss the other.
    db.step(
      "review_new_results",
      """
        create function review_new_result() returns trigger
        language plpgsql set search_path from current as $$
        begin
          perform 1 from instrument where id = new.instrument_id for no key update;
          insert into review (result_id, instrument_id, doubted_by)
            select result_id, instrument_id, doubted_by from needs_review where result_id = new.id
            on conflict do nothing;
          return null;
        end $$;
        create trigger review_new_result after insert on sample_result
          for each row execute function review_new_result()
        """,
    ).ignorable(),

    // Postgres can't tell how few results follow the last check, and would compile the query.
    db.step(
      "review_before_failures",
      """
        create function review_before_failure() returns trigger
        language plpgsql set search_path from current set jit = off as $$
        begin
          perform 1 from instrument where id = new.instrument_id for no key update;
          insert into review (result_id, instrument_id, doubted_by)
            select result_id, instrument_id, doubted_by from needs_review
            where instrument_id = new.instrument_id and flag is null and taken_at > coalesce(
              (select max(ended_at) from daily_check
                where instrument_id = new.instrument_id and outcome in ('passed', 'failed')
                  and ended_at < new.ended_at),
              '-infinity')
            on conflict do nothing;
          return null;
        end $$;
        create trigger review_before_failure after insert on daily_check
          for each row when (new.outcome = 'failed') execute function review_before_failure()
        """,
    ).ignorable(),
    db.step(
      "review_old_results",
      """
        insert into review (result_id, instrument_id, doubted_by)
          select result_id, instrument_id, doubted_by from needs_review order by result_id
          on conflict do nothing
        """,
    ).ignorable(),
    db.step(
      "index_reviews_by_status",
      """
        create index review_by_status on review (status, result_id);
        create index review_by_instrument on review (instrument_id, status, result_id)
        """,
    ),
    db.step(
      "index_reviews_by_doubt",
      "create index review_by_doubt on review (doubted_by) where doubted_by is not null",
    ),

    // This isn't ignorable, since an older build can't read a reviewer's account.
    db.step(
      "create_decision",
      """
        create table decision (
          id bigserial primary key,
          instrument_id bigint not null references instrument,
          result_ids bigint[] not null,
          outcome text not null,
          reason text not null,
          revise boolean not null,
          reviewer_id bigint not null references account,
          decided_at timestamptz not null)
        """,
    ),
    db.step("add_latest_decision", "alter table review add decision_id bigint"),
    db.step("add_repeat", "alter table decision add repeat_id bigint references sample_result"),
    db.step(
      "index_decisions_by_instrument",
      "create index decision_by_instrument on decision (instrument_id, id)",
    ),
    db.step(
      "limit_decisions",
      """
        alter table decision add constraint whole_decision check (
          case when outcome = 'repeated' then repeat_id is not null and cardinality(result_ids) = 1
          else outcome in ('accepted', 'withdrawn') and repeat_id is null
            and cardinality(result_ids) > 0 end)
        """,
    ).ignorable(),
    db_rules.on_update("decision_is_final", "decision", "false").ignorable(),
    db_rules.on_delete("decision_is_kept", "decision", "false").ignorable(),
    db_rules.on_delete("review_is_kept", "review", "false").ignorable(),
    db_rules.on_insert(
      "decision_names_a_reviewer",
      "decision",
      "exists (select 1 from account where id = new.reviewer_id and role = 'reviewer')",
    ).ignorable(),

    // These two keep each status right. A review only changes to take a newer decision about its
    // result, and a decision is only saved if each of its results' reviews has taken it.
    db_rules.on_update(
      "status_follows_decision",
      "review",
      """
        new.result_id = old.result_id and new.instrument_id = old.instrument_id
        and new.doubted_by is not distinct from old.doubted_by
        and exists (
          select 1 from decision
          where id = new.decision_id and outcome = new.status and new.result_id = any(result_ids)
            and (old.decision_id is null or (revise and id > old.decision_id)))
        """,
    ).ignorable(),
    db_rules.on_insert(
      "decision_reaches_its_results",
      "decision",
      """
        cardinality(new.result_ids) = (
          select count(*) from review
          where instrument_id = new.instrument_id and result_id = any(new.result_ids)
            and decision_id = new.id)
        """,
    ).ignorable(),

    // It would be the next check of results that the failure has already put in doubt.
    db_rules.on_insert(
      "check_is_not_before_a_failure",
      "daily_check",
      """
        new.outcome = 'lapsed' or not exists (
          select 1 from daily_check later
          where later.instrument_id = new.instrument_id and later.outcome = 'failed'
            and later.ended_at > new.ended_at)
        """,
    ).ignorable(),

    // History is never changed, so this is null in a check that an older build recorded, and then
    // `ended_at` stands for it. It isn't ignorable, since that build counts a pass's age from
    // there.
    db.step(
      "add_measured_at",
      """
        alter table daily_check
          add measured_at timestamptz,
          add constraint measured_before_recorded
            check (measured_at is null or (outcome <> 'lapsed' and measured_at <= ended_at))
            not valid
        """,
    ),

    // Which check decides a flag still goes by when it was recorded, and only its age doesn't.
    db_rules.on_insert(
      "flag_follows_measured_check",
      "sample_result",
      """
        coalesce(new.flag, 'none') = coalesce(
          (select case
              when outcome = 'failed' then 'check_failed'
              when new.taken_at
                  > coalesce(measured_at, ended_at) + allowed_seconds * interval '1 second'
                then 'check_expired'
              else 'none' end
            from daily_check
            where instrument_id = new.instrument_id and outcome in ('passed', 'failed')
              and ended_at < new.taken_at
            order by ended_at desc limit 1),
          'never_checked')
        """,
    ),
    db_rules.drop("flag_follows_latest_check"),

    // A pass was measured after every check that was recorded before it. Another program may commit
    // the two in either order, so the second half looks from the earlier check. A pass with no
    // `measured_at` can't be out of order.
    db_rules.on_insert(
      "passes_are_in_order",
      "daily_check",
      """
        (new.outcome <> 'passed' or not exists (
          select 1 from daily_check earlier
          where earlier.instrument_id = new.instrument_id
            and earlier.outcome in ('passed', 'failed')
            and earlier.ended_at >= new.measured_at and earlier.ended_at < new.ended_at
            and coalesce(earlier.measured_at, earlier.ended_at) >= new.measured_at))
        and (new.outcome = 'lapsed' or not exists (
          select 1 from daily_check later
          where later.instrument_id = new.instrument_id and later.outcome = 'passed'
            and later.ended_at > new.ended_at
            and later.measured_at <= coalesce(new.measured_at, new.ended_at)))
        """,
    ).ignorable(),
    db.step(
      "index_passes_by_measuring",
      """
        create index pass_by_measuring on daily_check (instrument_id, coalesce(measured_at, ended_at))
          where outcome = 'passed'
        """,
    ),

    // This is null unless a result was sent as "now", and may have arrived on either side of a
    // check.
    db.step("add_earliest_taken_at", "alter table sample_result add earliest_taken_at timestamptz")
      .ignorable(),

    // `doubt` pairs each failure with the unflagged results that it reaches: those between the
    // passes that were measured on either side of it, and those whose next recorded check it is.
    // Passes are recorded in the order that they were measured, so if the next one was recorded
    // after the failure, then so were all of the later ones. The `offset` has Postgres work out
    // each failure's span once, and then look up just the results in it.
    db.step(
      "create_doubt",
      """
        create view doubt as
          select sample_result.id as result_id, failure.instrument_id, failure.id as check_id,
            failure.ended_at
          from daily_check failure
          cross join lateral (
            select failure.instrument_id, failure.ended_at,
              (select coalesce(max(coalesce(measured_at, ended_at)), '-infinity') from daily_check
                where instrument_id = failure.instrument_id and outcome = 'passed'
                  and coalesce(measured_at, ended_at) < failed.at) as last_pass_measured,
              coalesce(
                (select case when ended_at < failure.ended_at then coalesce(measured_at, ended_at) end
                  from daily_check
                  where instrument_id = failure.instrument_id and outcome = 'passed'
                    and coalesce(measured_at, ended_at) > failed.at
                  order by coalesce(measured_at, ended_at) limit 1),
                failure.ended_at) as next_pass_measured,
              (select max(ended_at) from daily_check
                where instrument_id = failure.instrument_id and outcome in ('passed', 'failed')
                  and ended_at < failure.ended_at) as last_check_recorded
            from (select coalesce(failure.measured_at, failure.ended_at) as at) failed
            offset 0) span
          join sample_result on sample_result.instrument_id = span.instrument_id
            and taken_at > last_pass_measured and taken_at <= span.ended_at
            and (coalesce(earliest_taken_at, taken_at) <= next_pass_measured
              or taken_at > last_check_recorded)
          where failure.outcome = 'failed' and flag is null
        """,
    ).ignorable(),

    // A review names the first failure that reached its result. The lock keeps an older build from
    // recording a later one between the change of rule and the search of the old results. In one
    // statement, that search would compare each of an instrument's results with each failure.
    db.step(
      "review_by_doubt",
      """
        lock table daily_check, sample_result in share mode;
        create or replace view needs_review as
          select id as result_id, instrument_id, taken_at, flag, doubted_by
          from sample_result left join lateral (
            select doubt.check_id as doubted_by from doubt
            where result_id = sample_result.id and instrument_id = sample_result.instrument_id
              and ended_at >= sample_result.taken_at
            order by ended_at limit 1) first_doubt on true
          where flag is not null or doubted_by is not null;
        create function review_doubted_by(failure_id bigint) returns void
        language plpgsql set search_path from current set jit = off as $$
        begin
          insert into review (result_id, instrument_id, doubted_by)
            select result_id, instrument_id, check_id from doubt where check_id = failure_id
            on conflict do nothing;
        end $$;
        create or replace function review_before_failure() returns trigger
        language plpgsql set search_path from current as $$
        begin
          perform 1 from instrument where id = new.instrument_id for no key update;
          perform review_doubted_by(new.id);
          return null;
        end $$;
        select review_doubted_by(id)
        from (select id from daily_check where outcome = 'failed' order by ended_at) oldest_first
        """,
    ).ignorable(),
  ]
}
