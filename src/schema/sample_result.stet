// The table `sample_result`, and the rules in force on it. Saving a result may also open its review
// (review.stet).
import server/db
import server/db_rules

// ## Columns and constraints

pub const create_sample_result = db.step(
  "create_sample_result",
  """
    create table sample_result (
      id bigserial primary key,
      instrument_id bigint not null references instrument,
      sample text not null,
      wavelength_pm bigint not null,
      absorbance numeric not null,
      taken_at timestamptz not null,
      posted_at timestamptz not null,
      analyst_id bigint not null references account,
      flag text,
      check_id bigint references daily_check,
      constraint taken_before_posted check (taken_at <= posted_at));
    create index result_by_instrument on sample_result (instrument_id, id);
    create unique index recorded_check_by_time on daily_check (instrument_id, ended_at)
      where outcome in ('passed', 'failed')
    """,
)

// This is null unless a result that was sent as "now" raced a check (dating.stet).
pub const add_earliest_taken_at = db.step(
  "add_earliest_taken_at",
  "alter table sample_result add earliest_taken_at timestamptz",
).ignorable()

// flag_follows_measured_check alone would take 'none' for null, and the server can't read that.
// It's `not valid` so that an old row, which can't be mended, doesn't keep the server down.
pub const limit_flags = db.step(
  "limit_flags",
  """
    alter table sample_result add constraint known_flag
      check (flag in ('never_checked', 'check_failed', 'check_expired')) not valid
    """,
).ignorable()

pub const index_results_by_time = db.step(
  "index_results_by_time",
  "create index result_by_time on sample_result (instrument_id, taken_at)",
)

// ## A result is final

pub const result_is_final = db_rules.on_update("result_is_final", "sample_result", "false")
pub const result_is_kept = db_rules.on_delete("result_is_kept", "sample_result", "false")

// ## Its flag is right

// This checks what flags.stet decided. Which check decides a flag goes by when it was recorded, and
// its age by when it was measured. check_is_not_backdated, in daily_check.stet, keeps out any later
// check that could have changed the flag.
pub const flag_follows_measured_check = db_rules.on_insert(
  "flag_follows_measured_check",
  "sample_result",
  """
    coalesce(new.flag, 'none') = coalesce(
      (select case
          when outcome = 'failed' then 'check_failed'
          when new.taken_at
              > coalesce(measured_at, ended_at) + allowed_seconds * interval '1 second'
            then 'check_expired'
          else 'none' end
        from daily_check
        where instrument_id = new.instrument_id and outcome in ('passed', 'failed')
          and ended_at < new.taken_at
        order by ended_at desc limit 1),
      'never_checked')
    """,
)

// Auditors are shown this check as the one that decided the flag. The rule says what "latest"
// means, and doesn't repeat the query in dating.stet, so that one slip can't be in both.
pub const result_names_latest_check = db_rules.on_insert(
  "result_names_latest_check",
  "sample_result",
  """
    (new.check_id is null or exists (
      select 1 from daily_check
      where instrument_id = new.instrument_id and id = new.check_id
        and outcome in ('passed', 'failed') and ended_at < new.taken_at))
    and not exists (
      select 1 from daily_check later
      where later.instrument_id = new.instrument_id and later.outcome in ('passed', 'failed')
        and later.ended_at < new.taken_at
        and later.ended_at > coalesce(
          (select named.ended_at from daily_check named
            where named.instrument_id = new.instrument_id and named.id = new.check_id),
          '-infinity'))
    """,
).ignorable()

// A result from the future would be flagged too soon, and would keep out the checks before it.
pub const result_is_not_postdated = db_rules.on_insert(
  "result_is_not_postdated",
  "sample_result",
  "new.posted_at <= greatest(now(), clock_timestamp()) + interval '1 minute'",
).ignorable()
