// Steps that leave nothing in force. They've shipped, so they have to stay as they are.
import server/db
import server/db_rules

// flag_follows_measured_check, in sample_result.stet, has replaced this.
pub const flag_follows_latest_check = db_rules.on_insert(
  "flag_follows_latest_check",
  "sample_result",
  """
    coalesce(new.flag, 'none') = coalesce(
      (select case
          when outcome = 'failed' then 'check_failed'
          when new.taken_at > ended_at + allowed_seconds * interval '1 second'
            then 'check_expired'
          else 'none' end
        from daily_check
        where instrument_id = new.instrument_id and outcome in ('passed', 'failed')
          and ended_at < new.taken_at
        order by ended_at desc limit 1),
      'never_checked')
    """,
)

pub const drop_flag_follows_latest_check = db_rules.drop("flag_follows_latest_check")

// recorded_check_uses_profile, in daily_check.stet, has replaced this.
pub const check_uses_instruments_profile = db_rules.on_insert(
  "check_uses_instruments_profile",
  "daily_check",
  """
    exists (
      select 1 from instrument
      where id = new.instrument_id
        and standards = new.standards and allowed_seconds = new.allowed_seconds)
    """,
).ignorable()

pub const drop_check_uses_instruments_profile =
  db_rules.drop("check_uses_instruments_profile").ignorable()

// This ran once, for the results from before there were reviews.
pub const review_old_results = db.step(
  "review_old_results",
  """
    insert into review (result_id, instrument_id, doubted_by)
      select result_id, instrument_id, doubted_by from needs_review order by result_id
      on conflict do nothing
    """,
).ignorable()
