// The table `instrument`, and the rules in force on it.
import server/db
import server/db_rules

// ## Columns
// Two steps in daily_check.stet add to these. create_daily_check adds `last_turn_at`, and
// allow_lapsed_checks an index on `closes_at`.

pub const create_instrument = db.step(
  "create_instrument",
  """
    create table instrument (
      id bigserial primary key,
      name text not null unique,
      lead_email text not null,
      allowed_seconds bigint not null,
      standards jsonb not null,
      due_at timestamptz not null,
      closes_at timestamptz not null)
    """,
)

// `due_at` and `closes_at` are the pending check, so they're both null while it's out of service.
pub const allow_no_pending_check = db.step(
  "allow_no_pending_check",
  """
    alter table instrument
      alter due_at drop not null,
      alter closes_at drop not null,
      add constraint whole_window check ((due_at is null) = (closes_at is null))
    """,
)

// ## Rules

// Once a deadline has passed, it can't be moved, and nor can the standards or the interval be
// changed, without a lapse for each missed day that shows them as they were.
pub const lapses_are_saved_first = db_rules.on_update(
  "lapses_are_saved_first",
  "instrument",
  """
    old.closes_at is null or old.closes_at > now()
    or (new.closes_at is not distinct from old.closes_at
      and new.standards = old.standards and new.allowed_seconds = old.allowed_seconds)
    or 1 + floor(extract(epoch from now() - old.closes_at) / 86400) = (
      select count(distinct lapse.closes_at) from daily_check lapse
      where lapse.instrument_id = old.id and lapse.outcome = 'lapsed'
        and lapse.closes_at between old.closes_at and now()
        and lapse.standards = old.standards and lapse.allowed_seconds = old.allowed_seconds)
    """,
).ignorable()
