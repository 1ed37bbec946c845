// The table `daily_check`, and the rules in force on it. It has a row for each check that was
// recorded, and for each that lapsed. Saving a failure also opens reviews (review.stet).
import server/db
import server/db_rules

// ## Columns and constraints
// create_sample_result, in sample_result.stet, adds a unique index to these. By that, no two of an
// instrument's recorded checks have the same `ended_at`.

pub const create_daily_check = db.step(
  "create_daily_check",
  """
    alter table instrument add last_turn_at timestamptz not null default now();
    create table daily_check (
      id bigserial primary key,
      instrument_id bigint not null references instrument,
      outcome text not null,
      due_at timestamptz not null,
      closes_at timestamptz not null,
      ended_at timestamptz not null,
      technician_id bigint not null references account,
      allowed_seconds bigint not null,
      standards jsonb not null,
      readings jsonb not null,
      wavelength_passed boolean not null,
      photometric_passed boolean not null,
      constraint passes_by_both_halves
        check ((outcome = 'passed') = (wavelength_passed and photometric_passed)));
    create index check_by_instrument on daily_check (instrument_id, id)
    """,
)

// A lapse has no technician, readings or verdict, and every other check has them all.
pub const allow_lapsed_checks = db.step(
  "allow_lapsed_checks",
  """
    alter table daily_check
      alter technician_id drop not null,
      alter readings drop not null,
      alter wavelength_passed drop not null,
      alter photometric_passed drop not null,
      add constraint measured_unless_lapsed check (
        num_nulls(technician_id, readings, wavelength_passed, photometric_passed)
          = case when outcome = 'lapsed' then 4 else 0 end);
    create index instrument_by_deadline on instrument (closes_at, id)
    """,
)

// The flags would pass over a failure that was saved under any other word.
pub const limit_outcomes = db.step(
  "limit_outcomes",
  """
    alter table daily_check
      add constraint known_outcome check (outcome in ('passed', 'failed', 'lapsed'))
    """,
).ignorable()

// History is never changed, so this is null in a check that an older build recorded, and then
// `ended_at` stands for it. It isn't ignorable, since that build counts a pass's age from
// there.
pub const add_measured_at = db.step(
  "add_measured_at",
  """
    alter table daily_check
      add measured_at timestamptz,
      add constraint measured_before_recorded
        check (measured_at is null or (outcome <> 'lapsed' and measured_at <= ended_at))
        not valid
    """,
)

pub const index_passes_by_measuring = db.step(
  "index_passes_by_measuring",
  """
    create index pass_by_measuring on daily_check (instrument_id, coalesce(measured_at, ended_at))
      where outcome = 'passed'
    """,
)

// ## A check is final

pub const check_is_final = db_rules.on_update("check_is_final", "daily_check", "false")
pub const check_is_kept = db_rules.on_delete("check_is_kept", "daily_check", "false")

// ## Its verdict is the one that its readings earn

// These two judge each half again, from the JSON as it's saved. A list that's empty, or whose
// readings and standards don't pair up, makes the rule null, which breaks it.
pub const wavelength_follows_readings = db_rules.on_insert(
  "wavelength_follows_readings",
  "daily_check",
  """
    new.outcome = 'lapsed' or new.wavelength_passed = (
      select bool_and(
        abs(pair.measured::numeric - (pair.peak -> 'reference_pm')::numeric)
          <= (pair.peak -> 'tolerance_pm')::numeric)
      from (
        select jsonb_array_elements(new.standards -> 'holmium') as peak,
          jsonb_array_elements(new.readings -> 'holmium_pm') as measured) pair
      having count(pair.peak) = count(pair.measured))
    """,
).ignorable()

pub const photometric_follows_readings = db_rules.on_insert(
  "photometric_follows_readings",
  "daily_check",
  """
    new.outcome = 'lapsed' or new.photometric_passed = (
      select bool_and(
        abs(pair.measured::numeric - (pair.level -> 'certified')::numeric)
          <= (pair.level -> 'tolerance')::numeric)
      from (
        select jsonb_array_elements(new.standards -> 'dichromate') as level,
          jsonb_array_elements(new.readings -> 'dichromate') as measured) pair
      having count(pair.level) = count(pair.measured))
    """,
).ignorable()

// Otherwise a check could pass by wider tolerances than an admin set, or last for longer. A lapse
// may be committed with a change to the profile, so lapses_are_saved_first, in instrument.stet,
// checks those. This compares JSON, so a new field of Standards needs a step that adds it to each
// instrument.
pub const recorded_check_uses_profile = db_rules.on_insert(
  "recorded_check_uses_profile",
  "daily_check",
  """
    new.outcome = 'lapsed' or exists (
      select 1 from instrument
      where id = new.instrument_id
        and standards = new.standards and allowed_seconds = new.allowed_seconds)
    """,
).ignorable()

// ## Its times fit the clock, and what's already on record

// Such a check could have changed that result's flag.
pub const check_is_not_backdated = db_rules.on_insert(
  "check_is_not_backdated",
  "daily_check",
  """
    new.outcome not in ('passed', 'failed') or not exists (
      select 1 from sample_result
      where instrument_id = new.instrument_id and taken_at > new.ended_at)
    """,
)

// A result may have been taken and not yet posted, so check_is_not_backdated can't see it, and
// only the clock can protect it. `now()` is when the transaction began. The minutes allow for
// a slow commit, and for a clock that has gone back (turns.stet). The `select` has the
// clock read at the commit, and not at the insert. A constraint wouldn't do, since a restore
// would test it again by its own clock.
pub const check_is_dated_by_clock = db_rules.on_insert(
  "check_is_dated_by_clock",
  "daily_check",
  """
    new.outcome = 'lapsed' or (
      select new.ended_at
        between greatest(now(), clock_timestamp() - interval '1 minute')
        and greatest(now(), clock_timestamp()) + interval '1 minute')
    """,
).ignorable()

// Such a check would be the next one for results that the failure has already put in doubt.
pub const check_is_not_before_a_failure = db_rules.on_insert(
  "check_is_not_before_a_failure",
  "daily_check",
  """
    new.outcome = 'lapsed' or not exists (
      select 1 from daily_check later
      where later.instrument_id = new.instrument_id and later.outcome = 'failed'
        and later.ended_at > new.ended_at)
    """,
).ignorable()

// A pass was measured after every check that was recorded before it. Another program may commit
// the two in either order, so the second half looks from the earlier check. A pass with no
// `measured_at` can't be out of order.
pub const passes_are_in_order = db_rules.on_insert(
  "passes_are_in_order",
  "daily_check",
  """
    (new.outcome <> 'passed' or not exists (
      select 1 from daily_check earlier
      where earlier.instrument_id = new.instrument_id
        and earlier.outcome in ('passed', 'failed')
        and earlier.ended_at >= new.measured_at and earlier.ended_at < new.ended_at
        and coalesce(earlier.measured_at, earlier.ended_at) >= new.measured_at))
    and (new.outcome = 'lapsed' or not exists (
      select 1 from daily_check later
      where later.instrument_id = new.instrument_id and later.outcome = 'passed'
        and later.ended_at > new.ended_at
        and later.measured_at <= coalesce(new.measured_at, new.ended_at)))
    """,
).ignorable()
