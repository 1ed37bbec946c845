// Whether a sample result is flagged, and why.
import json { Json }
import sql { Row }

// How long a check qualifies its instrument for. It's at most ten years.
pub type IntervalSeconds = Int where 1 <= it <= 315_360_000

// As much of a recorded check as a flag depends on. It only counts from `recorded_at`, so it can't
// be backdated, but a pass's age counts from `measured_at`.
pub data RecordedCheck {
  passed: Bool,
  measured_at: Moment,
  recorded_at: Moment,
  allowed_seconds: IntervalSeconds,
}

pub RecordedCheck is Row

pub type Flag = never_checked | check_failed | check_expired
pub Flag is Json
pub Flag is Row

// `latest` is the last check that was recorded before `taken_at`. Returns none if the instrument
// was qualified.
pub fn flag_for(latest: RecordedCheck?, taken_at: Moment) -> Flag? {
  require if latest is some(check) { check.recorded_at < taken_at }
  claim (result == :never_checked) == (latest is none)
  claim (result == :check_failed) == (latest is some(check) and not check.passed)
  claim (result == :check_expired)
    == (latest is some(check) and check.passed and taken_at.micros() > good_until(check))

  // A result only goes out unflagged on a pass that was already on record, and still good.
  claim if result is none {
    latest is some(check)
      and check.passed
      and check.recorded_at.micros() < taken_at.micros() <= good_until(check)
  }

  check = latest else return :never_checked
  if not check.passed { return :check_failed }
  if taken_at - check.measured_at > Duration.from_seconds(check.allowed_seconds) {
    return :check_expired
  }

  none
}

spec fn good_until(check: RecordedCheck) -> Int {
  check.measured_at.micros() + check.allowed_seconds * 1_000_000
}
