// Whether a sample result is flagged, and why.
import json { Json }
import sql { Row }

// How long a check qualifies its instrument for. It's at most ten years.
pub type IntervalSeconds = Int where 1 <= it <= 315_360_000

// As much of a recorded check as a flag depends on. It only counts from `recorded_at`, so it can't
// be backdated, but a pass's age counts from `measured_at`.
pub data RecordedCheck {
  passed: Bool,
  measured_at: Moment,
  recorded_at: Moment,
  allowed_seconds: IntervalSeconds,
}

pub RecordedCheck is Row

pub type Flag = never_checked | check_failed | check_expired
pub Flag is Json
pub Flag is Row

// `latest` is the last check that was recorded before `taken_at`. Returns none if the instrument
// was qualified.
pub fn flag_for(latest: RecordedCheck?, taken_at: Moment) -> Flag? {
  require if latest is some(check) { check.recorded_at < taken_at }
  claim (result == :never_checked) == (latest is none)
  claim (result == :check_failed) == (latest is some(check) and not check.passed)
  claim (result == :check_expired)
    == (latest is some(check) and check.passed and taken_at.micros() > good_until(check))

  // A result only goes out unflagged on a pass that was already on record, and still good.
  claim if result is none {
    latest is some(check)
      and check.passed
      and check.recorded_at.micros() < taken_at.micros() <= good_until(check)
  }

  check = latest else return :never_checked
  if not check.passed { return :check_failed }
  if taken_at - check.measured_at > Duration.from_seconds(check.allowed_seconds) {
    return :check_expired
  }

  none
}

spec fn good_until(check: RecordedCheck) -> Int {
  check.measured_at.micros() + check.allowed_seconds * 1_000_000
}

// A result was taken at one of these moments, or at either end.
pub data Span { earliest: Moment, latest: Moment }

// The time to give a result: the latest one in its span at which it's flagged, or else the span's
// end. `checks` is newest first, and goes back to the last one before the span.
pub fn strictest_moment(span: Span, checks: [RecordedCheck]) -> Moment {
  // Whenever in its span the result was really taken, it's flagged if it should have been.
  claim every taken_at: Moment {
    if span.earliest <= taken_at <= span.latest and is_flagged(checks, taken_at) {
      is_flagged(checks, result)
    }
  }

  claim if span.earliest <= span.latest { span.earliest <= result <= span.latest }
  claim result == span.latest or is_flagged(checks, result)

  // A pass only gets older, so the last moment that it decides is the one to try.
  var moment = span.latest
  for i, check in checks {
    invariant every newer in 0..i { checks[newer].recorded_at >= moment }
    invariant every taken_at: Moment {
      if moment < taken_at <= span.latest { not is_flagged(checks, taken_at) }
    }

    if check.recorded_at >= moment { continue }
    if flag_for(check, moment) is not none { return moment }
    if check.recorded_at < span.earliest { return span.latest }
    moment = check.recorded_at
  }

  moment
}

spec fn is_flagged(checks: [RecordedCheck], taken_at: Moment) -> Bool {
  flag_for(checks.first_where(check => check.recorded_at < taken_at), taken_at) is not none
}
