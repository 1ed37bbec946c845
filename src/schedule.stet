// When an instrument's next check is due, and when it lapses.
import json { Json }
import ./flags { IntervalSeconds, RecordedCheck }

// A pending check is wanted from `due_at`, though it may be recorded sooner. It lapses at
// `closes_at`.
pub data Window { due_at: Moment, closes_at: Moment }
pub Window is Json

// The window of an instrument that isn't qualified, and so needs a check at once.
pub fn starting(now: Moment, allowed_seconds: IntervalSeconds) -> Window {
  Window { due_at: now, closes_at: now + Duration.from_seconds(allowed_seconds) }
}

pub fn after_check(check: RecordedCheck) -> Window {
  // Checks are daily, however long the interval is, and a failed one is to be repeated at once.
  spec start = if check.passed { check.measured_at } else { check.recorded_at }
  claim start <= result.due_at <= result.closes_at
  claim result.due_at <= start + 24h
  claim if check.passed {
    result.due_at == check.measured_at + 24h or result.due_at == result.closes_at
  } else {
    result.due_at == check.recorded_at
  }

  // A pass gains no time by being typed late, and a failure leaves a whole interval for the repeat.
  claim result.closes_at == start + Duration.from_seconds(check.allowed_seconds)

  if not check.passed { return starting(check.recorded_at, check.allowed_seconds) }
  closes_at = check.measured_at + Duration.from_seconds(check.allowed_seconds)
  Window { due_at: min(check.measured_at + 24h, closes_at), closes_at }
}

// A pass never runs out unnoticed, and there's no false alarm while it's good.
pub proof fn closes_as_flags_begin(check: RecordedCheck, taken_at: Moment) {
  require check.passed, check.recorded_at < taken_at
  claim (flags.flag_for(check, taken_at) is not none) == (taken_at > after_check(check).closes_at)
}

pub fn Window.has_closed(self, now: Moment) -> Bool { @closes_at <= now }

// An instrument that nobody checks misses one check a day.
pub fn Window.after_lapse(self) -> Window {
  Window { due_at: @closes_at, closes_at: @closes_at + 24h }
}
