const noon = Moment.from_seconds(1_800_014_400)

const pass = RecordedCheck {
  passed: true,
  measured_at: noon,
  recorded_at: noon,
  allowed_seconds: 26 * 3600,
}

const failure = RecordedCheck { ..pass, passed: false }

expect flag_for(none, noon) == :never_checked

test "a pass is good up to and including the end of its interval" {
  expect flag_for(pass, noon + 1us) is none
  expect flag_for(pass, noon + 26h) is none
  expect flag_for(pass, noon + 26h + 1us) == :check_expired
  expect flag_for(pass, noon + 24h * 365 * 10_000) == :check_expired
}

test "a failure stays the reason, however old it gets" {
  expect flag_for(failure, noon + 1us) == :check_failed
  expect flag_for(failure, noon + 100h) == :check_failed
}

test "a pass that's typed late runs out no later for it" {
  late = RecordedCheck { ..pass, recorded_at: noon + 8h }
  expect flag_for(late, noon + 26h) is none
  expect flag_for(late, noon + 26h + 1us) == :check_expired
}

test "a result that may have come before or after a check gets a time at which it's flagged" {
  (span, later) = (Span { earliest: noon + 1h, latest: noon + 2h }, noon + 90m)
  late_pass = RecordedCheck { ..pass, measured_at: later, recorded_at: later }
  late_failure = RecordedCheck { ..late_pass, passed: false }
  expect strictest_moment(span, [late_pass, failure]) == later
  expect strictest_moment(span, [late_pass, RecordedCheck { ..pass, allowed_seconds: 60 }]) == later
  expect strictest_moment(span, [late_pass]) == later
  expect strictest_moment(span, [late_failure, pass]) == span.latest
  expect strictest_moment(span, [late_pass, pass]) == span.latest
  expect strictest_moment(span, []) == span.latest

  // A check at the very same microsecond isn't before it.
  expect strictest_moment(Span { ..span, earliest: later }, [late_pass, failure]) == later
  expect strictest_moment(Span { ..span, earliest: later + 1us }, [late_pass]) == span.latest
}
