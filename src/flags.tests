const noon = Moment.from_seconds(1_800_014_400)

const pass = RecordedCheck {
  passed: true,
  measured_at: noon,
  recorded_at: noon,
  allowed_seconds: 26 * 3600,
}

const failure = RecordedCheck { ..pass, passed: false }

expect flag_for(none, noon) == :never_checked

test "a pass is good up to and including the end of its interval" {
  expect flag_for(pass, noon + 1us) is none
  expect flag_for(pass, noon + 26h) is none
  expect flag_for(pass, noon + 26h + 1us) == :check_expired
  expect flag_for(pass, noon + 24h * 365 * 10_000) == :check_expired
}

test "a failure stays the reason, however old it gets" {
  expect flag_for(failure, noon + 1us) == :check_failed
  expect flag_for(failure, noon + 100h) == :check_failed
}

test "a pass that's typed late runs out no later for it" {
  late = RecordedCheck { ..pass, recorded_at: noon + 8h }
  expect flag_for(late, noon + 26h) is none
  expect flag_for(late, noon + 26h + 1us) == :check_expired
}
