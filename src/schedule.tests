import ./flags { RecordedCheck }

const noon = Moment.from_seconds(1_800_014_400)

// The check is recorded at noon, and the window's times count from then.
fn window_after(passed: Bool, hours: u8, measured_ago: Duration = 0s) -> (Duration, Duration) {
  window = after_check(RecordedCheck {
    passed,
    measured_at: noon - measured_ago,
    recorded_at: noon,
    allowed_seconds: Int(hours) * 3600,
  })

  (window.due_at - noon, window.closes_at - noon)
}

test "after a pass, the next check is due in a day, or when a shorter interval ends" {
  expect window_after(true, 26) == (24h, 26h)
  expect window_after(true, 72) == (24h, 72h)
  expect window_after(true, 8) == (8h, 8h)
}

expect window_after(false, 26) == (0s, 26h)

test "a pass's window counts from when it was measured, and a failure's from when it's recorded" {
  expect window_after(true, 26, measured_ago: 8h) == (16h, 18h)
  expect window_after(true, 26, measured_ago: 25h) == (-1h, 1h)
  expect window_after(true, 8, measured_ago: 7h) == (1h, 1h)
  expect window_after(false, 26, measured_ago: 72h) == (0s, 26h)
}

test "a window that closes is followed by one of a day" {
  window = starting(noon, 3600)
  expect not window.has_closed(noon + 1h - 1us) and window.has_closed(noon + 1h)
  expect window.after_lapse() == Window { due_at: noon + 1h, closes_at: noon + 25h }
}
