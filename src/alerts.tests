import server/scenarios {
  becomes_true, checkpoint, consistently, kill, last_as_reply, move_clock, set_peer, start, wait,
}
import ./lab { Bench, admin, bad_absorbance, bad_peak, good, with_server }

with scenarios

const to_lead: Str = "MAIL lead@lab.example"

test "the lead is told which readings failed, and hears nothing of a pass" {
  with_server(() => {
    (bench, since) = (Bench.new("UV-1"), checkpoint())
    _ = bench.check(good)
    _ = bench.check(bad_peak)
    expect becomes_true(5s, () => since.outgoing_calls(to_lead).size == 1)
    first = last_as_reply(since.outgoing_calls(to_lead))
    expect first.header("subject") == "UV-1: the daily check failed"
    expect first.contains("holmium at 536640 pm: measured 533639")
    expect not first.contains("242130") and not first.contains("dichromate")

    _ = bench.check(bad_absorbance)
    expect becomes_true(5s, () => since.outgoing_calls(to_lead).size == 2)
    second = last_as_reply(since.outgoing_calls(to_lead))
    expect second.contains("dichromate at 235000 pm: measured 0.758001")
    expect consistently(5s, () => since.outgoing_calls("MAIL").size == 2)
  })
}

test "a failure's mail has its time, its count of results in doubt, and each bad reading" {
  with_server(() => {
    (bench, since) = (Bench.new("UV-1"), checkpoint())
    _ = (bench.check(good), bench.post())
    readings = `{"holmium_pm":[243000,536640],"dichromate":[0.7]}`
    failure = bench.record(lab.dated(readings, `"2026-01-01T07:00:00.1234569+01:00"`))
    expect failure.json_at("wavelength_passed") == "false"
    expect failure.json_at("photometric_passed") == "false"
    expect failure.text_at("measured_at") == "2026-01-01T06:00:00.123456Z"

    expect becomes_true(5s, () => since.outgoing_calls(to_lead).size == 1)
    expect last_as_reply(since.outgoing_calls(to_lead)).body.lines() == [
      "Check {failure.int_at("id")} of UV-1 failed at {failure.text_at("ended_at")}.",
      "Results that are taken from then until a check passes are flagged.",
      "Results put in doubt: 1",
      "",
      "holmium at 241130 pm: measured 243000",
      "  (expected 241130, within 1000)",
      "",
      "dichromate at 235000 pm: measured 0.700000",
      "  (expected 0.748000, within 0.010000)",
    ]
  })
}

test "the lead is mailed once for each window that closes, even if a late check follows" {
  with_server(() => {
    (bench, since) = (Bench.new("UV-1"), checkpoint())
    move_clock(26h)
    expect becomes_true(5s, () => since.outgoing_calls(to_lead).size == 1)
    email = last_as_reply(since.outgoing_calls(to_lead))
    expect email.header("subject") == "UV-1: the daily check lapsed"

    move_clock(24h)
    _ = bench.check(good)
    expect becomes_true(5s, () => since.outgoing_calls(to_lead).size == 2)
    expect consistently(5s, () => since.outgoing_calls("MAIL").size == 2)
  })
}

test "a failure's mail counts the results that it put in doubt, and a lapse's has no count" {
  with_server(() => {
    (bench, since) = (Bench.new("UV-1"), checkpoint())
    _ = (bench.check(good), bench.post(), bench.check(good), bench.post(), bench.post())
    move_clock(27h)
    expect becomes_true(5s, () => since.outgoing_calls(to_lead).size == 1)
    expect not last_as_reply(since.outgoing_calls(to_lead)).contains("doubt")

    expect bench.flag() == "check_expired"
    _ = bench.check(bad_peak)
    expect becomes_true(5s, () => since.outgoing_calls(to_lead).size == 2)
    expect last_as_reply(since.outgoing_calls(to_lead)).body.lines().has("Results put in doubt: 2")
  })
}

test "the count leaves out results that are posted after the failure, however late the mail is" {
  with_server(() => {
    bench = Bench.new("UV-1")
    set_peer("smtp", :down)
    _ = (bench.check(good), bench.post(), bench.check(good))
    taken_at = lab.moment_at(bench.post(), "taken_at")
    (first, second) = (bench.check(bad_peak), bench.check(bad_peak))
    _ = (bench.check(good), bench.post(taken_at), bench.post(first), bench.post(first + 1us))

    since = checkpoint()
    set_peer("smtp", :ok)
    expect becomes_true(15m, () => since.outgoing_calls(to_lead).size == 2)
    for (failed_at, count) in [(first, 1), (second, 0)] {
      expect since.outgoing_calls(to_lead).any(mail => {
        mail.contains("failed at {failed_at}") and mail.contains("Results put in doubt: {count}")
      })
    }
  })
}

test "a mail outlasts a restart, and a relay that's down for a week" {
  with_server(() => {
    bench = Bench.new("UV-1")
    set_peer("smtp", :down)
    _ = bench.check(bad_peak)
    wait(5s)
    kill()
    move_clock(24h * 7)
    start([])
    wait(1m)

    since = checkpoint()
    set_peer("smtp", :ok)
    expect becomes_true(15m, () => since.outgoing_calls(to_lead).size == 7)
    expect bench.outcomes() == ["failed"] + List<Text>.filled(6, "lapsed")
  })
}

test "a mail that's refused for a mistyped address goes to the lead once that's corrected" {
  with_server(() => {
    bench = Bench.new("UV-1")
    expect admin().patch(bench.path, `{"lead_email":"laed@lab.example"}`).status() == 200
    set_peer("smtp", :status(550))
    _ = bench.check(bad_peak)
    wait(5s)

    since = checkpoint()
    expect admin().patch(bench.path, `{"lead_email":"lead@lab.example"}`).status() == 200
    set_peer("smtp", :ok)
    move_clock(1h)
    expect becomes_true(5s, () => since.outgoing_calls(to_lead).size == 1)
  })
}

test "however the relay refuses a mail, and for however long, it's sent once the relay takes it" {
  set_time_limit(5m)
  with_server(() => {
    bench = Bench.new("UV-1")
    set_peer("smtp", :status(each(421, 450, 452, 530, 550, 551, 552, 553, 554)))
    _ = bench.check(bad_peak)
    expect admin().delete("{bench.path}/pending-check").status() == 204  // So there's no lapse.
    for _ in 0..2 {
      wait(3s)
      move_clock(24h * 40)
    }

    wait(3s)
    since = checkpoint()
    set_peer("smtp", :ok)
    move_clock(1h)
    expect becomes_true(15m, () => since.outgoing_calls(to_lead).size == 1)
    expect consistently(3s, () => since.outgoing_calls("MAIL").size == 1)
  })
}

test "whatever goes wrong, the lead hears of a failure if and only if it was saved" {
  set_time_limit(5m)
  with_server(() => {
    (bench, since) = (Bench.new("UV-1"), checkpoint())
    simulate(() => {
      _ = bench.record(bad_peak)
      wait(1s)
    })

    if bench.outcomes().is_empty() {
      expect consistently(5s, () => since.outgoing_calls("MAIL").is_empty())
    } else {
      expect becomes_true(20m, () => not since.outgoing_calls(to_lead).is_empty())
    }
  })
}
