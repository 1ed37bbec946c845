import json
import tasks
import server/scenarios {
  Reply, becomes_true, checkpoint, consistently, kill, move_clock, set_peer, start, wait,
}
import ./lab {
  Bench, admin, bad_absorbance, bad_peak, good, lines_of, measured, moment_at, one_peak, refused_as,
  with_server,
}

with scenarios

test "a pass schedules tomorrow's check, and a failure asks for another at once" {
  with_server(() => {
    bench = Bench.new("UV-1")
    for (readings, outcome, halves, due_in) in [
      (good, "passed", "true true", 24h),
      (bad_peak, "failed", "false true", 0s),
      (bad_absorbance, "failed", "true false", 0s),
    ] {
      move_clock(1h)
      closed_at = moment_at(bench.technician.get(bench.path), "pending_check.closes_at")
      check = bench.record(readings)
      expect check.status() == 201 and check.text_at("outcome") == outcome
      expect "{check.json_at("wavelength_passed")} {check.json_at("photometric_passed")}" == halves
      expect moment_at(check, "closes_at") == closed_at

      (ended_at, shown) = (moment_at(check, "ended_at"), bench.technician.get(bench.path))
      expect (lab.now() - ended_at).abs() < 1s and moment_at(check, "measured_at") == ended_at
      expect moment_at(shown, "pending_check.due_at") == ended_at + due_in
      expect moment_at(shown, "pending_check.closes_at") == ended_at + 26h
    }

    expect bench.technician.get("{bench.path}/checks").text_at("items.2.outcome") == "passed"
    expect bench.technician.get("{lab.register("UV-2")}/checks").int_at("items.size") == 0
  })
}

test "only a technician records a check, with all of its readings and no ended_at of their own" {
  with_server(() => {
    bench = Bench.new("UV-1")
    for other in [admin(), copy bench.analyst, lab.add_account("Aud", "auditor")] {
      expect other.post("{bench.path}/checks", good).status() == 403
    }

    expect bench.record(one_peak).text_at("code") == "wrong_readings"
    backdated = good.replace("\{", `{"ended_at":"2027-02-01T00:00:00Z",`)
    expect bench.record(backdated).status() == 400
    expect bench.technician.post("/instruments/99/checks", good).status() == 404
    expect bench.technician.get("/instruments/99/checks").status() == 404
    expect bench.technician.get("{bench.path}/checks").int_at("items.size") == 0
  })
}

test "checks that are recorded at once each end the pending check that the one before left" {
  with_server(() => {
    bench = Bench.new("UV-1")
    statuses = simulate(only: [], () => { tasks.map_index(4, _ => bench.record(good).status()) })

    expect statuses.all(status => status == 201)
    checks = bench.technician.get("{bench.path}/checks")
    var closes_at = moment_at(bench.technician.get(bench.path), "pending_check.closes_at")
    for i in 0..4 {
      expect closes_at == moment_at(checks, "items.{i}.ended_at") + 26h
      closes_at = moment_at(checks, "items.{i}.closes_at")
    }
  })
}

test "an instrument that's out of service misses no more checks, until one is recorded" {
  with_server(() => {
    bench = Bench.new("UV-1")
    _ = bench.check(good)
    expect bench.technician.delete("{bench.path}/pending-check").status() == 403
    move_clock(27h)
    expect admin().delete("{bench.path}/pending-check").status() == 204
    expect admin().get(bench.path).json_at("pending_check") == "null"

    move_clock(24h * 30)
    expect consistently(3s, () => bench.outcomes() == ["passed", "lapsed"])
    expect bench.flag() == "check_expired"

    back_at = bench.check(good)
    expect moment_at(admin().get(bench.path), "pending_check.closes_at") == back_at + 26h
  })
}

// When its pending check is due, and when that closes.
fn pending(bench: Bench) -> (Moment, Moment) {
  shown = admin().get(bench.path)
  (moment_at(shown, "pending_check.due_at"), moment_at(shown, "pending_check.closes_at"))
}

// The last cell of each of its rows in checks.csv.
fn last_cells(bench: Bench) -> List<Text> {
  lines = lines_of(lab.add_account("Aud", "auditor").get("{bench.path}/checks.csv"))[1..]
  lines.map(line => copy (line.cut_last(',').1 else panic("it has one cell")))
}

test "a pass that was measured 8 hours ago has 18 hours left" {
  with_server(() => {
    bench = Bench.new("UV-1")
    at = lab.now() - 8h
    check = bench.record(lab.dated(good, json.encode(at + 5h + 30m).replace("Z", "+05:30")))
    expect check.status() == 201 and moment_at(check, "measured_at") == at
    expect (lab.now() - moment_at(check, "ended_at")).abs() < 1s
    expect not check.json_at("readings").contains("measured_at")
    expect pending(bench) == (at + 24h, at + 26h)
    expect moment_at(admin().get("{bench.path}/checks"), "items.0.measured_at") == at
    expect last_cells(bench) == List<Text>.filled(3, "{at}")

    posted = bench.post()
    expect posted.text_at("status") == "clear" and posted.int_at("check_id") == check.int_at("id")

    // It wasn't on record for a result that was taken meanwhile.
    expect bench.flag(at + 1h) == "never_checked"
  })
}

test "a check whose measured_at is left out, or null, was measured as it's recorded" {
  with_server(() => {
    bench = Bench.new("UV-1")
    for body in [copy good, lab.dated(good, "null")] {
      check = bench.record(body)
      ended_at = moment_at(check, "ended_at")
      expect check.status() == 201 and moment_at(check, "measured_at") == ended_at
      expect pending(bench) == (ended_at + 24h, ended_at + 26h)
    }
  })
}

test "a pass runs out, and the next check lapses, one interval after it was measured" {
  with_server(() => {
    (bench, since) = (Bench.new("UV-1"), checkpoint())
    expect admin().patch(bench.path, `{"allowed_seconds":10}`).status() == 200
    at = lab.now() - 7s
    expect bench.record(measured(good, at)).status() == 201
    expect bench.flag() == "none"
    expect consistently(2s, () => bench.outcomes() == ["passed"])
    wait(at + 11s - lab.now())
    expect bench.outcomes() == ["passed", "lapsed"]

    listed = admin().get("{bench.path}/checks")
    expect moment_at(listed, "items.0.ended_at") == at + 10s
    expect listed.json_at("items.0.measured_at") == "null"
    expect last_cells(bench) == List<Text>.filled(3, "{at}") + [""]
    expect bench.flag(at + 10s) == "none" and bench.flag(at + 10s + 1us) == "check_expired"

    wait(3s)
    mails = since.outgoing_calls("MAIL")
    expect mails.size == 1 and mails[0].contains("lapsed at {at + 10s}")
  })
}

test "a check that's too old, from the future or badly dated is refused, and changes nothing" {
  with_server(() => {
    (bench, since) = (Bench.new("UV-1"), checkpoint())
    (before, now) = (pending(bench), lab.now())
    expect refused_as(bench.record(measured(good, now - 27h))) == "400 too_old"
    for readings in [good, bad_peak] {
      expect refused_as(bench.record(measured(readings, now + 1h))) == "400 in_the_future"
      for said in [
        `"yesterday"`,
        `"2026-01-01T07:00:00"`,
        `"2026-02-30T07:00:00Z"`,
        `"-010000-01-01T00:00:00Z"`,
        `"now"`,
        `""`,
        "1803891600",
      ] {
        refused = bench.record(lab.dated(readings, said))
        expect refused.status() == 400 and refused.text_at("field") == "measured_at"
      }
    }

    expect refused_as(bench.record(measured(one_peak, now + 1h))) == "400 wrong_readings"
    expect bench.technician.post("/instruments/99/checks", measured(good, now + 1h)).status() == 404
    expect bench.outcomes().is_empty() and pending(bench) == before

    expect bench.record(measured(good, now - 25h)).status() == 201
    expect pending(bench) == (now - 1h, now + 1h)
    expect consistently(3s, () => bench.outcomes() == ["passed"])
    expect since.outgoing_calls("MAIL").is_empty()
  })
}

test "a pass has to have been measured after a failure to end it" {
  with_server(() => {
    bench = Bench.new("UV-1")
    at = lab.now() - 1h
    expect bench.record(measured(bad_peak, at)).status() == 201
    expect refused_as(bench.record(measured(good, at - 1h))) == "409 out_of_order"
    expect refused_as(bench.record(measured(good, at))) == "409 out_of_order"
    expect refused_as(bench.record(measured(good, at - 26h))) == "400 too_old"
    expect Bench.new("UV-2").record(measured(good, at - 1h)).status() == 201

    tess = bench.technician.with_header("idempotency-key", "k")
    (path, body) = ("{bench.path}/checks", measured(good, at + 1us))
    (first, again) = (tess.post(path, body), tess.post(path, body))
    expect first.status() == 201 and again.status() == 201 and again.body == first.body
    expect bench.outcomes() == ["failed", "passed"] and bench.post().text_at("status") == "clear"
  })
}

test "a failure that was measured days ago takes effect as it's recorded" {
  with_server(() => {
    (bench, since) = (Bench.new("UV-1"), checkpoint())
    _ = (bench.check(good), bench.post())
    failed_at = bench.check(measured(bad_peak, lab.now() - 72h))
    expect pending(bench) == (failed_at, failed_at + 26h)
    expect consistently(3s, () => bench.outcomes() == ["passed", "failed"])

    mails = since.outgoing_calls("MAIL lead@lab.example")
    expect mails.size == 1 and mails[0].contains("failed at {failed_at}")
    expect mails[0].contains("Results put in doubt: 1")
    expect bench.flag() == "check_failed"

    // The first pass was measured later, though it isn't the last check.
    expect refused_as(bench.record(measured(good, lab.now() - 1h))) == "409 out_of_order"
  })
}

test "a failure is taken however long ago it was measured" {
  with_server(() => {
    bench = Bench.new("UV-1")
    earliest = "0000-01-01T00:00:00.000Z"
    expect bench.record(lab.dated(bad_peak, json.quote(earliest))).text_at("measured_at")
      == earliest
    expect last_cells(bench) == List<Text>.filled(3, earliest)
  })
}

test "a pass that was measured before a lapse is taken, and leaves the lapse and its flags" {
  with_server(() => {
    bench = Bench.new("UV-1")
    at = bench.check(good) + 25h
    move_clock(27h)
    taken_at = moment_at(bench.post(), "taken_at")
    expect bench.record(measured(good, at)).status() == 201
    expect bench.outcomes() == ["passed", "lapsed", "passed"] and pending(bench).1 == at + 26h
    expect bench.flag(taken_at) == "check_expired" and bench.flag() == "none"
  })
}

test "a pass is judged by the profile that the instrument has when it's recorded" {
  with_server(() => {
    bench = Bench.new("UV-1")
    at = lab.now()
    move_clock(2h)
    expect admin().patch(bench.path, `{"allowed_seconds":3600}`).status() == 200
    expect refused_as(bench.record(measured(good, at))) == "400 too_old"

    wider = lab.profile("UV-1").replace("93600", "10800").replace("3000", "4000")
    expect admin().patch(bench.path, wider).status() == 200
    expect bench.record(measured(bad_peak, at)).text_at("outcome") == "passed"
    expect pending(bench) == (at + 3h, at + 3h)
  })
}

test "of checks that are typed at once, no pass ends up after one that was measured later" {
  with_server(() => {
    (bench, now) = (Bench.new("UV-1"), lab.now())
    sent = [(good, 3h), (good, 2h), (good, 2h), (bad_peak, 1h)]
    statuses = simulate(only: [], () => {
      tasks.map_index(4, i => bench.record(measured(sent[i].0, now - sent[i].1)).status())
    })

    expect statuses[3] == 201 and statuses.all(status => status is 201 | 409)
    listed = admin().get("{bench.path}/checks")
    times = List.filled_by(listed.int_at("items.size"), i => {
      moment_at(listed, "items.{i}.measured_at")
    })

    expect times.size == statuses.count(status => status == 201)
    for i in 1..times.size { expect times[i - 1] > times[i] }
    expect bench.flag() == "check_failed"
  })
}

test "a pass is refused from the microsecond that it runs out" {
  noon = Moment.from_seconds(1_800_014_400)
  pass = RecordedCheck { passed: true, measured_at: noon, recorded_at: noon, allowed_seconds: 60 }
  expect refusal(RecordedCheck { ..pass, recorded_at: noon - 1us }, true) == :in_the_future
  expect refusal(pass, false) is none
  expect refusal(RecordedCheck { ..pass, recorded_at: noon + 1m - 1us }, false) is none
  expect refusal(RecordedCheck { ..pass, recorded_at: noon + 1m }, true) == :too_old
}
