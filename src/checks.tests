import json
import tasks
import server/scenarios {
  Reply, becomes_true, checkpoint, consistently, kill, move_clock, set_peer, start, wait,
}
import ./lab { Bench, admin, bad_absorbance, bad_peak, good, measured, moment_at, with_server }

with scenarios

const one_peak: Str = `{"holmium_pm":[241130],"dichromate":[0.748]}`

test "a pass schedules tomorrow's check, and a failure asks for another at once" {
  with_server(() => {
    (path, tess) = (lab.register("UV-1"), lab.add_account("Tess", "technician"))
    for (readings, outcome, halves, due_in) in [
      (good, "passed", "true true", 24h),
      (bad_peak, "failed", "false true", 0s),
      (bad_absorbance, "failed", "true false", 0s),
    ] {
      move_clock(1h)
      closed_at = moment_at(tess.get(path), "pending_check.closes_at")
      check = tess.post("{path}/checks", readings)
      expect check.status() == 201 and check.text_at("outcome") == outcome
      expect "{check.json_at("wavelength_passed")} {check.json_at("photometric_passed")}" == halves
      expect moment_at(check, "closes_at") == closed_at

      (ended_at, shown) = (moment_at(check, "ended_at"), tess.get(path))
      expect (lab.now() - ended_at).abs() < 1s and moment_at(check, "measured_at") == ended_at
      expect moment_at(shown, "pending_check.due_at") == ended_at + due_in
      expect moment_at(shown, "pending_check.closes_at") == ended_at + 26h
    }

    expect tess.get("{path}/checks").text_at("items.2.outcome") == "passed"
    expect tess.get("{lab.register("UV-2")}/checks").int_at("items.size") == 0
  })
}

test "only a technician records a check, with all of its readings and no ended_at of their own" {
  with_server(() => {
    (path, tess) = (lab.register("UV-1"), lab.add_account("Tess", "technician"))
    for other in [admin(), lab.add_account("Ana", "analyst"), lab.add_account("Aud", "auditor")] {
      expect other.post("{path}/checks", good).status() == 403
    }

    expect tess.post("{path}/checks", one_peak).text_at("code") == "wrong_readings"
    backdated = good.replace("\{", `{"ended_at":"2027-02-01T00:00:00Z",`)
    expect tess.post("{path}/checks", backdated).status() == 400
    expect tess.post("/instruments/99/checks", good).status() == 404
    expect tess.get("/instruments/99/checks").status() == 404
    expect tess.get("{path}/checks").int_at("items.size") == 0
  })
}

test "checks that are recorded at once each end the pending check that the one before left" {
  with_server(() => {
    (path, tess) = (lab.register("UV-1"), lab.add_account("Tess", "technician"))
    statuses = simulate(only: [], () => {
      tasks.map_index(4, _ => tess.post("{path}/checks", good).status())
    })

    expect statuses.all(status => status == 201)
    checks = tess.get("{path}/checks")
    var closes_at = moment_at(tess.get(path), "pending_check.closes_at")
    for i in 0..4 {
      expect closes_at == moment_at(checks, "items.{i}.ended_at") + 26h
      closes_at = moment_at(checks, "items.{i}.closes_at")
    }
  })
}

test "no check is recorded while the clock is far behind the last one" {
  with_server(() => {
    (path, tess) = (lab.register("UV-1"), lab.add_account("Tess", "technician"))
    first = moment_at(tess.post("{path}/checks", good), "ended_at")
    move_clock(-30s)
    expect moment_at(tess.post("{path}/checks", good), "ended_at") == first + 1us
    move_clock(-1h)
    refused = tess.post("{path}/checks", good)
    expect refused.status() == 503 and refused.text_at("code") == "clock_went_back"
  })
}

test "a clock that was far ahead leaves its lapses, and shuts the instrument until it catches up" {
  with_server(() => {
    bench = Bench.new("UV-1")
    move_clock(24h * 3)
    wait(1s)
    move_clock(-24h * 3)
    expect bench.outcomes() == ["lapsed", "lapsed"]
    expect bench.post().text_at("code") == "clock_went_back"
    expect admin().patch(bench.path, `{"name":"Old"}`).text_at("code") == "clock_went_back"
    expect Bench.new("UV-1 again").flag() == "never_checked"

    move_clock(24h * 3)
    expect bench.flag() == "never_checked" and bench.outcomes() == ["lapsed", "lapsed"]
  })
}

test "a check lapses as its window closes, and not before" {
  with_server(() => {
    bench = Bench.new("UV-1")
    deadline = bench.check(good) + 26h
    move_clock(deadline - 5s - lab.now())
    expect consistently(3s, () => bench.outcomes() == ["passed"])
    expect becomes_true(5s, () => bench.outcomes() == ["passed", "lapsed"])

    lapse = admin().get("{bench.path}/checks")
    expect moment_at(lapse, "items.0.ended_at") == deadline
    expect lapse.json_at("items.0.readings") == "null"
    expect lapse.json_at("items.0.measured_at") == "null"
    expect moment_at(admin().get(bench.path), "pending_check.closes_at") == deadline + 24h
    expect bench.flag() == "check_expired"
  })
}

test "a check that's recorded in time doesn't lapse" {
  with_server(() => {
    bench = Bench.new("UV-1")
    for _ in 0..3 {
      move_clock(25h)
      _ = bench.check(good)
    }

    expect consistently(3s, () => bench.outcomes() == ["passed", "passed", "passed"])
  })
}

test "each day that's missed while the service is down is a lapse" {
  with_server(() => {
    bench = Bench.new("UV-1")
    kill()
    move_clock(26h + 24h * 2 + 1h)
    start([])
    expect becomes_true(5s, () => bench.outcomes() == ["lapsed", "lapsed", "lapsed"])
    expect bench.flag() == "never_checked"
  })
}

test "a late check that races the deadline's job leaves exactly one lapse" {
  with_server(() => {
    bench = Bench.new("UV-1")
    move_clock(27h)
    _ = simulate(only: [], () => bench.check(good))
    expect consistently(2s, () => bench.outcomes() == ["lapsed", "passed"])
  })
}

test "a result that's posted after the deadline doesn't leave the lapse to the job" {
  with_server(() => {
    bench = Bench.new("UV-1")
    _ = bench.check(good)
    move_clock(27h)
    expect bench.flag() == "check_expired"
    expect bench.outcomes() == ["passed", "lapsed"]
    expect consistently(2s, () => bench.outcomes() == ["passed", "lapsed"])
  })
}

test "an instrument that's out of service misses no more checks, until one is recorded" {
  with_server(() => {
    bench = Bench.new("UV-1")
    _ = bench.check(good)
    expect bench.technician.delete("{bench.path}/pending-check").status() == 403
    move_clock(27h)
    expect admin().delete("{bench.path}/pending-check").status() == 204
    expect admin().get(bench.path).json_at("pending_check") == "null"

    move_clock(24h * 30)
    expect consistently(3s, () => bench.outcomes() == ["passed", "lapsed"])
    expect bench.flag() == "check_expired"

    back_at = bench.check(good)
    expect moment_at(admin().get(bench.path), "pending_check.closes_at") == back_at + 26h
  })
}

// When its pending check is due, and when that closes.
fn pending(bench: Bench) -> (Moment, Moment) {
  shown = admin().get(bench.path)
  (moment_at(shown, "pending_check.due_at"), moment_at(shown, "pending_check.closes_at"))
}

// As in "400 too_old".
fn refused_as(reply: Reply) -> Text { "{reply.status()} {reply.text_at("code")}" }

// The last cell of each of its rows in checks.csv.
fn last_cells(bench: Bench) -> List<Text> {
  lines = lab.add_account("Aud", "auditor").get("{bench.path}/checks.csv").body.lines()[1..]
  lines.map(line => line.cut_last(',').1?.replace("\"", "") else panic("it has one cell"))
}

test "a pass that was measured 8 hours ago has 18 hours left" {
  with_server(() => {
    bench = Bench.new("UV-1")
    at = lab.now() - 8h
    check = bench.record(lab.dated(good, json.encode(at + 5h + 30m).replace("Z", "+05:30")))
    expect check.status() == 201 and moment_at(check, "measured_at") == at
    expect (lab.now() - moment_at(check, "ended_at")).abs() < 1s
    expect not check.json_at("readings").contains("measured_at")
    expect pending(bench) == (at + 24h, at + 26h)
    expect moment_at(admin().get("{bench.path}/checks"), "items.0.measured_at") == at
    expect last_cells(bench) == List<Text>.filled(3, "{at}")

    posted = bench.post()
    expect posted.text_at("status") == "clear" and posted.int_at("check_id") == check.int_at("id")

    // It wasn't on record for a result that was taken meanwhile.
    expect bench.flag(at + 1h) == "never_checked"
  })
}

test "a check whose measured_at is left out, or null, was measured as it's recorded" {
  with_server(() => {
    bench = Bench.new("UV-1")
    for body in [copy good, lab.dated(good, "null")] {
      check = bench.record(body)
      ended_at = moment_at(check, "ended_at")
      expect check.status() == 201 and moment_at(check, "measured_at") == ended_at
      expect pending(bench) == (ended_at + 24h, ended_at + 26h)
    }
  })
}

test "a pass runs out, and the next check lapses, one interval after it was measured" {
  with_server(() => {
    (bench, since) = (Bench.new("UV-1"), checkpoint())
    expect admin().patch(bench.path, `{"allowed_seconds":10}`).status() == 200
    at = lab.now() - 7s
    expect bench.record(measured(good, at)).status() == 201
    expect bench.flag() == "none"
    expect consistently(2s, () => bench.outcomes() == ["passed"])
    wait(at + 11s - lab.now())
    expect bench.outcomes() == ["passed", "lapsed"]

    listed = admin().get("{bench.path}/checks")
    expect moment_at(listed, "items.0.ended_at") == at + 10s
    expect listed.json_at("items.0.measured_at") == "null"
    expect last_cells(bench) == List<Text>.filled(3, "{at}") + [""]
    expect bench.flag(at + 10s) == "none" and bench.flag(at + 10s + 1us) == "check_expired"

    wait(3s)
    mails = since.outgoing_calls("MAIL")
    expect mails.size == 1 and mails[0].contains("lapsed at {at + 10s}")
  })
}

test "a check that's too old, from the future or badly dated is refused, and changes nothing" {
  with_server(() => {
    (bench, since) = (Bench.new("UV-1"), checkpoint())
    (before, now) = (pending(bench), lab.now())
    expect refused_as(bench.record(measured(good, now - 27h))) == "400 too_old"
    for readings in [good, bad_peak] {
      expect refused_as(bench.record(measured(readings, now + 1h))) == "400 in_the_future"
      for said in [
        `"yesterday"`,
        `"2026-01-01T07:00:00"`,
        `"2026-02-30T07:00:00Z"`,
        `"-010000-01-01T00:00:00Z"`,
        `"now"`,
        `""`,
        "1803891600",
      ] {
        refused = bench.record(lab.dated(readings, said))
        expect refused.status() == 400 and refused.text_at("field") == "measured_at"
      }
    }

    expect refused_as(bench.record(measured(one_peak, now + 1h))) == "400 wrong_readings"
    expect bench.technician.post("/instruments/99/checks", measured(good, now + 1h)).status() == 404
    expect bench.outcomes().is_empty() and pending(bench) == before

    expect bench.record(measured(good, now - 25h)).status() == 201
    expect pending(bench) == (now - 1h, now + 1h)
    expect consistently(3s, () => bench.outcomes() == ["passed"])
    expect since.outgoing_calls("MAIL").is_empty()
  })
}

test "a pass has to have been measured after a failure to end it" {
  with_server(() => {
    bench = Bench.new("UV-1")
    at = lab.now() - 1h
    expect bench.record(measured(bad_peak, at)).status() == 201
    expect refused_as(bench.record(measured(good, at - 1h))) == "409 out_of_order"
    expect refused_as(bench.record(measured(good, at))) == "409 out_of_order"
    expect refused_as(bench.record(measured(good, at - 26h))) == "400 too_old"
    expect Bench.new("UV-2").record(measured(good, at - 1h)).status() == 201

    tess = bench.technician.with_header("idempotency-key", "k")
    (path, body) = ("{bench.path}/checks", measured(good, at + 1us))
    (first, again) = (tess.post(path, body), tess.post(path, body))
    expect first.status() == 201 and again.status() == 201 and again.body == first.body
    expect bench.outcomes() == ["failed", "passed"] and bench.post().text_at("status") == "clear"
  })
}

test "a failure that was measured days ago takes effect as it's recorded" {
  with_server(() => {
    (bench, since) = (Bench.new("UV-1"), checkpoint())
    _ = (bench.check(good), bench.post())
    failed_at = bench.check(measured(bad_peak, lab.now() - 72h))
    expect pending(bench) == (failed_at, failed_at + 26h)
    expect consistently(3s, () => bench.outcomes() == ["passed", "failed"])

    mails = since.outgoing_calls("MAIL lead@lab.example")
    expect mails.size == 1 and mails[0].contains("failed at {failed_at}")
    expect mails[0].contains("Results put in doubt: 1")
    expect bench.flag() == "check_failed"

    // The first pass was measured later, though it isn't the last check.
    expect refused_as(bench.record(measured(good, lab.now() - 1h))) == "409 out_of_order"
  })
}

test "a failure is taken however long ago it was measured" {
  with_server(() => {
    bench = Bench.new("UV-1")
    earliest = "0000-01-01T00:00:00.000Z"
    expect bench.record(lab.dated(bad_peak, json.quote(earliest))).text_at("measured_at")
      == earliest
    expect last_cells(bench) == List<Text>.filled(3, earliest)
  })
}

test "a pass that was measured before a lapse is taken, and leaves the lapse and its flags" {
  with_server(() => {
    bench = Bench.new("UV-1")
    at = bench.check(good) + 25h
    move_clock(27h)
    taken_at = moment_at(bench.post(), "taken_at")
    expect bench.record(measured(good, at)).status() == 201
    expect bench.outcomes() == ["passed", "lapsed", "passed"] and pending(bench).1 == at + 26h
    expect bench.flag(taken_at) == "check_expired" and bench.flag() == "none"
  })
}

test "a pass is judged by the profile that the instrument has when it's recorded" {
  with_server(() => {
    bench = Bench.new("UV-1")
    at = lab.now()
    move_clock(2h)
    expect admin().patch(bench.path, `{"allowed_seconds":3600}`).status() == 200
    expect refused_as(bench.record(measured(good, at))) == "400 too_old"

    wider = lab.profile("UV-1").replace("93600", "10800").replace("3000", "4000")
    expect admin().patch(bench.path, wider).status() == 200
    expect bench.record(measured(bad_peak, at)).text_at("outcome") == "passed"
    expect pending(bench) == (at + 3h, at + 3h)
  })
}

test "of checks that are typed at once, no pass ends up after one that was measured later" {
  with_server(() => {
    (bench, now) = (Bench.new("UV-1"), lab.now())
    sent = [(good, 3h), (good, 2h), (good, 2h), (bad_peak, 1h)]
    statuses = simulate(only: [], () => {
      tasks.map_index(4, i => bench.record(measured(sent[i].0, now - sent[i].1)).status())
    })

    expect statuses[3] == 201 and statuses.all(status => status is 201 | 409)
    listed = admin().get("{bench.path}/checks")
    times = List.filled_by(listed.int_at("items.size"), i => {
      moment_at(listed, "items.{i}.measured_at")
    })

    expect times.size == statuses.count(status => status == 201)
    for i in 1..times.size { expect times[i - 1] > times[i] }
    expect bench.flag() == "check_failed"
  })
}

test "a pass is refused from the microsecond that it runs out" {
  noon = Moment.from_seconds(1_800_014_400)
  pass = RecordedCheck { passed: true, measured_at: noon, recorded_at: noon, allowed_seconds: 60 }
  expect refusal(RecordedCheck { ..pass, recorded_at: noon - 1us }, true) == :in_the_future
  expect refusal(pass, false) is none
  expect refusal(RecordedCheck { ..pass, recorded_at: noon + 1m - 1us }, false) is none
  expect refusal(RecordedCheck { ..pass, recorded_at: noon + 1m }, true) == :too_old
}

// Each client repeats `send` from just before the instrument's deadline until the lapse has had a
// second to be saved. Another program has first locked the instruments in `locked`.
fn expect_lapse_despite(
  bench: Bench,
  clients: Size = 12,
  locked: [Int] = [],
  send: concurrent fn(Int),
) {
  (before, since) = (admin().get(bench.path), checkpoint())
  deadline = moment_at(before, "pending_check.closes_at")
  move_clock(deadline - 1s - lab.now())
  _ = tasks.all(
    () => if not locked.is_empty() {
      lab.execute_slowly("update instrument set name = name where id = any({locked})", 2500ms)
    },
    () => tasks.each_index(clients, client => {
      wait(500ms)
      while lab.now() < deadline + 1200ms { send(client) }
    }),
    () => {
      wait(deadline + 1s - lab.now())
      expect bench.outcomes() == ["lapsed"]
    },
  )

  wait(2s)
  expect bench.outcomes() == ["lapsed"]
  expect since.outgoing_calls("MAIL").count(mail => mail.contains("of UV-1 lapsed")) == 1
  expect moment_at(admin().get("{bench.path}/checks"), "items.0.ended_at") == deadline
  expect admin().get("{bench.path}/results").int_at("items.size") == 0
  expect admin().get(bench.path).json_at("profile") == before.json_at("profile")
}

test "results that are refused, nonstop, don't hold back a lapse" {
  with_server(() => {
    bench = Bench.new("UV-1")
    expect_lapse_despite(bench, _ => {
      expect bench.post(lab.now() + 1h).text_at("code") == "in_the_future"
    })
  })
}

test "checks and changes that are refused, nonstop, don't hold back a lapse" {
  with_server(() => {
    bench = Bench.new("UV-1")
    move_clock(1h)
    _ = lab.register("UV-2")
    expect_lapse_despite(bench, client => {
      if client < 6 {
        refused = bench.technician.post("{bench.path}/checks", one_peak)
        expect refused.text_at("code") == "wrong_readings"
      } else {
        expect admin().patch(bench.path, `{"name":"UV-2"}`).status() == 409
      }
    })
  })
}

test "decisions that are refused, nonstop, don't hold back a lapse" {
  with_server(() => {
    (bench, reviewer) = (Bench.new("UV-1"), lab.add_account("Rev", "reviewer"))
    expect_lapse_despite(bench, 24, _ => {
      expect reviewer.post("{bench.path}/decisions", lab.decision([1], "accepted")).status() == 404
    })
  })
}

test "a result that was refused after a deadline is taken once its time has come" {
  with_server(() => {
    bench = Bench.new("UV-1")
    move_clock(27h)
    analyst = bench.analyst.with_header("idempotency-key", "k")
    (path, early) = ("{bench.path}/results", lab.sample(lab.now() + 1m))
    expect analyst.post(path, early).text_at("code") == "in_the_future"
    move_clock(1m)
    expect analyst.post(path, early).status() == 201
    expect bench.outcomes() == ["lapsed"]
  })
}

test "a lapse is just as prompt after the database has been down" {
  set_time_limit(5m)
  with_server(() => {
    bench = Bench.new("UV-1")
    set_peer("sql", :down)
    wait(2m)
    set_peer("sql", :ok)
    wait(10s)
    expect_lapse_despite(bench, client => Stream.from_the_future.send(bench, bench.path, client))
  })
}

// Requests that end at each stage of a write: the sign-in, the role, the idempotency key, the
// handler, the database's constraints and the commit.
type Stream =
  | unknown_token
  | wrong_role
  | under_one_key
  | from_the_future
  | reading_left_out
  | pass_too_old
  | bad_address
  | swapping_names
  | accepted

fn Stream.send(self, bench: Bench, path: Str, client: Int) {
  (results, ahead) = ("{path}/results", lab.sample(lab.now() + 1h))
  (reply, status) = match self {
    :unknown_token => (lab.with_token("Eve", "one that nobody issued").post(results, ahead), 401)
    :wrong_role => (bench.technician.post(results, ahead), 403)
    :under_one_key => (bench.analyst.with_header("idempotency-key", "k").post(results, ahead), 400)
    :from_the_future => (bench.analyst.post(results, ahead), 400)
    :reading_left_out => (bench.technician.post("{path}/checks", one_peak), 400)
    :pass_too_old => (bench.technician.post("{path}/checks", measured(good, lab.now() - 27h)), 400)
    :bad_address => (admin().patch(path, `{"lead_email":"nobody"}`), 400)
    :swapping_names => {
      (id, other) = if client % 2 == 0 { (1, 2) } else { (2, 1) }
      (admin().patch("/instruments/{id}", "\{\"name\":\"UV-{other}\"}"), 409)
    }
    :accepted => (admin().patch(path, `{"lead_email":"lead@lab.example"}`), 200)
  }

  expect reply.status() == status
}

type Target = itself | another | another_that_is_locked

// 24 clients are more than the server has connections to the database.
test "no stream of requests holds back a lapse, whichever instrument it's for" {
  set_time_limit(5m)
  (stream, target) = (each(Stream.all), each(Target.all))
  with_server(() => {
    bench = Bench.new("UV-1")
    move_clock(1h)
    other = lab.register("UV-2")
    path = if target is :itself { bench.path } else { other }
    locked: List<Int> = if target is :another_that_is_locked { [2] } else { [] }
    expect_lapse_despite(bench, 24, locked, client => stream.send(bench, path, client))
  })
}

test "overdue instruments that another program has locked hold back no other's lapse" {
  set_time_limit(5m)
  (locked, clients) = each((1, 12), (20, 0))
  with_server(() => {
    for i in 0..locked { _ = lab.register("Locked {i}") }
    bench = Bench.new("UV-1")
    ids = List.filled_by(locked, i => i + 1)
    expect_lapse_despite(bench, clients, ids, client => {
      Stream.from_the_future.send(bench, bench.path, client)
    })
  })
}
