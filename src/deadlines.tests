import tasks
import server/scenarios {
  becomes_true, checkpoint, consistently, kill, move_clock, set_peer, start, wait,
}
import ./lab { Bench, admin, good, measured, moment_at, one_peak, with_server }

with scenarios

test "a check lapses as its window closes, and not before" {
  with_server(() => {
    bench = Bench.new("UV-1")
    deadline = bench.check(good) + 26h
    move_clock(deadline - 5s - lab.now())
    expect consistently(3s, () => bench.outcomes() == ["passed"])
    expect becomes_true(5s, () => bench.outcomes() == ["passed", "lapsed"])

    lapse = admin().get("{bench.path}/checks")
    expect moment_at(lapse, "items.0.ended_at") == deadline
    expect lapse.json_at("items.0.readings") == "null"
    expect lapse.json_at("items.0.measured_at") == "null"
    expect moment_at(admin().get(bench.path), "pending_check.closes_at") == deadline + 24h
    expect bench.flag() == "check_expired"
  })
}

test "a check that's recorded in time doesn't lapse" {
  with_server(() => {
    bench = Bench.new("UV-1")
    for _ in 0..3 {
      move_clock(25h)
      _ = bench.check(good)
    }

    expect consistently(3s, () => bench.outcomes() == ["passed", "passed", "passed"])
  })
}

test "each day that's missed while the service is down is a lapse" {
  with_server(() => {
    bench = Bench.new("UV-1")
    kill()
    move_clock(26h + 24h * 2 + 1h)
    start([])
    expect becomes_true(5s, () => bench.outcomes() == ["lapsed", "lapsed", "lapsed"])
    expect bench.flag() == "never_checked"
  })
}

test "a late check that races the deadline's job leaves exactly one lapse" {
  with_server(() => {
    bench = Bench.new("UV-1")
    move_clock(27h)
    _ = simulate(only: [], () => bench.check(good))
    expect consistently(2s, () => bench.outcomes() == ["lapsed", "passed"])
  })
}

test "a result that's posted after the deadline doesn't leave the lapse to the job" {
  with_server(() => {
    bench = Bench.new("UV-1")
    _ = bench.check(good)
    move_clock(27h)
    expect bench.flag() == "check_expired"
    expect bench.outcomes() == ["passed", "lapsed"]
    expect consistently(2s, () => bench.outcomes() == ["passed", "lapsed"])
  })
}

// Each client repeats `send` from just before the instrument's deadline until the lapse has had a
// second to be saved. Another program has first locked the instruments in `locked`.
fn expect_lapse_despite(
  bench: Bench,
  clients: Size = 12,
  locked: [Int] = [],
  send: concurrent fn(Int),
) {
  (before, since) = (admin().get(bench.path), checkpoint())
  deadline = moment_at(before, "pending_check.closes_at")
  move_clock(deadline - 1s - lab.now())
  _ = tasks.all(
    () => if not locked.is_empty() {
      lab.execute_slowly("update instrument set name = name where id = any({locked})", 2500ms)
    },
    () => tasks.each_index(clients, client => {
      wait(500ms)
      while lab.now() < deadline + 1200ms { send(client) }
    }),
    () => {
      wait(deadline + 1s - lab.now())
      expect bench.outcomes() == ["lapsed"]
    },
  )

  wait(2s)
  expect bench.outcomes() == ["lapsed"]
  expect since.outgoing_calls("MAIL").count(mail => mail.contains("of UV-1 lapsed")) == 1
  expect moment_at(admin().get("{bench.path}/checks"), "items.0.ended_at") == deadline
  expect admin().get("{bench.path}/results").int_at("items.size") == 0
  expect admin().get(bench.path).json_at("profile") == before.json_at("profile")
}

test "results that are refused, nonstop, don't hold back a lapse" {
  with_server(() => {
    bench = Bench.new("UV-1")
    expect_lapse_despite(bench, _ => {
      expect bench.post(lab.now() + 1h).text_at("code") == "in_the_future"
    })
  })
}

test "checks and changes that are refused, nonstop, don't hold back a lapse" {
  with_server(() => {
    bench = Bench.new("UV-1")
    move_clock(1h)
    _ = lab.register("UV-2")
    expect_lapse_despite(bench, client => {
      if client < 6 {
        refused = bench.record(one_peak)
        expect refused.text_at("code") == "wrong_readings"
      } else {
        expect admin().patch(bench.path, `{"name":"UV-2"}`).status() == 409
      }
    })
  })
}

test "decisions that are refused, nonstop, don't hold back a lapse" {
  with_server(() => {
    (bench, reviewer) = (Bench.new("UV-1"), lab.add_account("Rev", "reviewer"))
    expect_lapse_despite(bench, 24, _ => {
      expect reviewer.post("{bench.path}/decisions", lab.decision([1], "accepted")).status() == 404
    })
  })
}

test "a result that was refused after a deadline is taken once its time has come" {
  with_server(() => {
    bench = Bench.new("UV-1")
    move_clock(27h)
    analyst = bench.analyst.with_header("idempotency-key", "k")
    (path, early) = ("{bench.path}/results", lab.sample(lab.now() + 1m))
    expect analyst.post(path, early).text_at("code") == "in_the_future"
    move_clock(1m)
    expect analyst.post(path, early).status() == 201
    expect bench.outcomes() == ["lapsed"]
  })
}

test "a lapse is just as prompt after the database has been down" {
  set_time_limit(5m)
  with_server(() => {
    bench = Bench.new("UV-1")
    set_peer("sql", :down)
    wait(2m)
    set_peer("sql", :ok)
    wait(10s)
    expect_lapse_despite(bench, client => Stream.from_the_future.send(bench, bench.path, client))
  })
}

// Requests that end at each stage of a write: the sign-in, the role, the idempotency key, the
// handler, the database's constraints and the commit.
type Stream =
  | unknown_token
  | wrong_role
  | under_one_key
  | from_the_future
  | reading_left_out
  | pass_too_old
  | bad_address
  | swapping_names
  | accepted

fn Stream.send(self, bench: Bench, path: Str, client: Int) {
  (results, ahead) = ("{path}/results", lab.sample(lab.now() + 1h))
  (reply, status) = match self {
    :unknown_token => (lab.with_token("Eve", "one that nobody issued").post(results, ahead), 401)
    :wrong_role => (bench.technician.post(results, ahead), 403)
    :under_one_key => (bench.analyst.with_header("idempotency-key", "k").post(results, ahead), 400)
    :from_the_future => (bench.analyst.post(results, ahead), 400)
    :reading_left_out => (bench.technician.post("{path}/checks", one_peak), 400)
    :pass_too_old => (bench.technician.post("{path}/checks", measured(good, lab.now() - 27h)), 400)
    :bad_address => (admin().patch(path, `{"lead_email":"nobody"}`), 400)
    :swapping_names => {
      (id, other) = if client % 2 == 0 { (1, 2) } else { (2, 1) }
      (admin().patch("/instruments/{id}", "\{\"name\":\"UV-{other}\"}"), 409)
    }
    :accepted => (admin().patch(path, `{"lead_email":"lead@lab.example"}`), 200)
  }

  expect reply.status() == status
}

type Target = itself | another | another_that_is_locked

// 24 clients are more than the server has connections to the database.
test "no stream of requests holds back a lapse, whichever instrument it's for" {
  set_time_limit(5m)
  (stream, target) = (each(Stream.all), each(Target.all))
  with_server(() => {
    bench = Bench.new("UV-1")
    move_clock(1h)
    other = lab.register("UV-2")
    path = if target is :itself { bench.path } else { other }
    locked: List<Int> = if target is :another_that_is_locked { [2] } else { [] }
    expect_lapse_despite(bench, 24, locked, client => stream.send(bench, path, client))
  })
}

test "overdue instruments that another program has locked hold back no other's lapse" {
  set_time_limit(5m)
  (locked, clients) = each((1, 12), (20, 0))
  with_server(() => {
    for i in 0..locked { _ = lab.register("Locked {i}") }
    bench = Bench.new("UV-1")
    ids = List.filled_by(locked, i => i + 1)
    expect_lapse_despite(bench, clients, ids, client => {
      Stream.from_the_future.send(bench, bench.path, client)
    })
  })
}
