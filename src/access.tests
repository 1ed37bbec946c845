// The first three tests find the routes by themselves, so they cover any that's added later.
import tasks
import server/access_test { Customer }
import server/request_search
import server/scenarios {
  PeerResponse, anonymous, becomes_true, consistently, served_routes, set_peer, wait,
}
import server/test_db
import ./lab { Bench, admin, with_server }

with scenarios

// There's one laboratory, so this adds an instrument with some history, and someone in each role.
fn set_up_bench(name: Str) -> Customer {
  path = lab.register(name)
  technician = lab.add_account("{name} technician", "technician")
  analyst = lab.add_account("{name} analyst", "analyst")
  auditor = lab.add_account("{name} auditor", "auditor")
  reviewer = lab.add_account("{name} reviewer", "reviewer")
  manager = lab.add_account("{name} admin", "admin")
  bench = Bench { path, technician, analyst }
  _ = bench.check(lab.good)
  doubted = bench.post().int_at("id")
  _ = bench.check(lab.bad_peak)
  flagged = bench.post().int_at("id")
  _ = (bench.post(), bench.check(lab.good))  // That result stays open.
  repeat = lab.repeated(doubted, bench.post().int_at("id"), lab.revise)
  _ = bench.check(lab.good)

  // The tests can't make up these requests, so they need one of each to copy. Without
  // `revise`, a decision only works once, so decisions.tests tries that form as each role.
  decision = lab.decision([doubted, flagged], "accepted", "{name} is content", lab.revise)
  for body in [decision, repeat] {
    expect reviewer.post("{path}/decisions", body).status() == 201
  }

  spare = admin().post("/accounts", "\{\"name\":\"{name} spare\",\"role\":\"auditor\"}")
  expect manager.post("/accounts/{spare.int_at("id")}/token", "").status() == 201
  two_levels = lab.profile("{name} 2")
    .replace(`0.01}`, `0.01},{"wavelength_pm":313000,"certified":0.292,"tolerance":0.01}`)
  second = "/instruments/{manager.post("/instruments", two_levels).int_at("id")}"
  failure = lab.good.replace("0.758", "0.758,0.7")
  for body in [copy failure, lab.measured(failure, lab.now() - 1h)] {
    expect technician.post("{second}/checks", body).status() == 201
  }

  reads = "/instruments /instruments/:id /instruments/:id/checks /instruments/:id/results /results"
  downloads =
    "/instruments/:id/flags.csv /instruments/:id/checks.csv /instruments/:id/decisions.csv"
  Customer {
    people: [manager, technician, analyst, reviewer, auditor],
    refused: [
      (technician, "POST PUT PATCH DELETE /* except /instruments/:id/checks"),
      (analyst, "POST PUT PATCH DELETE /* except /instruments/:id/results"),
      (reviewer, "POST PUT PATCH DELETE /* except /instruments/:id/decisions"),
      (manager, "POST /instruments/:id/decisions"),
      (auditor, "POST PUT PATCH DELETE /*"),
      (technician, "GET /* except {reads}"),
      (analyst, "GET /* except {reads}"),
      (reviewer, "GET /* except {reads}"),
      (auditor, "GET /* except {reads} {downloads}"),
      (manager, "GET /* except {reads} /accounts"),
    ],
    never_changes: [
      (
        [manager, analyst, reviewer, auditor],
        "select * from daily_check where outcome <> 'lapsed'",
      ),
      ([manager, technician, reviewer, auditor], "select * from sample_result"),
      ([manager, technician, analyst, auditor], "select * from decision"),
      ([manager, technician, analyst, auditor], "select * from review where status <> 'open'"),
      ([technician, analyst, reviewer, auditor], "select account::text from account"),
      (
        [technician, analyst, reviewer, auditor],
        "select id, name, lead_email, allowed_seconds, standards, due_at is null from instrument",
      ),
    ],
  }
}

test "no route lets one role do another's work" {
  set_time_limit(5m)
  access_test.run(with_server, set_up_bench, [:shared("/*")], read_rows: test_db.rows)
}

test "no request breaks a rule of the database's, or gets a 500" (seed: request_search.Seed) {
  set_time_limit(5m)
  request_search.run(with_server, seed, set_up_bench, requests: 50)
}

test "no route writes for a token that's replaced while its request is on the way" {
  with_server(() => {
    for (method, pattern) in served_routes().filter(route => route.0 != "GET") {
      var statuses = List<Int>()
      for role in ["admin", "technician", "analyst", "reviewer"] {
        account = admin().post("/accounts", "\{\"name\":\"Eve\",\"role\":\"{role}\"}")
        eve = lab.with_token("Eve", account.text_at("token")).with_slow_body(500ms)
        (reply, _) = tasks.all(
          () => eve.call(method, pattern.replace(":id", "1"), "\{ }"),
          () => {
            wait(200ms)
            expect admin().post("/accounts/{account.int_at("id")}/token", "").status() == 201
          },
        )

        statuses.push(reply.status())
      }

      // The route's own role is refused for its token, before its path or its body is looked at.
      expect statuses.has(401) and statuses.all(status => status is 401 | 403)
    }
  })
}

test "an admin who races to renew their own token is still shut out" {
  with_server(() => {
    eve = lab.add_account("Eve", "admin")
    (_, replaced) = simulate(only: [], () => {
      tasks.all(
        () => eve.post("/accounts/2/token", ""),
        () => admin().post("/accounts/2/token", ""),
      )
    })

    // An account has one token, so it isn't one that Eve was given.
    expect lab.with_token("Ada", replaced.text_at("token")).get("/accounts").status() == 200
  })
}
