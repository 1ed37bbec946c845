import tasks
import server/scenarios { Checkpoint, anonymous, becomes_true, move_clock, wait }
import ./lab {
  Bench, admin, bad_peak, clear, good, ids_in, measured, moment_at, standing_of, with_server,
}

with scenarios

test "a failure puts in doubt its own instrument's results since the last pass" {
  with_server(() => {
    (bench, other) = (Bench.new("UV-1"), Bench.new("UV-2"))
    _ = (bench.check(good), other.check(good), other.post())
    for _ in 0..2 { expect standing_of(bench.post()) == "clear null null" }

    failure = bench.record_failure()
    _ = (bench.post(), bench.check(good), bench.post())
    doubted = "open null {failure}"
    expect bench.standings() == [doubted, doubted, "open check_failed null", "clear null null"]
    expect other.standings() == ["clear null null"]
  })
}

test "a failure reaches back to the last pass, to the microsecond, even for a result posted later" {
  with_server(() => {
    bench = Bench.new("UV-1")
    _ = (bench.check(good), bench.post())
    passed_at = bench.check(good)
    taken_at = moment_at(bench.post(), "taken_at")
    failure = bench.record(bad_peak)
    _ = (bench.check(bad_peak), bench.check(good))
    (doubted, failed_at) = ("open null {failure.int_at("id")}", moment_at(failure, "ended_at"))
    expect bench.standings() == ["clear null null", doubted]

    expect standing_of(bench.post(taken_at)) == doubted
    expect standing_of(bench.post(failed_at)) == doubted
    expect standing_of(bench.post(failed_at + 1us)) == "open check_failed null"
    expect standing_of(bench.post(passed_at)) == "clear null null"
    expect standing_of(bench.post(passed_at + 1us)) == doubted
  })
}

test "a result at the very microsecond of a pass isn't put in doubt by the failure after it" {
  with_server(() => {
    bench = Bench.new("UV-1")
    _ = bench.check(good)
    passed_at = bench.check(good)
    _ = (bench.post(passed_at), bench.post(passed_at + 1us))
    failure = bench.record_failure()
    expect bench.standings() == ["clear null null", "open null {failure}"]
  })
}

test "a lapse puts nothing in doubt, and doesn't shield a result from the failure after it" {
  with_server(() => {
    bench = Bench.new("UV-1")
    expect admin().patch(bench.path, `{"allowed_seconds":2}`).status() == 200
    _ = (bench.check(good), bench.post())
    wait(3s)
    expect bench.outcomes() == ["passed", "lapsed"] and bench.standings() == ["clear null null"]
    expect standing_of(bench.post()) == "open check_expired null"

    failure = bench.record_failure()
    expect bench.standings() == ["open null {failure}", "open check_expired null"]
  })
}

test "no result that races a failure is left clear" {
  with_server(() => {
    bench = Bench.new("UV-1")
    _ = bench.check(good)
    move_clock(1h)
    earlier = lab.now()
    _ = simulate(only: [], () => {
      tasks.all(() => bench.post(earlier), () => bench.check(bad_peak), () => bench.post())
    })

    standings = bench.standings()
    expect standings.size == 2 and standings.has("open null 2")
    expect standings.all(standing => standing is "open null 2" | "open check_failed null")
  })
}

// A time that's after all that has been saved, and before all that's sent next.
fn note_the_time() -> Moment {
  wait(1s)
  noted = lab.now()
  wait(1s)
  noted
}

fn expect_mail_count(failure: Int, count: Int) {
  expect becomes_true(5s, () => Checkpoint {}.outgoing_calls("MAIL").any(mail => {
    mail.contains("Check {failure} of") and mail.contains("Results put in doubt: {count}")
  }))
}

test "a failure that's typed late reaches the results between the passes on either side of it" {
  with_server(() => {
    bench = Bench.new("UV-1")
    (_, _, second, _) = (bench.check(good), bench.post(), bench.check(good), bench.post())
    at = note_the_time()
    (c, third, _, _) = (bench.post(), bench.check(good), bench.post(), bench.check(good))
    failure = bench.record_failure(at)
    doubted = "open null {failure}"
    expect bench.standings() == [clear, doubted, doubted, clear]
    expect_mail_count(failure, 2)

    withdrawal = lab.decision([c.int_at("id")], "withdrawn")
    reviewer = lab.add_account("Rev", "reviewer")
    expect reviewer.post("{bench.path}/decisions", withdrawal).status() == 201
    expect standing_of(bench.post(second)) == clear
    expect standing_of(bench.post(third)) == doubted
    expect standing_of(bench.post(third + 1us)) == clear
  })
}

test "a pass that's typed late doesn't shield a result that was taken after it was measured" {
  with_server(() => {
    bench = Bench.new("UV-1")
    _ = (bench.check(good), bench.post())
    at = note_the_time()
    _ = (bench.post(), bench.check(measured(good, at)))
    expect bench.standings() == [clear, clear]

    failure = bench.record_failure()
    expect bench.standings() == [clear, "open null {failure}"]
    expect_mail_count(failure, 1)
    expect_mail_count(bench.record_failure(at + 1us), 0)
    expect bench.standings() == [clear, "open null {failure}"]
  })
}

test "a failure that was measured before the last pass still reaches the results since that" {
  with_server(() => {
    bench = Bench.new("UV-1")
    _ = bench.check(good)
    at = note_the_time()
    _ = (bench.check(good), bench.post())
    failure = bench.record_failure(at)
    _ = (bench.check(good), bench.post())
    expect bench.standings() == ["open null {failure}", clear]
    expect_mail_count(failure, 1)
  })
}

test "a pass that was measured at the very same time as a failure doesn't end its reach" {
  with_server(() => {
    bench = Bench.new("UV-1")
    _ = (bench.check(good), bench.post())
    at = bench.check(good)
    _ = (bench.post(), bench.check(good), bench.post(), bench.check(good))
    doubted = "open null {bench.record_failure(at)}"
    expect bench.standings() == [doubted, doubted, clear]
  })
}

test "both lists are newest first, and can be narrowed to a status" {
  with_server(() => {
    (bench, other) = (Bench.new("UV-1"), Bench.new("UV-2"))
    _ = (bench.check(good), bench.post(), bench.post(), bench.check(bad_peak), bench.post())
    _ = (bench.check(good), bench.post(), other.post(lab.now() - 1h))
    _ = (other.check(good), other.post())

    (reader, own) = (bench.technician, "{bench.path}/results")
    expect ids_in(reader.get("{own}?status=open")) == [3, 2, 1]
    expect ids_in(reader.get("{own}?status=clear")) == [4]
    expect ids_in(reader.get("/results?status=open")) == [5, 3, 2, 1]
    expect ids_in(reader.get("/results?status=clear")) == [6, 4]
    for path in ["/results", "/results?status="] {
      expect ids_in(reader.get(path)) == [6, 5, 4, 3, 2, 1]
    }

    for i in 0..6 {
      expect reader.get("/results").json_at("items.{i}.decision") == "null"
    }

    expect reader.get("/results?status=open").json_at("items.3")
      == reader.get(own).json_at("items.3")
    for path in [copy own, "/results"] {
      refused = reader.get("{path}?status=flagged")
      expect refused.status() == 400 and refused.text_at("field") == "status"
    }

    expect reader.get("/instruments/99/results?status=open").status() == 404
    expect anonymous().get("/results").status() == 401
  })
}

test "the pages of a status have each of its results once" {
  with_server(() => {
    bench = Bench.new("UV-1")
    for readings in [bad_peak, good, bad_peak, good, good] {
      _ = (bench.check(readings), bench.post())
    }

    for list in ["/results", "{bench.path}/results"] {
      for (status, newest, rest) in [("open", 3, "[2, 1]"), ("clear", 5, "[4]")] {
        first = bench.analyst.get("{list}?status={status}&limit=1")
        second = bench.analyst.get("{list}?status={status}&after={first.text_at("next")}")
        expect ids_in(first) == [newest] and "{ids_in(second)}" == rest
      }
    }
  })
}
