import tasks
import server/scenarios { Reply, move_clock, set_peer, wait }
import ./lab { Bench, admin, bad_absorbance, bad_peak, good, moment_at, refused_as, with_server }

with scenarios

test "a result is flagged until its own instrument passes, and again once that fails or expires" {
  with_server(() => {
    (bench, other) = (Bench.new("UV-1"), Bench.new("UV-2"))
    _ = other.check(good)
    expect bench.flag() == "never_checked"
    for failure in [bad_peak, bad_absorbance] {
      _ = bench.check(good)
      expect bench.flag() == "none"
      _ = bench.check(failure)
      expect bench.flag() == "check_failed" and other.flag() == "none"
    }

    move_clock(27h)
    expect bench.flag() == "check_failed" and other.flag() == "check_expired"
  })
}

test "a result goes by when it was taken, to the microsecond" {
  with_server(() => {
    bench = Bench.new("UV-1")
    passed_at = bench.check(good)
    move_clock(30h)
    failed_at = bench.check(bad_peak)
    move_clock(1s)
    expect bench.flag(passed_at) == "never_checked"
    expect bench.flag(passed_at + 1us) == "none"
    expect bench.flag(passed_at + 26h) == "none"
    expect bench.flag(passed_at + 26h + 1us) == "check_expired"
    expect bench.flag(failed_at) == "check_expired"
    expect bench.flag(failed_at + 1us) == "check_failed"
  })
}

test "a late check doesn't clear a result that was taken before it, whenever that's posted" {
  with_server(() => {
    bench = Bench.new("UV-1")
    _ = bench.check(good)
    move_clock(27h)
    early = bench.post()
    expect early.text_at("flag") == "check_expired"

    _ = bench.check(good)
    expect bench.analyst.get("{bench.path}/results").json_at("items.0") == early.body
    expect bench.flag(moment_at(early, "taken_at")) == "check_expired"
    expect bench.flag() == "none"
  })
}

test "a result that's posted after a late check has to say when it was taken" {
  with_server(() => {
    bench = Bench.new("UV-1")
    path = "{bench.path}/results"
    failure = bench.record(bad_peak)
    move_clock(1h)
    taken_at = lab.now()
    move_clock(1h)
    _ = bench.check(good)

    for unsaid in [none, some("null"), some(`""`), some(`"NOW"`), some(`"today"`)] {
      refused = bench.analyst.post(path, lab.sample_with(unsaid))
      expect refused.status() == 400 and refused.text_at("field") == "taken_at"
    }

    expect bench.analyst.get(path).int_at("items.size") == 0
    posted = bench.post(taken_at)
    expect posted.status() == 201 and posted.text_at("flag") == "check_failed"
    expect posted.int_at("check_id") == failure.int_at("id")
  })
}

test "only an analyst posts a result, and not from the future" {
  with_server(() => {
    bench = Bench.new("UV-1")
    for other in [admin(), copy bench.technician, lab.add_account("Aud", "auditor")] {
      expect other.post("{bench.path}/results", lab.sample()).status() == 403
    }

    expect bench.post(lab.now() + 1s).text_at("code") == "in_the_future"
    expect bench.analyst.post("/instruments/99/results", lab.sample()).status() == 404
    expect bench.analyst.get("/instruments/99/results").status() == 404
    expect bench.analyst.get("{bench.path}/results").int_at("items.size") == 0
  })
}

test "a result's fields are taken up to their limits, and refused by name beyond them" {
  with_server(() => {
    bench = Bench.new("UV-1")
    path = "{bench.path}/results"
    cases: List<(Text, Text, List<Text>, List<Text>)> = [
      ("sample", "S-1", ["é".repeat(200)], ["é".repeat(201)]),
      ("absorbance", "0.4312", ["-100", "100"], ["100.000001"]),
      ("wavelength_pm", "260000", ["1", "1000000000"], ["0", "1000000001"]),
    ]

    for (field, usual, within, beyond) in cases {
      for value in within {
        expect bench.analyst.post(path, lab.sample().replace(usual, value)).status() == 201
      }

      for value in beyond {
        refused = bench.analyst.post(path, lab.sample().replace(usual, value))
        expect refused.status() == 400 and refused.text_at("field") == field
      }
    }
  })
}

test "a result that races a failing check is flagged exactly if it's timed after it" {
  with_server(() => {
    bench = Bench.new("UV-1")
    _ = bench.check(good)
    (first, failed_at, second) = simulate(only: [], () => {
      tasks.all(() => bench.post(), () => bench.check(bad_peak), () => bench.post())
    })

    for posted in [first, second] {
      is_after = moment_at(posted, "taken_at") > failed_at
      expect lab.flag_of(posted) == if is_after { "check_failed" } else { "none" }
    }
  })
}

test "a retry doesn't post twice, even if a reply is lost" {
  set_time_limit(5m)
  with_server(() => {
    bench = Bench.new("UV-1")
    (analyst, path) = (bench.analyst.with_header("idempotency-key", "k"), "{bench.path}/results")
    _ = simulate(only: [:lost_reply], () => analyst.post(path, lab.sample()))
    expect analyst.post(path, lab.sample()).status() == 201
    expect analyst.get(path).int_at("items.size") == 1
  })
}

test "an idempotency key is for one request, and each analyst has their own keys" {
  with_server(() => {
    bench = Bench.new("UV-1")
    (ana, path) = (bench.analyst.with_header("idempotency-key", "k"), "{bench.path}/results")
    expect ana.post(path, lab.sample()).status() == 201
    reused = ana.post(path, lab.sample().replace("S-1", "S-2"))
    expect refused_as(reused) == "409 key_reused"

    al = lab.add_account("Al", "analyst").with_header("idempotency-key", "k")
    expect al.post(path, lab.sample()).status() == 201
    expect bench.analyst.get(path).int_at("items.size") == 2
  })
}

test "an idempotency key lasts a day" {
  with_server(() => {
    bench = Bench.new("UV-1")
    keyed = Bench { ..bench, analyst: bench.analyst.with_header("idempotency-key", "k") }
    expect keyed.post().int_at("id") == 1
    move_clock(23h + 59m)
    expect keyed.post().int_at("id") == 1
    move_clock(2m)
    expect keyed.post().int_at("id") == 2
  })
}
