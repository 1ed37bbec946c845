import tasks
import server/scenarios { Checkpoint, anonymous, becomes_true, move_clock, wait }
import ./lab { Bench, admin, bad_peak, good, ids_in, measured, moment_at, standing_of, with_server }

with scenarios

test "a failure puts in doubt its own instrument's results since the last pass" {
  with_server(() => {
    (bench, other) = (Bench.new("UV-1"), Bench.new("UV-2"))
    _ = (bench.check(good), other.check(good), other.post())
    for _ in 0..2 { expect standing_of(bench.post()) == "clear null null" }

    failure = bench.record_failure()
    _ = (bench.post(), bench.check(good), bench.post())
    doubted = "open null {failure}"
    expect bench.standings() == [doubted, doubted, "open check_failed null", "clear null null"]
    expect other.standings() == ["clear null null"]
  })
}

test "a failure reaches back to the last pass, to the microsecond, even for a result posted later" {
  with_server(() => {
    bench = Bench.new("UV-1")
    _ = (bench.check(good), bench.post())
    passed_at = bench.check(good)
    taken_at = moment_at(bench.post(), "taken_at")
    failure = bench.technician.post("{bench.path}/checks", bad_peak)
    _ = (bench.check(bad_peak), bench.check(good))
    (doubted, failed_at) = ("open null {failure.int_at("id")}", moment_at(failure, "ended_at"))
    expect bench.standings() == ["clear null null", doubted]

    expect standing_of(bench.post(taken_at)) == doubted
    expect standing_of(bench.post(failed_at)) == doubted
    expect standing_of(bench.post(failed_at + 1us)) == "open check_failed null"
    expect standing_of(bench.post(passed_at)) == "clear null null"
    expect standing_of(bench.post(passed_at + 1us)) == doubted
  })
}

test "a result at the very microsecond of a pass isn't put in doubt by the failure after it" {
  with_server(() => {
    bench = Bench.new("UV-1")
    _ = bench.check(good)
    passed_at = bench.check(good)
    _ = (bench.post(passed_at), bench.post(passed_at + 1us))
    failure = bench.record_failure()
    expect bench.standings() == ["clear null null", "open null {failure}"]
  })
}

test "a lapse puts nothing in doubt, and doesn't shield a result from the failure after it" {
  with_server(() => {
    bench = Bench.new("UV-1")
    expect admin().patch(bench.path, `{"allowed_seconds":2}`).status() == 200
    _ = (bench.check(good), bench.post())
    wait(3s)
    expect bench.outcomes() == ["passed", "lapsed"] and bench.standings() == ["clear null null"]
    expect standing_of(bench.post()) == "open check_expired null"

    failure = bench.record_failure()
    expect bench.standings() == ["open null {failure}", "open check_expired null"]
  })
}

test "no result that races a failure is left clear" {
  with_server(() => {
    bench = Bench.new("UV-1")
    _ = bench.check(good)
    move_clock(1h)
    earlier = lab.now()
    _ = simulate(only: [], () => {
      tasks.all(() => bench.post(earlier), () => bench.check(bad_peak), () => bench.post())
    })

    standings = bench.standings()
    expect standings.size == 2 and standings.has("open null 2")
    expect standings.all(standing => standing is "open null 2" | "open check_failed null")
  })
}

// A time that's after all that has been saved, and before all that's sent next.
fn note_the_time() -> Moment {
  wait(1s)
  noted = lab.now()
  wait(1s)
  noted
}

fn expect_mail_count(failure: Int, count: Int) {
  expect becomes_true(5s, () => Checkpoint {}.outgoing_calls("MAIL").any(mail => {
    mail.contains("Check {failure} of") and mail.contains("Results put in doubt: {count}")
  }))
}

const clear: Str = "clear null null"

test "a failure that's typed late reaches the results between the passes on either side of it" {
  with_server(() => {
    bench = Bench.new("UV-1")
    (_, _, second, _) = (bench.check(good), bench.post(), bench.check(good), bench.post())
    at = note_the_time()
    (c, third, _, _) = (bench.post(), bench.check(good), bench.post(), bench.check(good))
    failure = bench.record_failure(at)
    doubted = "open null {failure}"
    expect bench.standings() == [clear, doubted, doubted, clear]
    expect_mail_count(failure, 2)

    withdrawal = lab.decision([c.int_at("id")], "withdrawn")
    reviewer = lab.add_account("Rev", "reviewer")
    expect reviewer.post("{bench.path}/decisions", withdrawal).status() == 201
    expect standing_of(bench.post(second)) == clear
    expect standing_of(bench.post(third)) == doubted
    expect standing_of(bench.post(third + 1us)) == clear
  })
}

test "a pass that's typed late doesn't shield a result that was taken after it was measured" {
  with_server(() => {
    bench = Bench.new("UV-1")
    _ = (bench.check(good), bench.post())
    at = note_the_time()
    _ = (bench.post(), bench.check(measured(good, at)))
    expect bench.standings() == [clear, clear]

    failure = bench.record_failure()
    expect bench.standings() == [clear, "open null {failure}"]
    expect_mail_count(failure, 1)
    expect_mail_count(bench.record_failure(at + 1us), 0)
    expect bench.standings() == [clear, "open null {failure}"]
  })
}

test "a failure that was measured before the last pass still reaches the results since that" {
  with_server(() => {
    bench = Bench.new("UV-1")
    _ = bench.check(good)
    at = note_the_time()
    _ = (bench.check(good), bench.post())
    failure = bench.record_failure(at)
    _ = (bench.check(good), bench.post())
    expect bench.standings() == ["open null {failure}", clear]
    expect_mail_count(failure, 1)
  })
}

test "a pass that was measured at the very same time as a failure doesn't end its reach" {
  with_server(() => {
    bench = Bench.new("UV-1")
    _ = (bench.check(good), bench.post())
    at = bench.check(good)
    _ = (bench.post(), bench.check(good), bench.post(), bench.check(good))
    doubted = "open null {bench.record_failure(at)}"
    expect bench.standings() == [doubted, doubted, clear]
  })
}

test "both lists are newest first, and can be narrowed to a status" {
  with_server(() => {
    (bench, other) = (Bench.new("UV-1"), Bench.new("UV-2"))
    _ = (bench.check(good), bench.post(), bench.post(), bench.check(bad_peak), bench.post())
    _ = (bench.check(good), bench.post(), other.post(lab.now() - 1h))
    _ = (other.check(good), other.post())

    (reader, own) = (bench.technician, "{bench.path}/results")
    expect ids_in(reader.get("{own}?status=open")) == [3, 2, 1]
    expect ids_in(reader.get("{own}?status=clear")) == [4]
    expect ids_in(reader.get("/results?status=open")) == [5, 3, 2, 1]
    expect ids_in(reader.get("/results?status=clear")) == [6, 4]
    for path in ["/results", "/results?status="] {
      expect ids_in(reader.get(path)) == [6, 5, 4, 3, 2, 1]
    }

    for i in 0..6 {
      expect reader.get("/results").json_at("items.{i}.decision") == "null"
    }

    expect reader.get("/results?status=open").json_at("items.3")
      == reader.get(own).json_at("items.3")
    for path in [copy own, "/results"] {
      refused = reader.get("{path}?status=flagged")
      expect refused.status() == 400 and refused.text_at("field") == "status"
    }

    expect reader.get("/instruments/99/results?status=open").status() == 404
    expect anonymous().get("/results").status() == 401
  })
}

test "the pages of a status have each of its results once" {
  with_server(() => {
    bench = Bench.new("UV-1")
    for readings in [bad_peak, good, bad_peak, good, good] {
      _ = (bench.check(readings), bench.post())
    }

    for list in ["/results", "{bench.path}/results"] {
      for (status, newest, rest) in [("open", 3, "[2, 1]"), ("clear", 5, "[4]")] {
        first = bench.analyst.get("{list}?status={status}&limit=1")
        second = bench.analyst.get("{list}?status={status}&after={first.text_at("next")}")
        expect ids_in(first) == [newest] and "{ids_in(second)}" == rest
      }
    }
  })
}

// Hourly, from four hours ago: a pass, a lapse, a failure and a pass. The database would refuse
// checks that old.
const old_checks: Sql = """
  alter table daily_check disable trigger user;
  insert into account (name, role) values ('Tess', 'technician'), ('Ana', 'analyst');
  insert into instrument (name, lead_email, allowed_seconds, standards)
  values ('UV-1', 'lead@lab.example', 93600, '\{"holmium":[\{"reference_pm":1,"tolerance_pm":1}],
    "dichromate":[\{"wavelength_pm":1,"certified":1,"tolerance":1}]}');
  insert into daily_check (
    instrument_id, outcome, due_at, closes_at, ended_at, technician_id, allowed_seconds,
    standards, readings, wavelength_passed, photometric_passed)
  select 1, outcome, now(), now(), now() - hours * interval '1 hour', technician, 93600,
    standards, readings::jsonb, passed, passed
  from instrument, (values
    (4, 'passed', 2, '\{"holmium_pm":[1],"dichromate":[1]}', true),
    (3, 'lapsed', null, null, null),
    (2, 'failed', 2, '\{"holmium_pm":[9],"dichromate":[9]}', false),
    (1, 'passed', 2, '\{"holmium_pm":[1],"dichromate":[1]}', true)
  ) old (hours, outcome, technician, readings, passed) order by hours desc;
  alter table daily_check enable trigger user
  """

// Half an hour before the first of those, and half an hour after each.
const old_results: Sql = """
  insert into sample_result (
    instrument_id, sample, wavelength_pm, absorbance, taken_at, posted_at, analyst_id, flag,
    check_id)
  select 1, 'S-1', 260000, 0.4312, at, at, 3, flag, check_id
  from (values
    (4.5, 'never_checked', null), (3.5, null, 1), (2.5, null, 1), (1.5, 'check_failed', 3),
    (0.5, null, 4)
  ) old (hours, flag, check_id), lateral (select now() - hours * interval '1 hour' as at) taken
  order by hours desc
  """

test "the results that were on record before there were reviews are judged in the same way" {
  lab.with_upgraded_server([old_checks, old_results], () => {
    bench = Bench {
      path: "/instruments/1",
      technician: lab.add_account("Tom", "technician"),
      analyst: lab.add_account("Al", "analyst"),
    }

    before: List<Text> = [
      "open never_checked null",
      "open null 3",
      "open null 3",
      "open check_failed null",
    ]
    expect bench.standings() == before + ["clear null null"]
    readings = `{"holmium_pm":[9],"dichromate":[9]}`
    failure = bench.technician.post("{bench.path}/checks", readings).int_at("id")
    expect bench.standings() == before + ["open null {failure}"]
  })
}

// The oldest 150 are between the first pass and the failure, and the rest after the second pass.
const many_old_results: Sql = """
  alter table sample_result disable trigger user;
  insert into sample_result (
    instrument_id, sample, wavelength_pm, absorbance, taken_at, posted_at, analyst_id, check_id)
  select 1, 'S-1', 260000, 0.4312, at, at, 3, check_id
  from generate_series(1, 300000) n,
    lateral (select case when n <= 150 then 1 else 4 end as check_id) latest,
    lateral (
      select ended_at + n * interval '1 ms' as at from daily_check where id = check_id) taken
  order by n;
  alter table sample_result enable trigger user
  """

test "an upgrade finds the 150 in doubt among 300,000 old results, and sends no mail" {
  set_time_limit(5m)
  lab.with_upgraded_server([old_checks, many_old_results], () => {
    first = admin().get("/results?status=open")
    second = admin().get("/results?status=open&after={first.text_at("next")}")
    expect ids_in(first).size == 100 and standing_of(first, "items.0.") == "open null 3"
    expect ids_in(first) + ids_in(second) == List.filled_by(150, i => 150 - i)
    expect standing_of(admin().get("/results"), "items.0.") == "clear null null"

    accounts = admin().get("/accounts")
    expect List.filled_by(3, i => accounts.text_at("items.{i}.role"))
      == ["admin", "technician", "analyst"]
    wait(5s)
    expect Checkpoint {}.outgoing_calls("MAIL").is_empty()
  })
}

const old_pending_check: Sql =
  "update instrument set due_at = '2027-03-02T07:00:00Z', closes_at = '2027-03-02T09:00:00Z'"

test "a check from before measured_at was measured as it was recorded, and nothing else changes" {
  lab.with_undated_checks([old_checks, old_pending_check, old_results], () => {
    (auditor, path) = (lab.add_account("Aud", "auditor"), "/instruments/1")
    listed = auditor.get("{path}/checks")
    expect listed.int_at("items.size") == 4
    for i, outcome in ["passed", "failed", "lapsed", "passed"] {
      expect listed.text_at("items.{i}.outcome") == outcome
      expect listed.json_at("items.{i}.measured_at")
        == if outcome == "lapsed" { "null" } else { listed.json_at("items.{i}.ended_at") }
    }

    lines = auditor.get("{path}/checks.csv").body.lines()[1..]
    expect lines.size == 7
    for line in lines {
      cells = line.replace("\"", "").split(',').map(cell => copy cell)
      expect cells.size == 13 and cells[12] == if cells[1] == "lapsed" { "" } else { cells[2] }
    }

    expect auditor.get(path).json_at("pending_check")
      == `{"due_at":"2027-03-02T07:00:00.000Z","closes_at":"2027-03-02T09:00:00.000Z"}`
    bench = Bench { path, technician: auditor, analyst: lab.add_account("Al", "analyst") }
    expect bench.standings() == [
      "open never_checked null",
      "open null 3",
      "open null 3",
      "open check_failed null",
      "clear null null",
    ]

    wait(5s)
    expect Checkpoint {}.outgoing_calls("MAIL").is_empty()

    runs_out = moment_at(listed, "items.0.ended_at") + 26h
    move_clock(26h)
    expect bench.flag(runs_out) == "none" and bench.flag(runs_out + 1us) == "check_expired"
  })
}

// Instrument 1 has four passes, hourly from six hours ago, and then a failure that was measured
// between the second and the third. Instrument 2 has a pass, and then two failures.
const late_failures: Sql = """
  alter table daily_check disable trigger user;
  insert into account (name, role)
  values ('Tess', 'technician'), ('Ana', 'analyst'), ('Rev', 'reviewer');
  insert into instrument (name, lead_email, allowed_seconds, standards)
  select name, 'lead@lab.example', 93600, '\{"holmium":[\{"reference_pm":1,"tolerance_pm":1}],
    "dichromate":[\{"wavelength_pm":1,"certified":1,"tolerance":1}]}'
  from unnest(array['UV-1', 'UV-2']) name;
  insert into daily_check (
    instrument_id, outcome, due_at, closes_at, ended_at, measured_at, technician_id,
    allowed_seconds, standards, readings, wavelength_passed, photometric_passed)
  select id, outcome, now(), now(), now() - hours * interval '1 hour',
    now() - measured * interval '1 hour', 2, 93600, standards,
    '\{"holmium_pm":[1],"dichromate":[1]}', outcome = 'passed', outcome = 'passed'
  from instrument join (values
    (1, 6, 'passed', null), (1, 5, 'passed', null), (1, 4, 'passed', 4), (1, 3, 'passed', 3),
    (1, 2, 'failed', 4.5), (2, 6, 'passed', 6), (2, 4, 'failed', 4), (2, 3, 'failed', 5.5)
  ) old (id, hours, outcome, measured) using (id) order by id, hours desc;
  alter table daily_check enable trigger user
  """

// Results 2 and 3 are on either side of when instrument 1's failure was measured. Result 5 is
// instrument 2's, and has been accepted.
const results_before_late_failures: Sql = """
  insert into sample_result (
    instrument_id, sample, wavelength_pm, absorbance, taken_at, posted_at, analyst_id, check_id)
  select instrument_id, 'S-1', 260000, 0.4312, at, at, 3, check_id
  from (values (1, 5.5, 1), (1, 4.75, 2), (1, 4.25, 2), (1, 3.5, 3), (2, 5, 6))
      old (instrument_id, hours, check_id),
    lateral (select now() - hours * interval '1 hour' as at) taken
  order by instrument_id, hours desc;
  with added as (
    insert into decision (
      instrument_id, result_ids, outcome, reason, revise, reviewer_id, decided_at)
    values (2, array[5], 'accepted', 'Why', false, 4, now()) returning id)
  update review set decision_id = added.id, status = 'accepted' from added
  """

test "an upgrade opens the old results that a late failure reaches, and changes nothing else" {
  lab.with_doubt_by_recording([late_failures, results_before_late_failures], () => {
    auditor = lab.add_account("Aud", "auditor")
    expected: List<Text> = [clear, "open null 5", "open null 5", clear, "accepted null 7"]
    (own, all) = (auditor.get("/instruments/1/results"), auditor.get("/results"))
    expect List.filled_by(4, i => standing_of(own, "items.{3 - i}.")) == expected[..4]
    expect List.filled_by(5, i => standing_of(all, "items.{4 - i}.")) == expected
    for list in ["/results", "/instruments/1/results"] {
      expect ids_in(auditor.get("{list}?status=open")) == [3, 2]
    }

    lines = auditor.get("/instruments/1/flags.csv").body.replace("\"", "").lines()[1..]
    for i, ending in ["1,3,clear,", "2,3,open,5", "2,3,open,5", "3,3,clear,"] {
      expect lines[i].ends_with(",no,,{ending}")
    }

    wait(5s)
    expect Checkpoint {}.outgoing_calls("MAIL").is_empty()
  })
}
