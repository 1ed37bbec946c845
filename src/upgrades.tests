// The server's first start on a database that an older build left.
import sql
import server/scenarios { Checkpoint, move_clock, wait }
import ./lab { Bench, admin, clear, ids_in, lines_of, moment_at, standing_of, with_upgraded_server }
import ./schema/daily_check
import ./schema/review

with scenarios

// Hourly, from four hours ago: a pass, a lapse, a failure and a pass. The database would refuse
// checks that old.
const old_checks: Sql = """
  alter table daily_check disable trigger user;
  insert into account (name, role) values ('Tess', 'technician'), ('Ana', 'analyst');
  {lab.old_instrument};
  insert into daily_check (
    instrument_id, outcome, due_at, closes_at, ended_at, technician_id, allowed_seconds,
    standards, readings, wavelength_passed, photometric_passed)
  select 1, outcome, now(), now(), now() - hours * interval '1 hour', technician, 93600,
    standards, readings::jsonb, passed, passed
  from instrument, (values
    (4, 'passed', 2, '\{"holmium_pm":[1],"dichromate":[1]}', true),
    (3, 'lapsed', null, null, null),
    (2, 'failed', 2, '\{"holmium_pm":[9],"dichromate":[9]}', false),
    (1, 'passed', 2, '\{"holmium_pm":[1],"dichromate":[1]}', true)
  ) old (hours, outcome, technician, readings, passed) order by hours desc;
  alter table daily_check enable trigger user
  """

// Half an hour before the first of those, and half an hour after each.
const old_results: Sql = """
  insert into sample_result (
    instrument_id, sample, wavelength_pm, absorbance, taken_at, posted_at, analyst_id, flag,
    check_id)
  select 1, 'S-1', 260000, 0.4312, at, at, 3, flag, check_id
  from (values
    (4.5, 'never_checked', null), (3.5, null, 1), (2.5, null, 1), (1.5, 'check_failed', 3),
    (0.5, null, 4)
  ) old (hours, flag, check_id), lateral (select now() - hours * interval '1 hour' as at) taken
  order by hours desc
  """

test "the results that were on record before there were reviews are judged in the same way" {
  with_upgraded_server(review.create_review, [old_checks, old_results], () => {
    bench = Bench {
      path: "/instruments/1",
      technician: lab.add_account("Tom", "technician"),
      analyst: lab.add_account("Al", "analyst"),
    }

    before: List<Text> = [
      "open never_checked null",
      "open null 3",
      "open null 3",
      "open check_failed null",
    ]
    expect bench.standings() == before + ["clear null null"]
    readings = `{"holmium_pm":[9],"dichromate":[9]}`
    failure = bench.record(readings).int_at("id")
    expect bench.standings() == before + ["open null {failure}"]
  })
}

// The oldest 150 are between the first pass and the failure, and the rest after the second pass.
const many_old_results: Sql = """
  alter table sample_result disable trigger user;
  insert into sample_result (
    instrument_id, sample, wavelength_pm, absorbance, taken_at, posted_at, analyst_id, check_id)
  select 1, 'S-1', 260000, 0.4312, at, at, 3, check_id
  from generate_series(1, 300000) n,
    lateral (select case when n <= 150 then 1 else 4 end as check_id) latest,
    lateral (
      select ended_at + n * interval '1 ms' as at from daily_check where id = check_id) taken
  order by n;
  alter table sample_result enable trigger user
  """

test "an upgrade finds the 150 in doubt among 300,000 old results, and sends no mail" {
  set_time_limit(5m)
  with_upgraded_server(review.create_review, [old_checks, many_old_results], () => {
    first = admin().get("/results?status=open")
    second = admin().get("/results?status=open&after={first.text_at("next")}")
    expect ids_in(first).size == 100 and standing_of(first, "items.0.") == "open null 3"
    expect ids_in(first) + ids_in(second) == List.filled_by(150, i => 150 - i)
    expect standing_of(admin().get("/results"), "items.0.") == "clear null null"

    accounts = admin().get("/accounts")
    expect List.filled_by(3, i => accounts.text_at("items.{i}.role"))
      == ["admin", "technician", "analyst"]
    wait(5s)
    expect Checkpoint {}.outgoing_calls("MAIL").is_empty()
  })
}

const old_pending_check: Sql =
  "update instrument set due_at = '2027-03-02T07:00:00Z', closes_at = '2027-03-02T09:00:00Z'"

test "a check from before measured_at was measured as it was recorded, and nothing else changes" {
  inserts = [old_checks, old_pending_check, old_results]
  with_upgraded_server(daily_check.add_measured_at, inserts, () => {
    (auditor, path) = (lab.add_account("Aud", "auditor"), "/instruments/1")
    listed = auditor.get("{path}/checks")
    expect listed.int_at("items.size") == 4
    for i, outcome in ["passed", "failed", "lapsed", "passed"] {
      expect listed.text_at("items.{i}.outcome") == outcome
      expect listed.json_at("items.{i}.measured_at")
        == if outcome == "lapsed" { "null" } else { listed.json_at("items.{i}.ended_at") }
    }

    lines = lines_of(auditor.get("{path}/checks.csv"))[1..]
    expect lines.size == 7
    for line in lines {
      cells = line.split(',').map(cell => copy cell)
      expect cells.size == 13 and cells[12] == if cells[1] == "lapsed" { "" } else { cells[2] }
    }

    expect auditor.get(path).json_at("pending_check")
      == `{"due_at":"2027-03-02T07:00:00.000Z","closes_at":"2027-03-02T09:00:00.000Z"}`
    bench = Bench { path, technician: auditor, analyst: lab.add_account("Al", "analyst") }
    expect bench.standings() == [
      "open never_checked null",
      "open null 3",
      "open null 3",
      "open check_failed null",
      "clear null null",
    ]

    wait(5s)
    expect Checkpoint {}.outgoing_calls("MAIL").is_empty()

    runs_out = moment_at(listed, "items.0.ended_at") + 26h
    move_clock(26h)
    expect bench.flag(runs_out) == "none" and bench.flag(runs_out + 1us) == "check_expired"
  })
}

// Instrument 1 has four passes, hourly from six hours ago, and then a failure that was measured
// between the second and the third. Instrument 2 has a pass, and then two failures.
const late_failures: Sql = """
  alter table daily_check disable trigger user;
  insert into account (name, role)
  values ('Tess', 'technician'), ('Ana', 'analyst'), ('Rev', 'reviewer');
  {lab.old_instrument};
  {lab.old_instrument};
  insert into daily_check (
    instrument_id, outcome, due_at, closes_at, ended_at, measured_at, technician_id,
    allowed_seconds, standards, readings, wavelength_passed, photometric_passed)
  select id, outcome, now(), now(), now() - hours * interval '1 hour',
    now() - measured * interval '1 hour', 2, 93600, standards,
    '\{"holmium_pm":[1],"dichromate":[1]}', outcome = 'passed', outcome = 'passed'
  from instrument join (values
    (1, 6, 'passed', null), (1, 5, 'passed', null), (1, 4, 'passed', 4), (1, 3, 'passed', 3),
    (1, 2, 'failed', 4.5), (2, 6, 'passed', 6), (2, 4, 'failed', 4), (2, 3, 'failed', 5.5)
  ) old (id, hours, outcome, measured) using (id) order by id, hours desc;
  alter table daily_check enable trigger user
  """

// Results 2 and 3 are on either side of when instrument 1's failure was measured. Result 5 is
// instrument 2's, and has been accepted.
const results_before_late_failures: Sql = """
  insert into sample_result (
    instrument_id, sample, wavelength_pm, absorbance, taken_at, posted_at, analyst_id, check_id)
  select instrument_id, 'S-1', 260000, 0.4312, at, at, 3, check_id
  from (values (1, 5.5, 1), (1, 4.75, 2), (1, 4.25, 2), (1, 3.5, 3), (2, 5, 6))
      old (instrument_id, hours, check_id),
    lateral (select now() - hours * interval '1 hour' as at) taken
  order by instrument_id, hours desc;
  with added as (
    insert into decision (
      instrument_id, result_ids, outcome, reason, revise, reviewer_id, decided_at)
    values (2, array[5], 'accepted', 'Why', false, 4, now()) returning id)
  update review set decision_id = added.id, status = 'accepted' from added
  """

test "an upgrade opens the old results that a late failure reaches, and changes nothing else" {
  inserts = [late_failures, results_before_late_failures]
  with_upgraded_server(daily_check.index_passes_by_measuring, inserts, () => {
    auditor = lab.add_account("Aud", "auditor")
    expected: List<Text> = [clear, "open null 5", "open null 5", clear, "accepted null 7"]
    (own, all) = (auditor.get("/instruments/1/results"), auditor.get("/results"))
    expect List.filled_by(4, i => standing_of(own, "items.{3 - i}.")) == expected[..4]
    expect List.filled_by(5, i => standing_of(all, "items.{4 - i}.")) == expected
    for list in ["/results", "/instruments/1/results"] {
      expect ids_in(auditor.get("{list}?status=open")) == [3, 2]
    }

    lines = lines_of(auditor.get("/instruments/1/flags.csv"))[1..]
    for i, ending in ["1,3,clear,", "2,3,open,5", "2,3,open,5", "3,3,clear,"] {
      expect lines[i].ends_with(",no,,{ending}")
    }

    wait(5s)
    expect Checkpoint {}.outgoing_calls("MAIL").is_empty()
  })
}
