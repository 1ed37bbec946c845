import json
import server/scenarios { Reply, TestClient, anonymous, move_clock, wait }
import ./lab { Bench, admin, bad_peak, good, lines_of, moment_at, with_server }

with scenarios

fn times_of(posted: Reply) -> Text {
  "{moment_at(posted, "taken_at")},{moment_at(posted, "posted_at")}"
}

test "the flag history has each of the instrument's results, and the check that decided it" {
  with_server(() => {
    (bench, other) = (Bench.new("UV-1"), Bench.new("UV-2"))
    unchecked = times_of(bench.post())
    passed_at = bench.check(good)
    _ = bench.check(bad_peak)
    failed = times_of(bench.post())
    posted_at = moment_at(bench.post(passed_at + 1us), "posted_at")
    _ = other.post()

    download = lab.add_account("Aud", "auditor").get("{bench.path}/flags.csv")
    expect download.header("content-type") == "text/csv; charset=utf-8"
    expect download.header("content-disposition").contains("instrument-1-flags.csv")
    expect lines_of(download) == [
      "result_id,sample,taken_at,posted_at,analyst,wavelength_pm,absorbance,flagged,reason,"
        + "check_id,analyst_id,status,doubted_by",
      "1,S-1,{unchecked},Ana,260000,0.431200,yes,never_checked,,3,open,",
      "2,S-1,{failed},Ana,260000,0.431200,yes,check_failed,2,3,open,",
      "3,S-1,{passed_at + 1us},{posted_at},Ana,260000,0.431200,no,,1,3,open,2",
    ]
  })
}

test "the check history has each lapse, and each reading beside its standard" {
  with_server(() => {
    (bench, other) = (Bench.new("UV-1"), Bench.new("UV-2"))
    lapsed_at = moment_at(admin().get(bench.path), "pending_check.closes_at")
    move_clock(20h)
    _ = other.check(good)
    move_clock(7h)
    failed_at = bench.check(bad_peak)

    expect lines_of(lab.add_account("Aud", "auditor").get("{bench.path}/checks.csv"))[1..] == [
      "2,lapsed,{lapsed_at},,93600,,,,,,,,",
      "3,failed,{failed_at},Tess,93600,holmium,241130,241130,1000,242130,yes,2,{failed_at}",
      "3,failed,{failed_at},Tess,93600,holmium,536640,536640,3000,533639,no,2,{failed_at}",
      "3,failed,{failed_at},Tess,93600,dichromate,235000,0.748000,0.010000,0.758000,yes,2,{failed_at}",
    ]
  })
}

// Returns the new account's id and its client.
fn add_listed_account(name: Str, role: Str) -> (Int, TestClient) {
  client = lab.add_account(name, role)
  (lab.newest_account_id(), client)
}

test "the downloads tell namesakes apart" {
  with_server(() => {
    id = admin().post("/instruments", lab.profile("UV-1").replace("93600", "2")).int_at("id")
    path = "/instruments/{id}"
    wait(3s)
    expect admin().patch(path, `{"allowed_seconds":93600}`).status() == 200
    technicians = List.filled_by(2, _ => add_listed_account("J. Smith", "technician"))
    analysts = List.filled_by(2, _ => add_listed_account("J. Smith", "analyst"))
    for (_, client) in technicians { expect client.post("{path}/checks", good).status() == 201 }
    for (_, client) in analysts {
      expect client.post("{path}/results", lab.sample()).status() == 201
    }

    auditor = lab.add_account("Aud", "auditor")
    checks = lines_of(auditor.get("{path}/checks.csv"))
    expect checks.size == 8 and checks[0].ends_with(",within_tolerance,technician_id,measured_at")
    expect checks[1].starts_with("1,lapsed,") and checks[1].ends_with(",,2,,,,,,,,")
    for i, line in checks[2..] {
      ended_at = line.split(',').list()[2]
      expect line.contains(",J. Smith,")
        and line.ends_with(",yes,{technicians[i / 3].0},{ended_at}")
    }

    flags = lines_of(auditor.get("{path}/flags.csv"))
    expect flags.size == 3 and flags[0].ends_with(",check_id,analyst_id,status,doubted_by")
    for i, line in flags[1..] {
      expect line.contains(",J. Smith,") and line.ends_with(",no,,3,{analysts[i].0},clear,")
    }
  })
}

table Name | text: Str {
  smith    | "J. Smith"
  comma    | "Smith, J."
  admin    | "admin"
  like_id  | "2"
}

type Person = Int where 0 <= it <= 2
type Work = pass(Person) | failure(Person) | result(Person) | lapse
type Works = List<Work> where it.size <= 12

// It counts from the right, since a name may have a comma.
fn column(download: Reply, from_last: Size) -> List<Text> {
  lines_of(download).map(line => copy line.split(',').list().reversed()[from_last])
}

test "each row names the account that did its work, whoever shares its name" (
  names: [Name; 3],
  works: Works,
) {
  set_time_limit(5m)
  with_server(() => {
    path = lab.register("UV-1")
    technicians = names.map(name => add_listed_account(name.text, "technician"))
    analysts = names.map(name => add_listed_account(name.text, "analyst"))
    var technician_ids: List<Text> = ["technician_id"], analyst_ids: List<Text> = ["analyst_id"]
    for work in works {
      match work {
        :pass(person) | :failure(person) => {
          (id, client) = technicians[person]
          _ = client.post("{path}/checks", if work is :pass(_) { good } else { bad_peak })
          technician_ids.grow_by(3, "{id}")  // It has three readings.
        }
        :result(person) => {
          (id, client) = analysts[person]
          _ = client.post("{path}/results", lab.sample())
          analyst_ids.push("{id}")
        }
        :lapse => {
          move_clock(moment_at(admin().get(path), "pending_check.closes_at") - lab.now())
          wait(1s)
          technician_ids.push("")
        }
      }
    }

    auditor = lab.add_account("Aud", "auditor")
    expect column(auditor.get("{path}/checks.csv"), from_last: 1) == technician_ids
    expect column(auditor.get("{path}/flags.csv"), from_last: 2) == analyst_ids
  })
}

// A result that was posted with no `taken_at`, and so was dated just before its `posted_at`.
const old_rows: Sql = """
  insert into account (name, role) values ('J. Smith', 'analyst'), ('J. Smith', 'analyst');
  {lab.old_instrument};
  insert into sample_result (
    instrument_id, sample, wavelength_pm, absorbance, taken_at, posted_at, analyst_id, flag)
  values (
    1, 'S-1', 260000, 0.4312, '2027-01-04T09:00:00.001Z', '2027-01-04T09:00:00.003Z', 3,
    'never_checked')
  """

test "a result that an older build saved keeps its time and its flag, and names its analyst" {
  with_server(inserts: [old_rows], () => {
    auditor = lab.add_account("Aud", "auditor")
    listed = auditor.get("/instruments/1/results")
    expect listed.text_at("items.0.taken_at") == "2027-01-04T09:00:00.001Z"
    expect listed.text_at("items.0.flag") == "never_checked"
    expect lines_of(auditor.get("/instruments/1/flags.csv"))[1..] == [
      "1,S-1,2027-01-04T09:00:00.001Z,2027-01-04T09:00:00.003Z,J. Smith,260000,0.431200,yes,"
        + "never_checked,,3,open,",
    ]
  })
}

test "a history of several batches has each check once" {
  with_server(() => {
    bench = Bench.new("UV-1")
    move_clock(26h + 24h * 100)
    _ = bench.check(good)
    lines = lines_of(lab.add_account("Aud", "auditor").get("{bench.path}/checks.csv"))
    expect lines.size == 1 + 101 + 3
    for id in 1..=101 { expect lines[id].starts_with("{id},lapsed,") }
  })
}

test "a sample's name can't run as a formula in the auditor's spreadsheet" {
  with_server(() => {
    bench = Bench.new("UV-1")
    _ = bench.analyst.post("{bench.path}/results", lab.sample().replace("S-1", "=1+1"))
    download = lab.add_account("Aud", "auditor").get("{bench.path}/flags.csv")
    expect lines_of(download)[1].starts_with("1,'=1+1,")
  })
}

test "the downloads mark a sample that a spreadsheet would convert, and the list doesn't" {
  with_server(() => {
    bench = Bench.new("UV-1")
    samples: List<Text> = ["2027-001", "007", "'007", "S-1", "12345"]
    ids = samples.map(sample => {
      bench.analyst.post("{bench.path}/results", lab.sample().replace("S-1", sample)).int_at("id")
    })

    reviewer = lab.add_account("Rev", "reviewer")
    expect reviewer.post("{bench.path}/decisions", lab.decision(ids, "accepted")).status() == 201

    auditor = lab.add_account("Aud", "auditor")
    for (file, column) in [("flags.csv", 1), ("decisions.csv", 2)] {
      lines = lines_of(auditor.get("{bench.path}/{file}"))[1..]
      expect lines.map(line => copy line.split(',').list()[column])
        == ["'2027-001", "'007", "''007", "S-1", "12345"]
    }

    listed = auditor.get("{bench.path}/results")
    expect List.filled_by(5, i => listed.text_at("items.{4 - i}.sample")) == samples
  })
}

test "the decisions' history has each result of each decision, even one that's been revised" {
  with_server(() => {
    (bench, other) = (Bench.new("UV-1"), Bench.new("UV-2"))
    bench.drift()
    (rev, reviewer) = add_listed_account("Rev", "reviewer")
    (namesake, second) = add_listed_account("Rev", "reviewer")
    path = "{bench.path}/decisions"
    first = reviewer.post(path, lab.decision([3, 1, 2], "accepted", "Small"))
    revised = second.post(path, lab.decision([2], "withdrawn", "=wrong cuvette", lab.revise))
    elsewhere = lab.decision([other.post().int_at("id")], "accepted")
    expect reviewer.post("{other.path}/decisions", elsewhere).status() == 201

    auditor = lab.add_account("Aud", "auditor")
    flags = lines_of(auditor.get("{bench.path}/flags.csv"))
    for i, ending in [",accepted,2", ",withdrawn,2", ",accepted,", ",clear,"] {
      expect flags[i + 1].ends_with(ending)
    }

    last = reviewer.post(path, lab.repeated(3, 4, lab.revise))
    times = [first, revised, last].map(reply => moment_at(reply, "decided_at"))
    download = auditor.get("{bench.path}/decisions.csv")
    expect download.header("content-disposition").contains("instrument-1-decisions.csv")
    expect lines_of(download) == [
      "decision_id,result_id,sample,outcome,reason,repeat_id,decided_at,reviewer,reviewer_id",
      "1,1,S-1,accepted,Small,,{times[0]},Rev,{rev}",
      "1,2,S-1,accepted,Small,,{times[0]},Rev,{rev}",
      "1,3,S-1,accepted,Small,,{times[0]},Rev,{rev}",
      "2,2,S-1,withdrawn,'=wrong cuvette,,{times[1]},Rev,{namesake}",
      "4,3,S-1,repeated,It's too small.,4,{times[2]},Rev,{rev}",
    ]
  })
}

test "no text in the decisions' history can run as a formula" {
  text = each("=1+1", "@SUM(A1)", "+A1", "-A1", "\t=A1")
  with_server(() => {
    bench = Bench.new("UV-1")
    _ = bench.analyst.post("{bench.path}/results", lab.sample().replace(`"S-1"`, json.quote(text)))
    _ = lab.add_account(text, "reviewer")
      .post("{bench.path}/decisions", lab.decision([1], "accepted", text))
    download = lab.add_account("Aud", "auditor").get("{bench.path}/decisions.csv")
    cells = lines_of(download)[1].split(',').list()
    for column in [2, 4, 7] { expect cells[column].starts_with("'") }
  })
}

const many_flagged: Sql = """
  insert into sample_result (
    instrument_id, sample, wavelength_pm, absorbance, taken_at, posted_at, analyst_id, flag)
  select 1, 'S-1', 260000, 0.4312, now(), now(), 3, 'never_checked' from generate_series(2, 1000)
  """

test "a history of several batches has each row of each decision once" {
  set_time_limit(5m)
  with_server(inserts: [old_rows, many_flagged], () => {
    reviewer = lab.add_account("Rev", "reviewer")
    var expected = List<Text>()
    for i, size in [999, 1_000, 1_000] + List.filled(decisions_per_batch + 1, 1) {
      ids = List.filled_by(size, n => n + 1)
      body = lab.decision(ids.reversed(), "accepted", more: lab.revise)
      expect reviewer.post("/instruments/1/decisions", body).status() == 201
      expected.append(ids.map(id => "{i + 1},{id},"))
    }

    lines = lines_of(lab.add_account("Aud", "auditor").get("/instruments/1/decisions.csv"))[1..]
    expect lines.size == expected.size
    for i, line in lines { expect line.starts_with(expected[i]) }
  })
}

test "only an auditor downloads a history" {
  with_server(() => {
    (bench, auditor) = (Bench.new("UV-1"), lab.add_account("Aud", "auditor"))
    reviewer = lab.add_account("Rev", "reviewer")
    for file in ["flags.csv", "checks.csv", "decisions.csv"] {
      expect lines_of(auditor.get("{bench.path}/{file}")).size == 1
      expect auditor.get("/instruments/99/{file}").status() == 404
      expect anonymous().get("{bench.path}/{file}").status() == 401
      for other in [admin(), copy bench.technician, copy bench.analyst, copy reviewer] {
        expect other.get("{bench.path}/{file}").status() == 403
      }
    }
  })
}
