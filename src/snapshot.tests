import server/scenarios { TestClient, wait }
import ./lab { Bench, bad_peak, good, with_server }

with scenarios

// What can change flags.csv. A decision is on a result at each end of the file, either the two that
// are flagged or the two that are clear until there's a failure.
type Change = decide(Pair, Verdict) | failure | pass | result
type Pair = flagged | unflagged
type Verdict = accepted | withdrawn
type Changes = List<Change> where it.size <= 6

// Makes results 1 and 2 the first of two batches' worth, with 1,001 and 1,002 as copies of them.
const copies_to_1002: Sql = """
  insert into sample_result (
    instrument_id, sample, wavelength_pm, absorbance, taken_at, posted_at, analyst_id, flag,
    check_id)
  select instrument_id, repeat('S', 200), wavelength_pm, absorbance, taken_at, posted_at,
    analyst_id, flag, check_id
  from (select * from sample_result, generate_series(1, 500) n order by n, id) copies
  """

fn Change.make(self, bench: Bench, reviewer: TestClient) {
  sent_at = lab.now()
  match self {
    :decide(pair, verdict) => {
      ids = if pair is :flagged { [1, 1_001] } else { [2, 1_002] }
      body = lab.decision(ids, verdict.name, more: lab.revise)
      reply = reviewer.post("{bench.path}/decisions", body)
      expect reply.status() == 201
        or (pair is :unflagged and reply.text_at("code") == "not_in_review")
    }
    :failure => _ = bench.check(bad_peak)
    :pass => _ = bench.check(good)
    :result => expect bench.post().status() == 201
  }

  expect lab.now() < sent_at + 500ms
}

fn expect_one_moment(before: [Change], during: [Change]) {
  with_server(() => {
    bench = Bench.new("UV-1")
    (auditor, reviewer) = (lab.add_account("Aud", "auditor"), lab.add_account("Rev", "reviewer"))
    _ = (bench.post(), bench.check(good), bench.post())
    lab.execute_slowly(copies_to_1002, 0s)
    for change in before { change.make(bench, reviewer) }

    // The slow download stops in its first batch, since nothing is reading it.
    path = "{bench.path}/flags.csv"
    var moments: List<Text> = [auditor.get(path).body]
    _ = scenarios.write("slow", lab.as_http(auditor, "GET", path), 0s)
    wait(1s)
    for change in during {
      change.make(bench, reviewer)
      moments.push(auditor.get(path).body)
    }

    [download] = scenarios.write("slow", "", 5s) else panic("it has one reply")
    is_one_moment = moments.has(download.body)
    expect is_one_moment
  })
}

test "flags.csv shows one moment, whatever changes during the download" (
  before: Changes,
  during: Changes,
) {
  set_time_limit(5m)
  expect_one_moment(before, during)
}

test "flags.csv shows one moment as a failure opens results, and decisions are made and revised" {
  set_time_limit(5m)
  (accept, withdraw) = (Change.decide(:flagged, :accepted), Change.decide(:flagged, :withdrawn))
  (before, during): (List<Change>, List<Change>) = each(
    ([], [:failure, :decide(:unflagged, :accepted)]),
    ([], [accept, :result]),
    ([withdraw, accept, :failure, :decide(:unflagged, :withdrawn)], [withdraw, withdraw]),
  )

  expect_one_moment(before, during)
}
