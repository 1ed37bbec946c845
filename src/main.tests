// Compares the server with a plain model of SPEC.md's rules, which calls none of the server's code.
import server/scenarios { becomes_true, checkpoint, move_clock }
import ./lab { Bench, moment_at, with_server }

with scenarios

type Hours = Int where 0 <= it <= 60
type Step = passing_check | failing_check | wait(Hours) | result(hours_ago: Hours)
type Steps = List<Step> where it.size <= 20

data PastCheck { at: Moment, passed: Bool }

// This is given every check, including those that came after the result.
fn should_be_flagged(past: [PastCheck], taken_at: Moment) -> Bool {
  latest = past.filter(check => check.at < taken_at).max_by(check => check.at) else return true
  not latest.passed or taken_at - latest.at > 26h
}

// A gap between checks has a lapse after 26 hours, and another each day after that.
fn lapses_in(gap: Duration) -> Int {
  if gap < 26h { 0 } else { 1 + (gap - 26h) / 24h }
}

test "flags, lapses and mail agree with a plain model" (steps: Steps) {
  set_time_limit(5m)
  with_server(() => {
    (bench, since) = (Bench.new("UV-1"), checkpoint())
    var last_at = moment_at(bench.analyst.get(bench.path), "pending_check.due_at")
    var past = List<PastCheck>(), posted = 0, lapses = 0

    // It ends with a check, so that no window is about to close.
    for step in copy steps + [Step.passing_check] {
      match step {
        :passing_check | :failing_check => {
          passed = step is :passing_check
          at = bench.check(if passed { lab.good } else { lab.bad_peak })
          past.push(PastCheck { at, passed })
          lapses += lapses_in(at - last_at)
          last_at = at
        }
        :wait(hours) => move_clock(1h * hours)
        :result(hours_ago) => {
          expect bench.post(lab.now() - 1h * hours_ago).status() == 201
          posted += 1
        }
      }
    }

    listed = bench.analyst.get("{bench.path}/results")
    expect listed.int_at("items.size") == posted
    for i in 0..posted {
      expect (listed.json_at("items.{i}.flag") != "null")
        == should_be_flagged(past, moment_at(listed, "items.{i}.taken_at"))
    }

    expect bench.outcomes().count(outcome => outcome == "lapsed") == lapses
    mails = lapses + past.count(check => not check.passed)
    expect becomes_true(1m, () => since.outgoing_calls("MAIL").size == mails)
  })
}
