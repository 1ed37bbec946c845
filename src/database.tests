// No route should be able to break these rules, so the tests write to the database themselves.
import sql
import tasks
import server/db { Db }
import server/scenarios { Reply, kill, move_clock, wait }
import server/test_db
import ./lab { Bench, bad_absorbance, bad_peak, good, with_server }

with scenarios

// Check 1 passed. Result 1 was taken at once, and result 2 after the check had expired. Check 2 is
// the lapse, and then check 3 passed.
fn with_history(scene: fn()) {
  with_server(() => {
    bench = Bench.new("UV-1")
    _ = bench.check(good)
    expect bench.flag() == "none"
    move_clock(27h)
    expect bench.flag() == "check_expired"
    _ = bench.check(good)
    scene()
  })
}

fn execute(statement: Sql) -> Int {
  with db.Pool = db.new_pool(), Db = test_db.of_scene() { db.execute(db.unchecked(statement)) }
}

fn expect_refused(statement: Sql, rule: Str) {
  expect execute(statement) fails e and "{e.detail()}".contains(rule)
}

// A rule that refused every row would pass the other expects.
fn expect_accepted(statement: Sql) { expect execute(statement) == 1 }

test "the database refuses to change or remove history" {
  with_history(() => {
    expect_refused("update sample_result set flag = null where id = 2", "result_is_final")
    expect_refused("delete from sample_result where id = 2", "result_is_kept")
    expect_refused("update daily_check set allowed_seconds = 999999", "check_is_final")
    expect_refused("delete from daily_check where id = 2", "check_is_kept")
  })
}

// Adds a copy of a result. Any column that's passed replaces the original's.
fn copy_of_result(
  id: Int,
  flag: Sql = "flag",
  check_id: Sql = "check_id",
  taken_at: Sql = "taken_at",
  posted_at: Sql = "posted_at",
) -> Sql {
  """
    insert into sample_result (
      instrument_id, sample, wavelength_pm, absorbance, analyst_id, flag, check_id, taken_at,
      posted_at)
    select instrument_id, sample, wavelength_pm, absorbance, analyst_id, {flag}, {check_id},
      {taken_at}, {posted_at}
    from sample_result where id = {id}
    """
}

test "the database refuses a result with the wrong flag" {
  with_history(() => {
    expect_refused(copy_of_result(1, flag: "'check_failed'"), "flag_follows_measured_check")
    expect_refused(copy_of_result(2, flag: "null"), "flag_follows_measured_check")
  })
}

test "the database refuses the word none as a flag" {
  with_history(() => expect_refused(copy_of_result(1, flag: "'none'"), "known_flag"))
}

test "the database refuses a result that names any check but the latest before it" {
  with_server(() => {
    (bench, other) = (Bench.new("UV-1"), Bench.new("UV-2"))
    unchecked = bench.post()
    _ = bench.check(good)  // Check 1 is too early.
    _ = bench.check(good)  // Check 2 is the latest.
    move_clock(2h)
    _ = other.check(good)  // Check 3 is another instrument's.
    move_clock(25h)
    expired = bench.post()          // Check 4 is the lapse before this.
    checked_at = bench.check(good)  // Check 5 is too late for it,
    tied = bench.post(checked_at)   // and for a result at the same microsecond.
    expect bench.outcomes() == ["passed", "passed", "lapsed", "passed"]

    cases: List<(Reply, Int?)> = [(unchecked, none), (expired, 2), (tied, 2)]
    for (posted, latest) in cases {
      for check_id in [some(1), some(2), some(3), some(4), some(5), none] {
        statement = copy_of_result(posted.int_at("id"), check_id: "{check_id}::bigint")
        if check_id == latest {
          expect_accepted(statement)
        } else {
          expect_refused(statement, "result_names_latest_check")
        }
      }
    }
  })
}

test "the database refuses a check that's dated before a result" {
  with_history(() => {
    expect_refused(
      """
        insert into daily_check (
          instrument_id, outcome, due_at, closes_at, ended_at, technician_id, allowed_seconds,
          standards, readings, wavelength_passed, photometric_passed)
        select instrument_id, outcome, due_at, closes_at, ended_at + interval '25 hours',
          technician_id, allowed_seconds, standards, readings, true, true
        from daily_check where id = 1
        """,
      "check_is_not_backdated",
    )
  })
}

// A check of instrument 1, as the server would save it unless a field says otherwise.
data CheckRow {
  outcome: Text = "passed",
  wavelength_passed: Bool = true,
  photometric_passed: Bool = true,
  readings: Text = good,
  standards: Text = "\{\"holmium\":{lab.holmium},\"dichromate\":{lab.dichromate}}",
  allowed_seconds: Int = 93_600,
  age: Duration = 0s,
  measured_ago: Duration? = none,  // An older build saves no `measured_at`.
}

fn CheckRow.insert(self) -> Sql {
  """
    insert into daily_check (
      instrument_id, outcome, due_at, closes_at, ended_at, technician_id, allowed_seconds,
      standards, readings, wavelength_passed, photometric_passed, measured_at)
    select id, {@outcome}, due_at, closes_at, now() - {@age}, 2, {@allowed_seconds},
      {@standards}::text::jsonb, {@readings}::text::jsonb, {@wavelength_passed},
      {@photometric_passed}, now() - {@measured_ago}::interval
    from instrument where id = 1
    """
}

// Its outcome agrees with its halves.
fn judged(readings: Str, wavelength_passed: Bool, photometric_passed: Bool) -> CheckRow {
  outcome = if wavelength_passed and photometric_passed { "passed" } else { "failed" }
  CheckRow { outcome, wavelength_passed, photometric_passed, readings }
}

test "the database takes the verdict that a check's readings earn, and no other" {
  with_history(() => {
    for (readings, peaks, levels) in [
      (good, true, true),
      (`{"holmium_pm":[240130,539640],"dichromate":[0.738]}`, true, true),
      (bad_peak, false, true),
      (`{"holmium_pm":[242131,536640],"dichromate":[0.748]}`, false, true),
      (bad_absorbance, true, false),
      (`{"holmium_pm":[241130,536640],"dichromate":[0.737999]}`, true, false),
      (`{"holmium_pm":[536640,241130],"dichromate":[-0.748]}`, false, false),
    ] {
      expect_refused(judged(readings, not peaks, levels).insert(), "wavelength_follows_readings")
      expect_refused(judged(readings, peaks, not levels).insert(), "photometric_follows_readings")
      expect_accepted(judged(readings, peaks, levels).insert())
    }
  })
}

test "the database takes no verdict if a reading is missing or left over" {
  with_history(() => {
    for passed in [true, false] {
      for peaks in ["[]", "[242130]", "[242130,533640,533640]"] {
        readings = good.replace("[242130,533640]", peaks)
        expect_refused(judged(readings, passed, true).insert(), "wavelength_follows_readings")
      }

      for levels in ["[]", "[0.758,0.758]"] {
        readings = good.replace("[0.758]", levels)
        expect_refused(judged(readings, true, passed).insert(), "photometric_follows_readings")
      }
    }
  })
}

test "the database refuses an outcome that doesn't follow from the two halves" {
  with_history(() => {
    failure = judged(bad_peak, false, true)
    expect_refused(CheckRow { ..failure, outcome: "passed" }.insert(), "passes_by_both_halves")
    expect_refused(CheckRow { outcome: "failed" }.insert(), "passes_by_both_halves")
    expect_refused(CheckRow { ..failure, outcome: "lapsed" }.insert(), "measured_unless_lapsed")
    expect_refused(CheckRow { ..failure, outcome: "void" }.insert(), "known_outcome")
  })
}

test "the database refuses a check by other standards or another interval than an admin set" {
  with_history(() => {
    wider = CheckRow {}.standards.replace("3000", "4000")
    for row in [
      CheckRow { readings: bad_peak, standards: wider },
      CheckRow { allowed_seconds: 93_601 },
    ] {
      expect_refused(row.insert(), "recorded_check_uses_profile")
    }
  })
}

test "the database refuses a check that's dated before a result that hasn't been posted yet" {
  with_server(() => {
    bench = Bench.new("UV-1")
    _ = bench.check(bad_peak)
    move_clock(1h)
    taken_at = lab.now()
    move_clock(1h)
    for age in [90m, 1us] {
      expect_refused(CheckRow { age }.insert(), "check_is_dated_by_clock")
    }

    expect_accepted(CheckRow {}.insert())
    expect bench.flag(taken_at) == "check_failed"
  })
}

test "the database refuses a check that's before a result because the clock has gone back" {
  with_server(() => {
    _ = Bench.new("UV-1").post()
    move_clock(-30s)
    expect_refused(CheckRow {}.insert(), "check_is_not_backdated")
  })
}

test "the database refuses a check whose transaction was held open for over a minute" {
  with_history(() => {
    insert = CheckRow {}.insert()
    expect tasks.all(() => lab.execute_slowly(insert), () => lab.move_clock_in_a_second(1m)) fails e
      and "{e.detail()}".contains("check_is_dated_by_clock")
  })
}

test "the database refuses a check or a result from more than a minute in the future" {
  with_history(() => {
    expect_refused(CheckRow { age: -1m - 1us }.insert(), "check_is_dated_by_clock")
    ahead: Sql = "now() + interval '61 seconds'"
    postdated = copy_of_result(1, check_id: "3", taken_at: ahead, posted_at: ahead)
    expect_refused(postdated, "result_is_not_postdated")
    expect_accepted(CheckRow { age: -1m }.insert())
  })
}

// Changes instrument 1, and saves lapses for that many days from its deadline.
fn change_with_lapses(change: Sql, days: Int, allowed_seconds: Int = 93_600) -> Sql {
  """
    with lapses as (
      insert into daily_check (
        instrument_id, outcome, due_at, closes_at, ended_at, allowed_seconds, standards)
      select id, 'lapsed', due_at, closed.at, closed.at, {allowed_seconds}, standards
      from instrument, generate_series(
        closes_at, closes_at + {24h * (days - 1)}, interval '24 hours') closed (at)
      where id = 1)
    update instrument set {change} where id = 1
    """
}

test "the database refuses to change an overdue instrument without each of its lapses" {
  with_server(() => {
    _ = lab.register("UV-1")
    kill()  // Its job would save them.
    move_clock(26h + 24h + 1h)
    postpone: Sql = "closes_at = now() + interval '1 hour'"
    changes: List<Sql> = [
      copy postpone,
      "due_at = null, closes_at = null",
      "allowed_seconds = 1",
      "standards = jsonb_set(standards, array['holmium', '0', 'tolerance_pm'], '1')",
    ]

    for change in changes {
      expect_refused(change_with_lapses(change, 0), "lapses_are_saved_first")
    }

    expect_refused(change_with_lapses(postpone, 1), "lapses_are_saved_first")
    expect_refused(change_with_lapses(postpone, 2, allowed_seconds: 1), "lapses_are_saved_first")
    expect_accepted(change_with_lapses("name = 'UV-2'", 0))
    expect_accepted(change_with_lapses(postpone, 2))
  })
}

// Results 1 and 2 are in doubt, 3 is flagged and 4 is clear. Result 5 is another instrument's, and
// is flagged. Account 6 is a reviewer, whose decision 1 accepted result 1.
fn with_a_decision(scene: fn()) {
  with_server(() => {
    (bench, other) = (Bench.new("UV-1"), Bench.new("UV-2"))
    bench.drift()
    _ = other.post()
    reviewer = lab.add_account("Rev", "reviewer")
    expect reviewer.post("{bench.path}/decisions", lab.decision([1], "accepted")).status() == 201
    scene()
  })
}

test "the database refuses to change or remove a decision, or to end a review without one" {
  with_a_decision(() => {
    expect_refused("update decision set reason = 'Another'", "decision_is_final")
    expect_refused("delete from decision", "decision_is_kept")
    expect_refused("delete from review where result_id = 2", "review_is_kept")

    changes: List<Sql> = [
      "status = 'accepted' where result_id = 2",
      "status = 'accepted', decision_id = 1 where result_id = 2",
      "status = 'withdrawn' where result_id = 1",
      "status = 'open', decision_id = null where result_id = 1",
      "result_id = 4 where result_id = 2",
      "doubted_by = null where result_id = 2",
    ]

    for change in changes {
      expect_refused("update review set {change}", "status_follows_decision")
    }
  })
}

// A decision about instrument 1, as the server would save it unless a field says otherwise.
data DecisionRow {
  result_ids: List<Int> = [2],
  updated: List<Int> = [2],
  outcome: Text = "withdrawn",
  repeat_id: Int? = none,
  revise: Bool = false,
  reviewer_id: Int = 6,
}

fn DecisionRow.insert(self) -> Sql {
  """
    with added as (
      insert into decision (
        instrument_id, result_ids, outcome, reason, repeat_id, revise, reviewer_id, decided_at)
      values (
        1, {@result_ids}::bigint[], {@outcome}, 'Why', {@repeat_id}::bigint, {@revise},
        {@reviewer_id}, now())
      returning id, outcome)
    update review set decision_id = added.id, status = added.outcome from added
    where result_id = any({@updated})
    """
}

test "the database takes a decision only from a reviewer, on its instrument's open results" {
  with_a_decision(() => {
    for reviewer_id in 1..=3 {
      expect_refused(DecisionRow { reviewer_id }.insert(), "decision_names_a_reviewer")
    }

    for row in [
      DecisionRow { result_ids: [2, 3] },
      DecisionRow { result_ids: [2, 4], updated: [2, 4] },
      DecisionRow { result_ids: [5], updated: [5] },
    ] {
      expect_refused(row.insert(), "decision_reaches_its_results")
    }

    for row in [
      DecisionRow { outcome: "clear" },
      DecisionRow { outcome: "repeated" },
      DecisionRow { repeat_id: 4 },
      DecisionRow { outcome: "repeated", repeat_id: 4, result_ids: [2, 3], updated: [2, 3] },
      DecisionRow { result_ids: [], updated: [] },
    ] {
      expect_refused(row.insert(), "whole_decision")
    }

    expect_accepted(DecisionRow {}.insert())
  })
}

test "the database lets a decision replace another only with revise, and not be undone" {
  with_a_decision(() => {
    again = DecisionRow { result_ids: [1], updated: [1], revise: true }
    expect_refused(DecisionRow { ..again, revise: false }.insert(), "status_follows_decision")
    for _ in 0..2 { expect_accepted(again.insert()) }
    expect_refused(
      "update review set decision_id = decision_id - 1 where result_id = 1",
      "status_follows_decision",
    )
  })
}

test "another program's failure puts results in doubt, and no check can then come before it" {
  with_server(() => {
    bench = Bench.new("UV-1")
    _ = (bench.check(good), bench.post())
    expect_accepted(CheckRow { ..judged(bad_peak, false, true), age: -30s }.insert())
    expect bench.standings() == ["open null 2"]
    expect_refused(CheckRow {}.insert(), "check_is_not_before_a_failure")
  })
}

test "other programs' result and failure don't miss each other, whichever is first" {
  result = copy_of_result(1)
  failure = judged(bad_peak, false, true).insert()
  (first, second) = each((copy result, copy failure), (copy failure, copy result))
  with_server(() => {
    bench = Bench.new("UV-1")
    _ = (bench.check(good), bench.post())
    _ = tasks.all(
      () => lab.execute_slowly(first),
      () => {
        wait(500ms)
        expect_accepted(second)
      },
    )

    // A statement that had to wait may have used up an id.
    failure_id = bench.analyst.get("{bench.path}/checks").int_at("items.0.id")
    expect bench.outcomes() == ["passed", "failed"]
    expect bench.standings() == List<Text>.filled(2, "open null {failure_id}")
  })
}

test "the database refuses a check that's measured after it's recorded, and a measured lapse" {
  with_history(() => {
    expect_refused(CheckRow { measured_ago: -1us }.insert(), "measured_before_recorded")
    expect_refused(
      """
        insert into daily_check (
          instrument_id, outcome, due_at, closes_at, ended_at, measured_at, allowed_seconds,
          standards)
        select instrument_id, outcome, due_at, closes_at, ended_at, ended_at, allowed_seconds,
          standards
        from daily_check where id = 2
        """,
      "measured_before_recorded",
    )

    expect_accepted(CheckRow { measured_ago: 0s }.insert())
  })
}

// A result that names check 1, and was taken just as that had grown `age` old.
fn result_at_age(age: Duration, flag: Str?) -> Sql {
  """
    insert into sample_result (
      instrument_id, sample, wavelength_pm, absorbance, taken_at, posted_at, analyst_id, flag,
      check_id)
    select 1, 'S-1', 260000, 0.4312, measured_at + {age}, now(), 3, {flag}::text, id
    from daily_check where id = 1
    """
}

test "the database counts a pass's age from when it was measured, and so does the server" {
  with_server(() => {
    bench = Bench.new("UV-1")
    expect_accepted(CheckRow { measured_ago: 8h }.insert())
    measured_at = lab.moment_at(bench.analyst.get("{bench.path}/checks"), "items.0.measured_at")
    move_clock(19h)
    expect_refused(result_at_age(26h + 1us, none), "flag_follows_measured_check")
    expect_refused(result_at_age(26h, "check_expired"), "flag_follows_measured_check")
    expect_accepted(result_at_age(26h, none))
    expect_accepted(result_at_age(26h + 1us, "check_expired"))
    expect bench.flag(measured_at + 26h) == "none"
    expect bench.flag(measured_at + 26h + 1us) == "check_expired"
  })
}

test "the database refuses a pass that would take the place of a check that was measured after it" {
  failure = judged(bad_peak, false, true)
  earlier =
    each(CheckRow {}, CheckRow { measured_ago: 1h }, CheckRow { ..failure, measured_ago: 1h })
  with_server(() => {
    _ = Bench.new("UV-1")
    expect_accepted(earlier.insert())
    move_clock(1h)
    expect_accepted(CheckRow { ..failure, measured_ago: 72h }.insert())
    expect_refused(CheckRow { measured_ago: 3h }.insert(), "passes_are_in_order")
    expect_refused(pass_measured_after_check_1(0s), "passes_are_in_order")
    expect_accepted(pass_measured_after_check_1(1us))
  })
}

fn pass_measured_after_check_1(by: Duration) -> Sql {
  """
    insert into daily_check (
      instrument_id, outcome, due_at, closes_at, ended_at, measured_at, technician_id,
      allowed_seconds, standards, readings, wavelength_passed, photometric_passed)
    select 1, 'passed', due_at, closes_at, now(), coalesce(measured_at, ended_at) + {by}, 2,
      allowed_seconds, standards, {good}::text::jsonb, true, true
    from daily_check where id = 1
    """
}

test "the database refuses a check that's slipped in before a pass that was measured earlier" {
  with_server(() => {
    _ = Bench.new("UV-1")
    expect_accepted(CheckRow { age: -30s, measured_ago: 1h }.insert())
    failure = judged(bad_peak, false, true)
    expect_refused(failure.insert(), "passes_are_in_order")
    expect_accepted(CheckRow { ..failure, measured_ago: 2h }.insert())
  })
}
