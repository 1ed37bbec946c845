// No route should be able to break these rules, so the tests write to the database themselves.
import sql
import server/db { Db }
import server/scenarios { Reply, move_clock }
import server/test_db
import ./lab { Bench, good, with_server }

with scenarios

// Check 1 passed. Result 1 was taken at once, and result 2 after the check had expired. Check 2 is
// the lapse, and then check 3 passed.
fn with_history(scene: fn()) {
  with_server(() => {
    bench = Bench.new("UV-1")
    _ = bench.check(good)
    expect bench.flag() == "none"
    move_clock(27h)
    expect bench.flag() == "check_expired"
    _ = bench.check(good)
    scene()
  })
}

fn execute(statement: Sql) -> Int {
  with db.Pool = db.new_pool(), Db = test_db.of_scene() { db.execute(db.unchecked(statement)) }
}

fn expect_refused(statement: Sql, rule: Str) {
  expect execute(statement) fails e and "{e}".contains(rule)
}

// A rule that refused every row would pass the other expects.
fn expect_accepted(statement: Sql) { expect execute(statement) == 1 }

test "the database refuses to change or remove history" {
  with_history(() => {
    expect_refused("update sample_result set flag = null where id = 2", "result_is_final")
    expect_refused("delete from sample_result where id = 2", "result_is_kept")
    expect_refused("update daily_check set allowed_seconds = 999999", "check_is_final")
    expect_refused("delete from daily_check where id = 2", "check_is_kept")
  })
}

test "the database refuses a result with the wrong flag" {
  with_history(() => {
    for (id, flag) in [(1, some("check_failed")), (2, none)] {
      expect_refused(
        """
          insert into sample_result
          select 99, instrument_id, sample, wavelength_pm, absorbance, taken_at, posted_at,
            analyst_id, {flag}::text, check_id
          from sample_result where id = {id}
          """,
        "flag_follows_latest_check",
      )
    }
  })
}

// A copy of a result that names another check.
fn result_naming(id: Int, check_id: Int?) -> Sql {
  """
    insert into sample_result
    select nextval('sample_result_id_seq'), instrument_id, sample, wavelength_pm, absorbance,
      taken_at, posted_at, analyst_id, flag, {check_id}::bigint
    from sample_result where id = {id}
    """
}

test "the database refuses a result that names any check but the latest before it" {
  with_server(() => {
    (bench, other) = (Bench.new("UV-1"), Bench.new("UV-2"))
    unchecked = bench.post()
    _ = bench.check(good)  // Check 1 is too early.
    _ = bench.check(good)  // Check 2 is the latest.
    move_clock(2h)
    _ = other.check(good)  // Check 3 is another instrument's.
    move_clock(25h)
    expired = bench.post()          // Check 4 is the lapse before this.
    checked_at = bench.check(good)  // Check 5 is too late for it,
    tied = bench.post(checked_at)   // and for a result at the same microsecond.
    expect bench.outcomes() == ["passed", "passed", "lapsed", "passed"]

    cases: List<(Reply, Int?)> = [(unchecked, none), (expired, 2), (tied, 2)]
    for (posted, latest) in cases {
      for check_id in [some(1), some(2), some(3), some(4), some(5), none] {
        statement = result_naming(posted.int_at("id"), check_id)
        if check_id == latest {
          expect_accepted(statement)
        } else {
          expect_refused(statement, "result_names_latest_check")
        }
      }
    }
  })
}

test "the database refuses a check that's dated before a result" {
  with_history(() => {
    expect_refused(
      """
        insert into daily_check
        select 99, instrument_id, outcome, due_at, closes_at, ended_at + interval '25 hours',
          technician_id, allowed_seconds, standards, readings, true, true
        from daily_check where id = 1
        """,
      "check_is_not_backdated",
    )
  })
}
