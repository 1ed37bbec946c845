// No route should be able to break these rules, so the tests write to the database themselves.
import sql
import server/db { Db }
import server/scenarios { move_clock }
import server/test_db
import ./lab { Bench, good, with_server }

with scenarios

// Check 1 passed. Result 1 was taken at once, and result 2 after the check had expired. Then
// check 2 passed.
fn with_history(scene: fn()) {
  with_server(() => {
    bench = Bench.new("UV-1")
    _ = bench.check(good)
    expect bench.flag() == "none"
    move_clock(27h)
    expect bench.flag() == "check_expired"
    _ = bench.check(good)
    scene()
  })
}

fn expect_refused(statement: Sql, rule: Str) {
  with db.Pool = db.new_pool(), Db = test_db.of_scene() {
    expect db.execute(db.unchecked(statement)) fails e and "{e}".contains(rule)
  }
}

test "the database refuses to change or remove history" {
  with_history(() => {
    expect_refused("update sample_result set flag = null where id = 2", "result_is_final")
    expect_refused("delete from sample_result where id = 2", "result_is_kept")
    expect_refused("update daily_check set allowed_seconds = 999999", "check_is_final")
    expect_refused("delete from daily_check where id = 2", "check_is_kept")
  })
}

test "the database refuses a result with the wrong flag" {
  with_history(() => {
    for (id, flag) in [(1, some("check_failed")), (2, none)] {
      expect_refused(
        """
          insert into sample_result
          select 99, instrument_id, sample, wavelength_pm, absorbance, taken_at, posted_at,
            analyst_id, {flag}::text, check_id
          from sample_result where id = {id}
          """,
        "flag_follows_latest_check",
      )
    }
  })
}

test "the database refuses a check that's dated before a result" {
  with_history(() => {
    expect_refused(
      """
        insert into daily_check
        select 99, instrument_id, outcome, due_at, closes_at, ended_at + interval '25 hours',
          technician_id, allowed_seconds, standards, readings, true, true
        from daily_check where id = 1
        """,
      "check_is_not_backdated",
    )
  })
}
