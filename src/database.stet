// The database's migrations, in the order that they run, and its clock. To see what holds today of
// a table, read its file in schema/, which has its columns and each rule that's in force on it.
import server/db { Tx }
import server/idempotency_sql
import server/jobs_sql
import server/row
import ./schema/account
import ./schema/daily_check
import ./schema/decision
import ./schema/instrument
import ./schema/retired
import ./schema/review
import ./schema/sample_result

pub type Migrations {}

// At startup the server runs any of these that it hasn't run before, so never edit or reorder one
// that has shipped. To change a table, write a step in its file, and add that at the end here. Move
// any step that it replaces to schema/retired.stet, or if part of that still holds, say which part.
pub Migrations is db.Schema {
  steps = [
    // Another app has another id, so neither starts on the other's database.
    db.app_id("f34ac593d6a9a9d1"),
    idempotency_sql.create_table,
    account.create_account,
    instrument.create_instrument,
    daily_check.create_daily_check,
    sample_result.create_sample_result,
    daily_check.check_is_final,
    daily_check.check_is_kept,
    sample_result.result_is_final,
    sample_result.result_is_kept,
    retired.flag_follows_latest_check,
    sample_result.index_results_by_time,
    daily_check.check_is_not_backdated,
    jobs_sql.create_calls_table,
    daily_check.allow_lapsed_checks,
    instrument.allow_no_pending_check,
    sample_result.result_names_latest_check,
    daily_check.limit_outcomes,
    daily_check.wavelength_follows_readings,
    daily_check.photometric_follows_readings,
    retired.check_uses_instruments_profile,
    daily_check.check_is_dated_by_clock,
    sample_result.result_is_not_postdated,
    instrument.lapses_are_saved_first,
    daily_check.recorded_check_uses_profile,
    retired.drop_check_uses_instruments_profile,
    sample_result.limit_flags,
    review.create_review,
    review.review_new_results,
    review.review_before_failures,
    retired.review_old_results,
    review.index_reviews_by_status,
    review.index_reviews_by_doubt,
    decision.create_decision,
    review.add_latest_decision,
    decision.add_repeat,
    decision.index_decisions_by_instrument,
    decision.limit_decisions,
    decision.decision_is_final,
    decision.decision_is_kept,
    review.review_is_kept,
    decision.decision_names_a_reviewer,
    review.status_follows_decision,
    decision.decision_reaches_its_results,
    daily_check.check_is_not_before_a_failure,
    daily_check.add_measured_at,
    sample_result.flag_follows_measured_check,
    retired.drop_flag_follows_latest_check,
    daily_check.passes_are_in_order,
    daily_check.index_passes_by_measuring,
    sample_result.add_earliest_taken_at,
    review.create_doubt,
    review.review_by_doubt,
  ]
}

// What the database's clock says. It's never before the transaction began, even if the clock has
// gone back since, because check_is_dated_by_clock would refuse a check with such a time.
pub fn time(edit tx: Tx) -> Moment {
  row.required(tx.one<Moment>("select greatest(now(), clock_timestamp())"))
}
