// Where each result stands. The database opens a review for each result that's flagged or in doubt,
// as that result or a failure is saved (schema/review.stet). A result with no review is clear.
import json { Json }
import sql { Row }
import server/db
import server/row
import server/row_ids { Id }
import ./access { Checks, Decisions }
import ./checks { Check }
import ./results { SampleResult }

pub type Status = clear | open | accepted | withdrawn | repeated
pub Status is Json
pub Status is Row

// `doubted_by` is the first failure on record that reaches the result, if that isn't flagged.
// `decision_id` is its latest decision.
pub data Standing {
  result: SampleResult,
  status: Status,
  doubted_by: Id<Checks>?,
  decision_id: Id<Decisions>?,
}

pub Standing is Row

// Every result. The `limit` has Postgres look up each one's review, where a plain join could read
// all of the reviews for each page.
pub fn standings() -> sql.Rows<Standing> {
  """
    select sample_result.*, coalesce(its.status, 'clear') as status, doubted_by, decision_id
    from {access.results()} left join lateral (
      select * from {access.reviews()} where result_id = sample_result.id limit 1) its on true
    """
}

// The results that have this status, or all of them if it's none.
pub fn with_status(status: Status?) -> sql.Rows<Standing> {
  match status {
    none => standings()
    some(:clear) => standings().where("flag is null and status = 'clear'")
    some(wanted) => in_review(wanted)
  }
}

// The two ids are the review's, so that its indexes find a page, however rare the status is.
fn in_review(status: Status) -> sql.Rows<Standing> {
  """
    select result_id as id, review.instrument_id, sample, wavelength_pm, absorbance, taken_at,
      posted_at, analyst_id, flag, check_id, status, doubted_by, decision_id
    from {access.reviews()} cross join lateral (
      select * from {access.results()} where id = review.result_id limit 1) its
    where status = {status}
    """
}

// How many results a failure put in doubt as it was recorded. That never changes, since a result
// that's posted afterward has a later time than the check (turns.stet).
pub fn count_doubted_by(check: Check) -> Int {
  row.required(db.one<Int>("""
    select count(*) from {access.reviews()} join {access.results()} on id = result_id
    where doubted_by = {check.id} and posted_at < {check.ended_at}
    """))
}
