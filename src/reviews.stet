// Where each result stands. The database opens a review for each result that's flagged or in doubt,
// as that result or a failure is saved (schema/review.stet). A result with no review is clear.
import json { Json }
import sql { Row }
import server/db
import server/row
import server/row_ids { Id }
import ./access { Checks, Decisions, Instruments }
import ./checks { Check }
import ./results { SampleResult }

pub type Status = clear | open | accepted | withdrawn | repeated
pub Status is Json
pub Status is Row

// `doubted_by` is the first failure on record that reaches the result, if that isn't flagged.
// `decision_id` is its latest decision.
pub data Standing {
  result: SampleResult,
  status: Status,
  doubted_by: Id<Checks>?,
  decision_id: Id<Decisions>?,
}

pub Standing is Row

// Every result. The `limit` has Postgres look up each one's review, where a plain join could read
// all of the reviews for each page.
pub fn standings() -> sql.Rows<Standing> {
  """
    select sample_result.*, coalesce(its.status, 'clear') as status, doubted_by, decision_id
    from {access.results()} left join lateral (
      select * from {access.reviews()} where result_id = sample_result.id limit 1) its on true
    """
}

// The results that have this status, or all of them if it's none.
pub fn with_status(status: Status?) -> sql.Rows<Standing> {
  match status {
    none => standings()
    some(:clear) => standings().where("flag is null and status = 'clear'")
    some(wanted) => in_review(wanted)
  }
}

// The two ids are the review's, so that its indexes find a page, however rare the status is.
fn in_review(status: Status) -> sql.Rows<Standing> {
  """
    select result_id as id, review.instrument_id, sample, wavelength_pm, absorbance, taken_at,
      posted_at, analyst_id, flag, check_id, status, doubted_by, decision_id
    from {access.reviews()} cross join lateral (
      select * from {access.results()} where id = review.result_id limit 1) its
    where status = {status}
    """
}

// How many results a failure put in doubt as it was recorded. That never changes, since a result
// that's posted afterward has a later time than the check (turns.stet).
pub fn count_doubted_by(check: Check) -> Int {
  row.required(db.one<Int>("""
    select count(*) from {access.reviews()} join {access.results()} on id = result_id
    where doubted_by = {check.id} and posted_at < {check.ended_at}
    """))
}

// One moment of an instrument's history, as the ids of its newest rows. Those are committed in the
// order of their ids (turns.stet) and never change, so this holds nothing open in the database.
pub data Cut { instrument_id: Id<Instruments>, result_id: Int, check_id: Int, decision_id: Int }
Cut is Row

pub fn Cut.now(id: Id<Instruments>) -> Cut {
  row.required(db.one<Cut>("""
    select {id}::bigint as instrument_id,
      (select coalesce(max(id), 0) from {access.results()} where instrument_id = {id}) as result_id,
      (select coalesce(max(id), 0) from {access.checks()} where instrument_id = {id}) as check_id,
      (select coalesce(max(id), 0) from {access.decisions()} where instrument_id = {id})
        as decision_id
    """))
}

// These results as they stood at the cut, without what later failures and decisions have done.
pub fn Cut.rewind(self, standings: [Standing]) -> List<Standing> {
  decided_since = standings.filter(standing => @is_before_decision_on(standing))
  earlier = @latest_decisions(decided_since.map(standing => standing.result.id.value))
  standings.map(standing => {
    if standing.doubted_by is some(failure) and failure.value > @check_id {
      return Standing { ..standing, status: :clear, doubted_by: none, decision_id: none }
    }

    if not @is_before_decision_on(standing) { return standing }
    decided = earlier.get(standing.result.id.value)
    Standing { ..standing, status: decided?.status else :open, decision_id: decided?.decision_id }
  })
}

fn Cut.is_before_decision_on(self, standing: Standing) -> Bool {
  standing.decision_id is some(latest) and latest.value > @decision_id
}

data Decided is Row { result_id: Int, decision_id: Id<Decisions>, status: Status }

// This reads all of the instrument's decisions, so it's only for results that have had another.
fn Cut.latest_decisions(self, result_ids: [Int]) -> Map<Int, Decided> {
  if result_ids.is_empty() { return Map() }
  found = db.all<Decided>("""
    select distinct on (result_id) result_id, id as decision_id, outcome as status
    from {access.decisions()} cross join unnest(result_ids) decided (result_id)
    where instrument_id = {@instrument_id} and id <= {@decision_id}
      and result_id in (select unnest({result_ids}::bigint[]))
    order by result_id, id desc
    """)

  Map.of(found, decided => (decided.result_id, decided))
}
