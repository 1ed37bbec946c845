// Sample results. Each is flagged as it's posted, and that's final: every check that could count
// is already on record, since a check can't be backdated and a result can't be from the future.
import format
import json { Json }
import sql { Row }
import server/db { Page, Tx }
import server/http { Created, SignedIn }
import server/owned
import server/row
import server/row_ids { Id }
import server/verbs { Verbs }
import ./access { Analyst, Bearer, Checks, Instruments, Results }
import ./dating { TakenAt }
import ./decisions { Decision }
import ./flags { Flag }
import ./instruments
import ./reviews { Standing, Status }
import ./standards { Absorbance, Wavelength }
import ./turns

pub fn add_routes(edit router: http.Router<Bearer>) {
  router.change("POST /instruments/:id/results", post)
  router.read("GET /instruments/:id/results", list)
  router.read("GET /results", list_all)
}

type SampleName = Text where 1 <= it.char_count() <= 200

data NewResult is Json {
  sample: SampleName,
  wavelength_pm: Wavelength,
  absorbance: Absorbance,
  taken_at: TakenAt,
}

// `check_id` is the latest check before `taken_at`, which decided the flag.
pub data SampleResult {
  id: Id<Results>,
  instrument_id: Id<Instruments>,
  sample: Text,
  wavelength_pm: Wavelength,
  absorbance: Absorbance,
  taken_at: Moment,
  posted_at: Moment,
  analyst_id: Int,
  flag: Flag?,
  check_id: Id<Checks>?,
}

pub SampleResult is Json { writes_null = true }
pub SampleResult is Row

data ResultView {
  result: format.Flat<SampleResult>,
  doubted_by: Id<Checks>?,
  decision: Decision?,
  status: Status,
}

ResultView is Json { writes_null = true }

fn view(standing: Standing, take decision: Decision?) -> ResultView {
  ResultView {
    result: format.Flat(standing.result),
    doubted_by: standing.doubted_by,
    decision,
    status: standing.status,
  }
}

fn post(analyst: Analyst, edit tx: Tx, id: Id<Instruments>, new: NewResult) -> Created<ResultView> {
  turn = turns.begin(edit tx, id)
  dated = dating.date(edit tx, turn, new.taken_at, analyst.arrived)
  flag = flags.flag_for(dated.latest_check?.recorded, dated.taken_at)
  result_id = row.required(tx.execute_one<Id<Results>>("""
    insert into {access.results_for_analyst(analyst, turn)} (
      instrument_id, sample, wavelength_pm, absorbance, taken_at, posted_at, analyst_id,
      flag, check_id, earliest_taken_at)
    values (
      {id}, {new.sample}, {new.wavelength_pm}, {new.absorbance}, {dated.taken_at}, {turn.now},
      {analyst.account_id}, {flag}, {dated.latest_check?.id}, {dated.earliest_taken_at})
    returning id
    """))

  Created(view(row.required(tx.find<Standing>(reviews.standings(), result_id)), decision: none))
}

data Filter is http.Query { status: Status? }

fn list(
  _: SignedIn<Bearer>,
  id: Id<Instruments>,
  filter: Filter,
  paging: owned.Wanted<100>,
) -> Page<ResultView> {
  _ = instruments.find(id)
  newest_first(reviews.with_status(filter.status).where("instrument_id = {id}"), paging)
}

fn list_all(_: SignedIn<Bearer>, filter: Filter, paging: owned.Wanted<100>) -> Page<ResultView> {
  newest_first(reviews.with_status(filter.status), paging)
}

fn newest_first(rows: sql.Rows<Standing>, paging: owned.Wanted<100>) -> Page<ResultView> {
  page = db.page<Standing>(rows, "id desc", paging.page())
  latest = decisions.latest_on(page.items)
  items = page.items.map(standing => {
    view(standing, latest.first_where(decision => decision.id == standing.decision_id))
  })

  Page { items, next: page.next }
}
