// Sample results. Each is flagged as it's posted, and that's final: every check that could count
// is already on record, since a check can't be backdated and a result can't be from the future.
import error
import format
import json { Json }
import sql { Row }
import server/db { Page, Tx }
import server/http { Created, SignedIn }
import server/owned
import server/row
import server/row_ids { Id }
import server/verbs { Verbs }
import ./access { Analyst, Bearer, Checks, Instruments, Results }
import ./checks
import ./decisions { Decision }
import ./flags { Flag, RecordedCheck, Span }
import ./instruments
import ./reviews { Standing, Status }
import ./standards { Absorbance, Wavelength }
import ./turns { Turn }

pub fn add_routes(edit router: http.Router<Bearer>) {
  router.change("POST /instruments/:id/results", post)
  router.read("GET /instruments/:id/results", list)
  router.read("GET /results", list_all)
}

type SampleName = Text where 1 <= it.char_count() <= 200

// Only the analyst knows when a sample was measured, so there's no default. "now" is for a result
// that's sent as it's measured.
type TakenAt = now | at(Moment)

TakenAt is Shown, FromText {
  misfit = `must be a date and time, such as 2026-01-02T03:04:05Z, or "now"`

  fn text(self) -> Text {
    match self {
      :now => "now"
      :at(moment) => "{moment}"
    }
  }

  fn read(text: Str) -> TakenAt? {
    if text == "now" { :now } else { :at(try json.try_decode<Moment>(json.quote(text))) }
  }
}

data NewResult is Json {
  sample: SampleName,
  wavelength_pm: Wavelength,
  absorbance: Absorbance,
  taken_at: TakenAt,
}

// `check_id` is the latest check before `taken_at`, which decided the flag.
pub data SampleResult {
  id: Id<Results>,
  instrument_id: Id<Instruments>,
  sample: Text,
  wavelength_pm: Wavelength,
  absorbance: Absorbance,
  taken_at: Moment,
  posted_at: Moment,
  analyst_id: Int,
  flag: Flag?,
  check_id: Id<Checks>?,
}

pub SampleResult is Json { writes_null = true }
pub SampleResult is Row

data ResultView {
  result: format.Flat<SampleResult>,
  doubted_by: Id<Checks>?,
  decision: Decision?,
  status: Status,
}

ResultView is Json { writes_null = true }

fn view(standing: Standing, take decision: Decision?) -> ResultView {
  ResultView {
    result: format.Flat(standing.result),
    doubted_by: standing.doubted_by,
    decision,
    status: standing.status,
  }
}

fn post(analyst: Analyst, edit tx: Tx, id: Id<Instruments>, new: NewResult) -> Created<ResultView> {
  turn = turns.begin(edit tx, id)
  span = match new.taken_at {
    :at(moment) => Span { earliest: moment, latest: moment }
    // It was taken before it was sent, so a check that it has waited behind mustn't count.
    :now => turn.time_of(analyst.arrived)
  }

  if span.latest > turn.now {
    fail error.bad_request("taken_at is later than the database's clock.", code: "in_the_future")
  }

  deciding = checks_deciding(edit tx, turn, span)
  taken_at = flags.strictest_moment(span, deciding.map(check => check.recorded))
  latest = deciding.first_where(check => check.recorded.recorded_at < taken_at)
  flag = flags.flag_for(latest?.recorded, taken_at)

  // If it may have come before a check or after it, a failure on either side puts it in doubt.
  has_raced = deciding.any(check => check.recorded.recorded_at >= span.earliest)
  earliest_taken_at: Moment? = if has_raced { span.earliest } else { none }
  result_id = row.required(tx.execute_one<Id<Results>>("""
    insert into {access.results_for_analyst(analyst, turn)} (
      instrument_id, sample, wavelength_pm, absorbance, taken_at, posted_at, analyst_id,
      flag, check_id, earliest_taken_at)
    values (
      {id}, {new.sample}, {new.wavelength_pm}, {new.absorbance}, {taken_at}, {turn.now},
      {analyst.account_id}, {flag}, {latest?.id}, {earliest_taken_at})
    returning id
    """))

  Created(view(row.required(tx.find<Standing>(reviews.standings(), result_id)), decision: none))
}

data LatestCheck is Row { id: Id<Checks>, recorded: RecordedCheck }

// Each check that's the latest one before some moment of the span, newest first.
fn checks_deciding(edit tx: Tx, turn: Turn, span: Span) -> List<LatestCheck> {
  recorded = checks.on_record()
    .where("instrument_id = {turn.instrument.id} and outcome in ('passed', 'failed')")
  tx.all<LatestCheck>("""
    select id, outcome = 'passed' as passed, measured_at, ended_at as recorded_at, allowed_seconds
    from {recorded} ended
    where ended_at < {span.latest} and ended_at >= coalesce(
      (select max(earlier.ended_at) from {recorded} earlier where earlier.ended_at < {span.earliest}),
      '-infinity')
    order by ended_at desc
    """)
}

data Filter is http.Query { status: Status? }

fn list(
  _: SignedIn<Bearer>,
  id: Id<Instruments>,
  filter: Filter,
  paging: owned.Wanted<100>,
) -> Page<ResultView> {
  _ = instruments.find(id)
  newest_first(reviews.with_status(filter.status).where("instrument_id = {id}"), paging)
}

fn list_all(_: SignedIn<Bearer>, filter: Filter, paging: owned.Wanted<100>) -> Page<ResultView> {
  newest_first(reviews.with_status(filter.status), paging)
}

fn newest_first(rows: sql.Rows<Standing>, paging: owned.Wanted<100>) -> Page<ResultView> {
  page = db.page<Standing>(rows, "id desc", paging.page())
  latest = decisions.latest_on(page.items)
  items = page.items.map(standing => {
    view(standing, latest.first_where(decision => decision.id == standing.decision_id))
  })

  Page { items, next: page.next }
}
