// The auditors' downloads. A history has no limit on its size, so it's sent a batch at a time.
import csv
import error
import sql { Row }
import tasks
import server/db
import server/http
import server/row_ids { Id }
import server/sheets
import server/verbs { Verbs }
import ./access { Auditor, Bearer, Instruments }
import ./checks { Check }
import ./decisions { Decision }
import ./instruments
import ./snapshot { ResultLine, Snapshot }

pub fn add_routes(edit router: http.Router<Bearer>) {
  router.stream("GET /instruments/:id/flags.csv", send_flags)
  router.stream("GET /instruments/:id/checks.csv", send_checks)
  router.stream("GET /instruments/:id/decisions.csv", send_decisions)
}

const results_per_batch = 1_000
const checks_per_batch = 50  // Each has up to 200 readings.
const decisions_per_batch = 200

// A row for each result, flagged or not, since a lab has to show that the others were qualified.
// They're all as they stood when the download began.
fn send_flags(_: Auditor, edit out: http.Stream, id: Id<Instruments>) {
  _ = instruments.find(id)
  start = Snapshot.now(id)
  header: List<Text> = [
    "result_id", "sample", "taken_at", "posted_at", "analyst", "wavelength_pm", "absorbance",
    "flagged", "reason", "check_id", "analyst_id", "status", "doubted_by",
  ]

  send_sheet(edit out, "instrument-{id}-flags.csv", header, [:general, :words], (sheet, after) => {
    lines = start.results_after(after, results_per_batch)
    for line in lines { sheet.write_row(result_cells(line)) }
    lines.last()?.standing.result.id.value
  })
}

fn result_cells(line: ResultLine) -> List<Text> {
  (standing, posted) = (line.standing, line.standing.result)
  [
    "{posted.id}",
    posted.sample,
    "{posted.taken_at}",
    "{posted.posted_at}",
    line.analyst,
    "{posted.wavelength_pm}",
    "{posted.absorbance}",
    yes_or_no(posted.flag is not none),
    or_empty(posted.flag),
    or_empty(posted.check_id),
    "{posted.analyst_id}",
    "{standing.status}",
    or_empty(standing.doubted_by),
  ]
}

const checks_header: List<Text> = [
  "check_id", "outcome", "ended_at", "technician", "allowed_seconds", "standard", "wavelength_pm",
  "expected", "tolerance", "measured", "within_tolerance", "technician_id", "measured_at",
]

data CheckLine is Row { check: Check, technician: Text? }

// A row for each reading, and one for each check that lapsed.
fn send_checks(_: Auditor, edit out: http.Stream, id: Id<Instruments>) {
  _ = instruments.find(id)
  send_sheet(edit out, "instrument-{id}-checks.csv", checks_header, [], (sheet, after) => {
    lines = db.all<CheckLine>("""
      select ended.*, account.name as technician
      from {checks.on_record()} ended left join {access.accounts()} on account.id = technician_id
      where instrument_id = {id} and ended.id > {after}
      order by ended.id limit {checks_per_batch}
      """)

    for line in lines { write_check(edit sheet, line) }
    lines.last()?.check.id.value
  })
}

fn write_check(edit sheet: csv.Writer, line: CheckLine) {
  check = line.check
  start: List<Text> = [
    "{check.id}",
    "{check.outcome}",
    "{check.ended_at}",
    or_empty(line.technician),
    "{check.allowed_seconds}",
  ]

  if check.outcome is :lapsed {
    sheet.write_row(start + List<Text>.filled(checks_header.size - start.size, ""))
    return
  }

  (technician_id, measured_at) = (or_empty(check.technician_id), or_empty(check.measured_at))
  for compared in check.comparisons() {
    sheet.write_row(
      copy start + [
        compared.standard,
        "{compared.wavelength_pm}",
        compared.expected,
        compared.tolerance,
        compared.measured,
        yes_or_no(compared.is_within),
        technician_id,
        measured_at,
      ]
    )
  }
}

data DecisionLine is Row { decision: Decision, result_id: Int, sample: Text, reviewer: Text }

// A row for each result of each decision, even if that has since been revised.
fn send_decisions(_: Auditor, edit out: http.Stream, id: Id<Instruments>) {
  _ = instruments.find(id)
  header: List<Text> = [
    "decision_id", "result_id", "sample", "outcome", "reason", "repeat_id", "decided_at",
    "reviewer", "reviewer_id",
  ]

  formats: List<csv.ColumnFormat> = [:general, :general, :words, :general, :words]
  send_sheet(edit out, "instrument-{id}-decisions.csv", header, formats, (sheet, after) => {
    // A batch has whole decisions, and each can have 1,000 results, so it ends once it has enough.
    lines = db.all<DecisionLine>("""
      select batch.id, outcome, reason, repeat_id, reviewer_id, decided_at, result_id, sample,
        account.name as reviewer
      from (
        select *, sum(cardinality(result_ids)) over (order by id) as rows_so_far
        from (
          select * from {access.decisions()} where instrument_id = {id} and id > {after}
          order by id limit {decisions_per_batch}) next_ones) batch
      join {access.accounts()} on account.id = reviewer_id
      cross join unnest(result_ids) decided (result_id)
      cross join lateral (
        select sample from {access.results()} where id = decided.result_id limit 1) its
      where rows_so_far - cardinality(result_ids) < {results_per_batch}
      order by batch.id, result_id
      """)

    for line in lines { sheet.write_row(decision_cells(line)) }
    lines.last()?.decision.id.value
  })
}

fn decision_cells(line: DecisionLine) -> List<Text> {
  decision = line.decision
  [
    "{decision.id}",
    "{line.result_id}",
    line.sample,
    "{decision.outcome}",
    decision.reason,
    or_empty(decision.repeat_id),
    "{decision.decided_at}",
    line.reviewer,
    "{decision.reviewer_id}",
  ]
}

fn or_empty<T: Shown>(value: T?) -> Text {
  if value is some(present) { "{present}" } else { "" }
}

fn yes_or_no(is_so: Bool) -> Text {
  if is_so { "yes" } else { "no" }
}

// `write_batch` writes some of the rows after an id, and returns the last one's id, or none at the
// end. That misses no row, since an instrument's rows are never removed, and are committed in the
// order of their ids (turns.stet).
fn send_sheet(
  edit out: http.Stream,
  file_name: Str,
  header: [Text],
  take formats: List<csv.ColumnFormat>,
  write_batch: fn(edit csv.Writer, Int) -> Int? fails error.Error,
) {
  var sheet = csv.Writer.for_people(',', formats)
  sheet.write_row(header)
  out.send_with(http.bytes(200, sheets.content_type, []).as_attachment(file_name), to => {
    to.add("\u{feff}")  // Without this mark, Excel shows letters outside ASCII wrongly.
    var after = 0
    loop {
      last_id = tasks.limit_waits(30s, () => write_batch(edit sheet, after))
      to.add(sheet.take_text())
      after = last_id else break
    }
  })
}
