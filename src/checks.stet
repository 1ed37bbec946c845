// The daily checks that have ended. Ending one schedules the next.
import error
import json { Json }
import sql { Row }
import server/db { Page, Tx }
import server/http { Created, SignedIn, Staff }
import server/owned
import server/row
import server/row_ids { Id }
import server/verbs { Verbs }
import ./access { Checks, Instruments, Technician }
import ./alerts
import ./flags { IntervalSeconds, RecordedCheck }
import ./instruments
import ./schedule { Window }
import ./standards { Comparison, Readings, Standards }
import ./turns { Turn }

pub fn add_routes(edit router: http.Router<Text>) {
  router.change("POST /instruments/:id/checks", record)
  router.read("GET /instruments/:id/checks", list)
  router.change("DELETE /instruments/:id/pending-check", take_out_of_service)
}

pub type Outcome = passed | failed | lapsed
pub Outcome is Json
pub Outcome is Row

// A check keeps the standards and the interval that applied when it ended. One that lapsed ended
// as its window closed, and has no technician or readings.
pub data Check {
  id: Id<Checks>,
  instrument_id: Id<Instruments>,
  outcome: Outcome,
  due_at: Moment,
  closes_at: Moment,
  ended_at: Moment,
  technician_id: Int?,
  allowed_seconds: IntervalSeconds,
  standards: json.AsText<Standards>,
  readings: json.AsText<Readings>?,
  wavelength_passed: Bool?,
  photometric_passed: Bool?,
}

pub Check is Json { writes_null = true }
pub Check is Row

// A check that lapsed has none.
pub fn Check.comparisons(self) -> List<Comparison> {
  readings = @readings else return []
  @standards.value.compare(readings.value)
}

fn record(
  technician: Technician,
  edit tx: Tx,
  id: Id<Instruments>,
  readings: Readings,
) -> Created<Check> {
  turn = turns.begin(edit tx, id)
  profile = turn.instrument.profile
  verdict = profile.standards.value.judge(readings) else fail error.bad_request(
    "Send one reading for each of the instrument's standards, in their order.",
    code: "wrong_readings",
  )

  // A late check mustn't hide a lapse that the job hasn't got to yet.
  window =
    end_missed_checks(edit tx, turn) else schedule.starting(turn.now, profile.allowed_seconds)
  outcome: Outcome = if verdict.passed() { :passed } else { :failed }
  check = row.required(tx.execute_one<Check>("""
    insert into {access.checks_for_turn(turn)} (
      instrument_id, outcome, due_at, closes_at, ended_at, technician_id, allowed_seconds,
      standards, readings, wavelength_passed, photometric_passed)
    values (
      {id}, {outcome}, {window.due_at}, {window.closes_at}, {turn.now}, {technician.account_id},
      {profile.allowed_seconds}, {profile.standards}, {json.AsText(copy readings)},
      {verdict.wavelength_passed}, {verdict.photometric_passed})
    returning *
    """))

  if not verdict.passed() { alerts.queue(edit tx, check) }
  turn.set_pending_check(edit tx, schedule.after_check(RecordedCheck {
    passed: verdict.passed(),
    recorded_at: turn.now,
    allowed_seconds: profile.allowed_seconds,
  }))

  Created(check)
}

// Stops the schedule until a check is next recorded. Results are flagged as usual meanwhile.
fn take_out_of_service(_: Staff<Text>, edit tx: Tx, id: Id<Instruments>) {
  turn = turns.begin(edit tx, id)
  _ = end_missed_checks(edit tx, turn)
  turn.set_pending_check(edit tx, none)
}

// Runs until the server stops.
pub fn watch_deadlines() { access.deadlines().when_due(pass_deadline) }

fn pass_deadline(_: Text, edit tx: Tx, key: Str) {
  id = key.to_int() else panic("an instrument's key is a number")
  turn = turns.begin(edit tx, Id<Instruments>(id))
  turn.set_pending_check(edit tx, end_missed_checks(edit tx, turn))
}

// Saves a lapse for each window that has closed, and returns the one that's open now. There are
// several if the service has been down for days.
fn end_missed_checks(edit tx: Tx, turn: Turn) -> Window? {
  claim if succeeds { (result is none) == (turn.instrument.pending_check is none) }
  claim if succeeds and result is some(open) { turn.now < open.closes_at }

  profile = turn.instrument.profile
  var window = try turn.instrument.pending_check
  while window.has_closed(turn.now) {
    lapse = row.required(tx.execute_one<Check>("""
      insert into {access.checks_for_turn(turn)} (
        instrument_id, outcome, due_at, closes_at, ended_at, allowed_seconds, standards)
      values (
        {turn.instrument.id}, {Outcome.lapsed}, {window.due_at}, {window.closes_at},
        {window.closes_at}, {profile.allowed_seconds}, {profile.standards})
      returning *
      """))

    alerts.queue(edit tx, lapse)
    window = window.after_lapse()
  }

  window
}

fn list(_: SignedIn<Text>, id: Id<Instruments>, paging: owned.Wanted<100>) -> Page<Check> {
  _ = instruments.find(id)
  db.page<Check>(access.checks().where("instrument_id = {id}"), "id desc", paging.page())
}
