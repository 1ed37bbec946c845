// The daily checks that have ended. Ending one schedules the next.
import error
import json { Json }
import sql { Row }
import server/db { Page, Tx }
import server/http { Created, SignedIn }
import server/owned
import server/row
import server/row_ids { Id }
import server/verbs { Verbs }
import ./access { Checks, Instruments, Technician }
import ./flags { IntervalSeconds, RecordedCheck }
import ./instruments
import ./schedule
import ./standards { Readings, Standards }
import ./turns

pub fn add_routes(edit router: http.Router<Text>) {
  router.change("POST /instruments/:id/checks", record)
  router.read("GET /instruments/:id/checks", list)
}

pub type Outcome = passed | failed
pub Outcome is Json
pub Outcome is Row

// A check keeps the standards and the interval that applied when it was recorded.
pub data Check {
  id: Id<Checks>,
  instrument_id: Id<Instruments>,
  outcome: Outcome,
  due_at: Moment,
  closes_at: Moment,
  ended_at: Moment,
  technician_id: Int,
  allowed_seconds: IntervalSeconds,
  standards: json.AsText<Standards>,
  readings: json.AsText<Readings>,
  wavelength_passed: Bool,
  photometric_passed: Bool,
}

pub Check is Json
pub Check is Row

fn record(
  technician: Technician,
  edit tx: Tx,
  id: Id<Instruments>,
  readings: Readings,
) -> Created<Check> {
  turn = turns.begin(edit tx, id)
  (profile, window) = (turn.instrument.profile, turn.instrument.pending_check)
  verdict = profile.standards.value.judge(readings) else fail error.bad_request(
    "Send one reading for each of the instrument's standards, in their order.",
    code: "wrong_readings",
  )

  outcome: Outcome = if verdict.passed() { :passed } else { :failed }
  check = row.required(tx.execute_one<Check>("""
    insert into {access.checks_for_turn(turn)} (
      instrument_id, outcome, due_at, closes_at, ended_at, technician_id, allowed_seconds,
      standards, readings, wavelength_passed, photometric_passed)
    values (
      {id}, {outcome}, {window.due_at}, {window.closes_at}, {turn.now}, {technician.account_id},
      {profile.allowed_seconds}, {profile.standards}, {json.AsText(copy readings)},
      {verdict.wavelength_passed}, {verdict.photometric_passed})
    returning *
    """))

  turn.set_pending_check(edit tx, schedule.after_check(RecordedCheck {
    passed: verdict.passed(),
    recorded_at: turn.now,
    allowed_seconds: profile.allowed_seconds,
  }))

  Created(check)
}

fn list(_: SignedIn<Text>, id: Id<Instruments>, paging: owned.Wanted<100>) -> Page<Check> {
  _ = instruments.find(id)
  db.page<Check>(access.checks().where("instrument_id = {id}"), "id desc", paging.page())
}
