// The daily checks that have ended. Ending one schedules the next.
import error
import format
import json { Json }
import sql { Row }
import time
import server/db { Page, Tx }
import server/http { Created, SignedIn }
import server/owned
import server/row
import server/row_ids { Id }
import server/verbs { Verbs }
import ./access { Admin, Bearer, Checks, Instruments, Technician }
import ./alerts
import ./flags { IntervalSeconds, RecordedCheck }
import ./instruments
import ./schedule { Window }
import ./standards { Comparison, Readings, Standards, Verdict }
import ./turns { Turn }

pub fn add_routes(edit router: http.Router<Bearer>) {
  router.change("POST /instruments/:id/checks", record)
  router.read("GET /instruments/:id/checks", list)
  router.change("DELETE /instruments/:id/pending-check", take_out_of_service)
}

pub type Outcome = passed | failed | lapsed
pub Outcome is Json
pub Outcome is Row

// A check keeps the standards and the interval that applied when it ended. One that lapsed ended
// as its window closed, and has no technician, readings or `measured_at`.
pub data Check {
  id: Id<Checks>,
  instrument_id: Id<Instruments>,
  outcome: Outcome,
  due_at: Moment,
  closes_at: Moment,
  ended_at: Moment,
  measured_at: Moment?,
  technician_id: Int?,
  allowed_seconds: IntervalSeconds,
  standards: json.AsText<Standards>,
  readings: json.AsText<Readings>?,
  wavelength_passed: Bool?,
  photometric_passed: Bool?,
}

pub Check is Json { writes_null = true }
pub Check is Row

// Every check. One that was saved with no `measured_at` was measured as it was recorded.
pub fn on_record() -> sql.Rows<Check> {
  """
    select id, instrument_id, outcome, due_at, closes_at, ended_at, technician_id, allowed_seconds,
      standards, readings, wavelength_passed, photometric_passed,
      case when outcome <> 'lapsed' then coalesce(measured_at, ended_at) end as measured_at
    from {access.checks()}
    """
}

// A check that lapsed has none.
pub fn Check.comparisons(self) -> List<Comparison> {
  readings = @readings else return []
  @standards.value.compare(readings.value)
}

// A Timestamp has a year from 0 to 9999, where a Moment could be too early for Postgres.
data NewCheck is Json { readings: format.Flat<Readings>, measured_at: time.Timestamp? }

fn record(
  technician: Technician,
  edit tx: Tx,
  id: Id<Instruments>,
  new: NewCheck,
) -> Created<Check> {
  // The next check is scheduled by the very times, verdict and interval that were saved.
  claim before schedule.after_check(scheduled) {
    any save(_, saved_in, _, measurement) returned _ {
      measurement is some(measured)
        and scheduled.measured_at == measured.measured_at
        and scheduled.recorded_at == saved_in.now
        and scheduled.passed == measured.verdict.passed()
        and scheduled.allowed_seconds == saved_in.instrument.profile.allowed_seconds
    }
  }

  turn = turns.begin(edit tx, id)
  (profile, readings) = (turn.instrument.profile, new.readings.value)
  verdict = profile.standards.value.judge(readings) else fail error.bad_request(
    "Send one reading for each of the instrument's standards, in their order.",
    code: "wrong_readings",
  )

  measured_at = if new.measured_at is some(stated) { stated.moment() } else { turn.now }
  recorded = RecordedCheck {
    passed: verdict.passed(),
    measured_at,
    recorded_at: turn.now,
    allowed_seconds: profile.allowed_seconds,
  }

  is_overtaken = has_check_since(edit tx, turn, measured_at)
  if refusal(recorded, is_overtaken) is some(reason) { fail reason.error() }

  window = turn.instrument.pending_check else schedule.starting(turn.now, profile.allowed_seconds)
  check = save(edit tx, turn, window, Measurement { technician, readings, verdict, measured_at })
  turn.set_pending_check(edit tx, schedule.after_check(recorded))
  Created(check)
}

// Whether any check on record was measured at that time or later. None is recorded before it's
// measured, so the index on `ended_at` rules out the older ones.
fn has_check_since(edit tx: Tx, turn: Turn, measured_at: Moment) -> Bool {
  tx.one<Int>("""
    select id from {on_record()} ended
    where instrument_id = {turn.instrument.id} and outcome in ('passed', 'failed')
      and ended_at >= {measured_at} and measured_at >= {measured_at}
    order by ended_at limit 1
    """)
    is not none
}

type Refusal = in_the_future | too_old | out_of_order

// `is_overtaken` says that a check on record was measured at the same time as this one, or later.
fn refusal(check: RecordedCheck, is_overtaken: Bool) -> Refusal? {
  // A check gets the first refusal that applies to it, and none if none does.
  spec age = check.recorded_at.micros() - check.measured_at.micros()
  spec has_run_out = check.passed and age >= check.allowed_seconds * 1_000_000
  claim (result == :in_the_future) == (age < 0)
  claim (result == :too_old) == has_run_out
  claim (result == :out_of_order)
    == (age >= 0 and not has_run_out and check.passed and is_overtaken)

  // No failure that has happened is kept off the record.
  claim if not check.passed and check.measured_at <= check.recorded_at { result is none }

  // No check lapses in the act of being recorded.
  claim if result is none and check.recorded_at < year_10000 {
    check.recorded_at < schedule.after_check(check).closes_at
  }

  if check.measured_at > check.recorded_at { return :in_the_future }
  if not check.passed { return none }
  if check.recorded_at - check.measured_at >= Duration.from_seconds(check.allowed_seconds) {
    return :too_old
  }

  if is_overtaken { :out_of_order } else { none }
}

fn Refusal.error(self) -> error.Error {
  match self {
    :in_the_future =>
      error.bad_request("measured_at is later than the database's clock.", code: "in_the_future")
    :too_old => error.bad_request("That pass has already run out.", code: "too_old")
    :out_of_order => error.conflict(
      "A check on record was measured at the same time as that pass, or later.",
      code: "out_of_order",
    )
  }
}

// Stops the schedule until a check is next recorded. Results are flagged as usual meanwhile.
fn take_out_of_service(_: Admin, edit tx: Tx, id: Id<Instruments>) {
  turns.begin(edit tx, id).set_pending_check(edit tx, none)
}

// Saves a lapse for each window that has closed, and returns the one that's open now. There are
// several if the service has been down for days.
pub fn end_missed_checks(edit tx: Tx, turn: Turn) -> Window? {
  claim if succeeds { (result is none) == (turn.instrument.pending_check is none) }
  claim if succeeds and result is some(open) { turn.now < open.closes_at }

  // No day is skipped or counted twice.
  claim if succeeds and turn.now < year_10000 and turn.instrument.pending_check is some(first) {
    save.calls.size == windows_missed(first, turn.now)
  }

  claim before save(_, _, missed, _) {
    if turn.now < year_10000 and turn.instrument.pending_check is some(first) {
      missed.closes_at.micros() == first.closes_at.micros() + save.calls.size * day_micros
    }
  }

  first = try turn.instrument.pending_check
  var window = first
  while window.has_closed(turn.now) {
    invariant if turn.now < year_10000 {
      window.closes_at.micros() == first.closes_at.micros() + save.calls.size * day_micros
        and (save.calls.size == 0 or window.closes_at.micros() - day_micros <= turn.now.micros())
    }

    _ = save(edit tx, turn, window, none)
    window = window.after_lapse()
  }

  window
}

const day_micros = 86_400_000_000
const year_10000 = Moment.from_seconds(253_402_300_800)  // Later on, a Moment's sums are clamped.

spec fn windows_missed(first: Window, now: Moment) -> Int {
  overdue = now.micros() - first.closes_at.micros()
  if overdue < 0 { 0 } else { 1 + overdue / day_micros }
}

check Measurement {
  technician: Technician,
  readings: Readings,
  pub readonly verdict: Verdict,
  pub readonly measured_at: Moment,
}

// Saves the check that ends `window`, which has lapsed if there's no measurement. main.stet lets no
// other function add a check, or a mail.
fn save(edit tx: Tx, turn: Turn, window: Window, measurement: Measurement?) -> Check {
  // A window never lapses early, and a late check never takes the place of a lapse.
  proved require if turn.now < year_10000 {
    (measurement is none) == (window.closes_at <= turn.now)
  }

  // A verdict is the one that its readings earn by this instrument's standards.
  proved require if measurement is some(measured) {
    turn.instrument.profile.standards.value.judge(measured.readings) == measured.verdict
  }

  // No check is from the future, and no pass has already run out.
  proved require if measurement is some(measured) {
    measured.measured_at <= turn.now
      and (not measured.verdict.passed()
        or turn.now.micros() - measured.measured_at.micros()
          < turn.instrument.profile.allowed_seconds * 1_000_000)
  }

  // The lead is mailed about every check that fails or lapses, and about no other.
  claim if succeeds and result.outcome is not :passed { alerts.queue(check: result) returned _ }
  claim before alerts.queue(_, check) { check.outcome is not :passed and not alerts.queue called }

  profile = turn.instrument.profile
  (outcome, ended_at) = match measurement {
    some(measured) if measured.verdict.passed() => (Outcome.passed, turn.now)
    some(_) => (Outcome.failed, turn.now)
    none => (Outcome.lapsed, window.closes_at)
  }

  readings = measurement.map(measured => json.AsText(copy measured.readings))
  check = row.required(tx.execute_one<Check>("""
    insert into {access.checks_for_turn(turn)} (
      instrument_id, outcome, due_at, closes_at, ended_at, measured_at, technician_id,
      allowed_seconds, standards, readings, wavelength_passed, photometric_passed)
    values (
      {turn.instrument.id}, {outcome}, {window.due_at}, {window.closes_at}, {ended_at},
      {measurement?.measured_at}, {measurement?.technician.account_id}, {profile.allowed_seconds},
      {profile.standards}, {readings}, {measurement?.verdict.wavelength_passed},
      {measurement?.verdict.photometric_passed})
    returning *
    """))

  if check.outcome is not :passed { alerts.queue(edit tx, check) }
  check
}

fn list(_: SignedIn<Bearer>, id: Id<Instruments>, paging: owned.Wanted<100>) -> Page<Check> {
  _ = instruments.find(id)
  db.page<Check>(on_record().where("instrument_id = {id}"), "id desc", paging.page())
}
