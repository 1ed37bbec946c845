// An instrument's writes take turns, and each gets its time once it holds the instrument's lock.
// So they commit in the order of their times, and a check can never turn up before a result that
// was judged without it. `now()` wouldn't do for this, as it's the time that a transaction began.
import error
import sql { Row }
import server/db { Tx }
import server/row_ids { Id }
import ./access { Instruments }
import ./checks
import ./dating { ClockReading }
import ./instruments { Instrument }
import ./schedule { Window }

// Shows that this transaction has locked the instrument. `now` is the time of `clock`, unless that
// isn't after the instrument's last turn.
pub check Turn {
  pub readonly instrument: Instrument,
  pub readonly now: Moment,
  pub readonly clock: ClockReading,
}

// Every turn first saves any lapses, so that no write gets ahead of one. Fails with 404 if there's
// no such instrument.
pub fn begin(edit tx: Tx, id: Id<Instruments>) -> Turn {
  // Nobody gets a turn with a lapse outstanding.
  claim if succeeds and result.instrument.pending_check is some(open) {
    result.now < open.closes_at
  }

  claim if succeeds {
    any checks.end_missed_checks(_, locked) returned _ {
      locked.instrument.id == result.instrument.id and locked.now == result.now
    }
  }

  // Once a window's lapse is saved, so is the next window, or the next turn would save it again.
  claim after checks.end_missed_checks(_, locked) returned open {
    fails or open == locked.instrument.pending_check or Turn.set_pending_check(window: open) called
  }

  locked = lock(edit tx, id)
  pending_check = checks.end_missed_checks(edit tx, locked)
  if pending_check != locked.instrument.pending_check {
    locked.set_pending_check(edit tx, pending_check)
  }

  instrument = Instrument { ..locked.instrument, pending_check }
  Turn { instrument, now: locked.now, clock: locked.clock }
}

data Locked is Row { stored: instruments.Stored, last_turn_at: Moment }

fn lock(edit tx: Tx, id: Id<Instruments>) -> Turn {
  rows = access.instruments_for_turn()
  locked = error.found(tx.find_for_update<Locked>(rows, id))
  clock = dating.read_clock(edit tx)
  now = next_time(locked.last_turn_at, clock.time)
    else fail error.unavailable("the database's clock has gone back", code: "clock_went_back")
  tx.must_change("update {rows} set last_turn_at = {now} where id = {id}")
  Turn { instrument: locked.stored.instrument(), now, clock }
}

pub fn Turn.set_pending_check(self, edit tx: Tx, window: Window?) {
  tx.must_change("""
    update {access.instruments_for_turn()}
    set due_at = {window?.due_at}, closes_at = {window?.closes_at} where id = {@instrument.id}
    """)
}

// An instrument's time never repeats or goes back, even if the clock does. But no check gets older
// while that time waits for the clock, so this returns none if the wait would be over a minute.
fn next_time(last: Moment, clock: Moment) -> Moment? {
  claim if result is some(now) { last < now and clock <= now <= clock + 1m }
  claim if last < clock { result == clock }

  if last >= clock + 1m { return none }
  max(clock, last + 1us)
}

const noon = Moment.from_seconds(1_800_014_400)

expect next_time(noon, noon) == noon + 1us
expect next_time(noon, noon - 59s) == noon + 1us
expect next_time(noon, noon - 1m) is none
