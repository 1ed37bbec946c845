// How a result gets its `taken_at`, from its arrival to its saving. One that states a time keeps
// it. One that's sent as "now" was measured before it was sent, so it's dated by when it arrived,
// and a check that it then waited behind doesn't count for it:
//
// 1. `access.sign_in` notes the arrival by this server's own clock, before any wait.
// 2. The request waits for its instrument's turn, which begins with `read_clock`.
// 3. `arrival_span` counts back from that reading to what the database's clock said at the arrival.
//    The reading took a trip to the database, so the answer is a span and not a moment.
// 4. `date_within` picks a moment of the span. If a check was recorded during the span, nobody
//    knows which came first, so it picks one at which the result is flagged, if there is one.
// 5. `results.post` flags the result as of that moment, and saves it.
import error
import json
import sql { Row }
import server/db { Tx }
import server/row
import server/row_ids { Id }
import ./access { Checks }
import ./checks
import ./database
import ./flags { RecordedCheck }
import ./turns { Turn }

// Only the analyst knows when a sample was measured, so there's no default.
pub type TakenAt = now | at(Moment)

pub TakenAt is Shown, FromText {
  misfit = `must be a date and time, such as 2026-01-02T03:04:05Z, or "now"`

  fn text(self) -> Text {
    match self {
      :now => "now"
      :at(moment) => "{moment}"
    }
  }

  fn read(text: Str) -> TakenAt? {
    if text == "now" { :now } else { :at(try json.try_decode<Moment>(json.quote(text))) }
  }
}

// `latest_check` is the last one that was recorded before `taken_at`, and so decides the flag.
// `earliest_taken_at` is only there if the result raced a check. It's the start of the span, which
// lets a failure on either side of that check put the result in doubt.
pub data Dated { taken_at: Moment, latest_check: Candidate?, earliest_taken_at: Moment? }

// A check that could decide a result's flag.
pub data Candidate { id: Id<Checks>, recorded: RecordedCheck }
Candidate is Row

// The first and the last moment at which a result can have been taken, by the database's clock.
// They're the same if the time is known exactly.
data Span { earliest: Moment, latest: Moment }

// Fails with 400 if the stated time hasn't come, since a check could still be recorded before it.
pub fn date(edit tx: Tx, turn: Turn, stated: TakenAt, arrived: MonotonicTime) -> Dated {
  span = match stated {
    :at(moment) => Span { earliest: moment, latest: moment }
    :now => arrival_span(turn, arrived)
  }

  if span.latest > turn.now {
    fail error.bad_request("taken_at is later than the database's clock.", code: "in_the_future")
  }

  date_within(span, find_candidates(edit tx, turn, span))
}

// ## From this server's clock to the database's

// Ties the two clocks together. The database's said `time` at some point while this server's was
// between `earliest` and `latest`.
pub type ClockReading { pub readonly time: Moment, earliest: MonotonicTime, latest: MonotonicTime }

// One question would do if answers were always prompt. But a late answer would make the span long,
// and could get a result flagged by a failure that had ended before it was sent. So this asks
// twice, and the reading is close unless both answers are late.
pub fn read_clock(edit tx: Tx) -> ClockReading {
  first = row.required(tx.one<Moment>("select clock_timestamp()"))
  asked_again = Clock.monotonic()
  second = database.time(edit tx)
  ClockReading(first, asked_again, second, answered: Clock.monotonic())
}

// The database's clock said `second` after it was asked again, and before its answer came. There's
// another limit too. It had already said `first` when it was asked again, so from then it needed at
// most `second - first` to reach `second`. The tighter limit counts.
fn ClockReading.new(
  first: Moment,
  asked_again: MonotonicTime,
  second: Moment,
  answered: MonotonicTime,
) -> ClockReading {
  latest = min(answered, asked_again + max(second - first, 0s))
  ClockReading { time: second, earliest: asked_again, latest }
}

fn arrival_span(turn: Turn, arrived: MonotonicTime) -> Span {
  claim result.latest <= turn.now

  // If the clock has gone back, counting back from it could put the result before a failure that
  // it really followed. The turn's own time is after all that's on record.
  clock = turn.clock
  if turn.now != clock.time { return Span { earliest: turn.now, latest: turn.now } }

  (longest_ago, shortest_ago) = (max(clock.latest - arrived, 0s), max(clock.earliest - arrived, 0s))
  Span { earliest: turn.now - longest_ago, latest: turn.now - shortest_ago }
}

// ## From a span to a moment

// The checks that were recorded during the span, and the last one before it, newest first.
fn find_candidates(edit tx: Tx, turn: Turn, span: Span) -> List<Candidate> {
  recorded = checks.on_record()
    .where("instrument_id = {turn.instrument.id} and outcome in ('passed', 'failed')")
  tx.all<Candidate>("""
    select id, outcome = 'passed' as passed, measured_at, ended_at as recorded_at, allowed_seconds
    from {recorded} ended
    where ended_at < {span.latest} and ended_at >= coalesce(
      (select max(earlier.ended_at) from {recorded} earlier where earlier.ended_at < {span.earliest}),
      '-infinity')
    order by ended_at desc
    """)
}

fn date_within(span: Span, candidates: [Candidate]) -> Dated {
  taken_at = strictest_moment(span, candidates.map(check => check.recorded))
  has_raced = candidates.any(check => check.recorded.recorded_at >= span.earliest)
  Dated {
    taken_at,
    latest_check: candidates.first_where(check => check.recorded.recorded_at < taken_at),
    earliest_taken_at: if has_raced { span.earliest } else { none },
  }
}

// The latest moment in the span at which a result is flagged, or else the span's end. `checks` is
// newest first, and goes back to the last one before the span.
fn strictest_moment(span: Span, checks: [RecordedCheck]) -> Moment {
  // Whenever in its span the result was really taken, it's flagged if it should have been.
  claim every taken_at: Moment {
    if span.earliest <= taken_at <= span.latest and is_flagged(checks, taken_at) {
      is_flagged(checks, result)
    }
  }

  claim if span.earliest <= span.latest { span.earliest <= result <= span.latest }
  claim result == span.latest or is_flagged(checks, result)

  // A pass only gets older, so the last moment that it decides is the one to try.
  var moment = span.latest
  for i, check in checks {
    invariant every newer in 0..i { checks[newer].recorded_at >= moment }
    invariant every taken_at: Moment {
      if moment < taken_at <= span.latest { not is_flagged(checks, taken_at) }
    }

    if check.recorded_at >= moment { continue }
    if flags.flag_for(check, moment) is not none { return moment }
    if check.recorded_at < span.earliest { return span.latest }
    moment = check.recorded_at
  }

  moment
}

spec fn is_flagged(checks: [RecordedCheck], taken_at: Moment) -> Bool {
  flags.flag_for(checks.first_where(check => check.recorded_at < taken_at), taken_at) is not none
}
