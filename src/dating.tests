import json
import tasks
import server/scenarios { Reply, move_clock, set_peer, wait }
import ./flags { RecordedCheck }
import ./lab { Bench, bad_peak, good, lines_of, moment_at, refused_as, with_server }

with scenarios

const noon = Moment.from_seconds(1_800_014_400)

test "one late answer from the database's clock doesn't make its reading vague" {
  asked = Clock.monotonic()
  expect ClockReading(noon - 1ms, asked, noon, answered: asked + 80ms).latest == asked + 1ms
  expect ClockReading(noon - 80ms, asked, noon, answered: asked + 1ms).latest == asked + 1ms
  expect ClockReading(noon + 30s, asked, noon, answered: asked + 1ms).latest == asked
}

test "a result that may have come before or after a check gets a time at which it's flagged" {
  pass = RecordedCheck {
    passed: true,
    measured_at: noon,
    recorded_at: noon,
    allowed_seconds: 26 * 3600,
  }

  failure = RecordedCheck { ..pass, passed: false }
  (span, later) = (Span { earliest: noon + 1h, latest: noon + 2h }, noon + 90m)
  late_pass = RecordedCheck { ..pass, measured_at: later, recorded_at: later }
  late_failure = RecordedCheck { ..late_pass, passed: false }
  expect strictest_moment(span, [late_pass, failure]) == later
  expect strictest_moment(span, [late_pass, RecordedCheck { ..pass, allowed_seconds: 60 }]) == later
  expect strictest_moment(span, [late_pass]) == later
  expect strictest_moment(span, [late_failure, pass]) == span.latest
  expect strictest_moment(span, [late_pass, pass]) == span.latest
  expect strictest_moment(span, []) == span.latest

  // A check at the very same microsecond isn't before it.
  expect strictest_moment(Span { ..span, earliest: later }, [late_pass, failure]) == later
  expect strictest_moment(Span { ..span, earliest: later + 1us }, [late_pass]) == span.latest
}

// What a client may put for `taken_at`.
type Said = nothing | anything(json.Sample) | time(minutes_ago: Minutes, Spelling) | now(Spelling)

type Minutes = Int where -60 <= it <= 180
type Spelling = plain | upper | lower | padded | cut_short | in_a_list
type Sayings = List<Said> where it.size <= 24

fn Spelling.json_of(self, text: Str) -> Text {
  match self {
    :plain => json.quote(text)
    :upper => json.quote(text.upper_ascii())
    :lower => json.quote(text.lower_ascii())
    :padded => json.quote("{text} ")
    :cut_short => json.quote(text.first_bytes(text.size - 1))
    :in_a_list => "[{json.quote(text)}]"
  }
}

fn Said.json(self) -> Text? {
  match self {
    :nothing => none
    :anything(value) => json.encode(value.tree())
    :time(minutes_ago, spelling) => spelling.json_of("{lab.now() - 1m * minutes_ago}")
    :now(spelling) => spelling.json_of("now")
  }
}

test "a result is saved with the time that its analyst gave, or not at all" (sayings: Sayings) {
  set_time_limit(5m)
  with_server(() => {
    bench = Bench.new("UV-1")
    path = "{bench.path}/results"
    var saved = 0
    for said in sayings {
      (value, sent_at) = (said.json(), lab.now())
      reply = bench.analyst.post(path, lab.sample_with(value))
      stated = if value is some(text) { json.try_decode<Moment>(text) } else { none }
      if value == `"now"` {
        expect sent_at <= moment_at(reply, "taken_at") <= moment_at(reply, "posted_at")
        saved += 1
      } else if stated is some(at) and at <= sent_at {
        expect moment_at(reply, "taken_at") == at
        saved += 1
      } else if stated is not none {
        expect refused_as(reply) == "400 in_the_future"
      } else {
        expect reply.status() == 400 and reply.text_at("field") == "taken_at"
      }
    }

    expect bench.analyst.get(path).int_at("items.size") == saved
  })
}

test "a result that's sent as now gets a time, which a retry doesn't change" {
  with_server(() => {
    bench = Bench.new("UV-1")
    passed_at = bench.check(good)
    (analyst, path) = (bench.analyst.with_header("idempotency-key", "k"), "{bench.path}/results")
    posted = analyst.post(path, lab.sample_with(`"now"`))
    expect posted.status() == 201 and posted.json_at("flag") == "null"
    taken_at = moment_at(posted, "taken_at")
    expect passed_at < taken_at <= moment_at(posted, "posted_at")

    wait(3s)
    expect analyst.post(path, lab.sample_with(`"now"`)).body == posted.body
    rows = lines_of(lab.add_account("Aud", "auditor").get("{bench.path}/flags.csv"))
    expect rows.size == 2 and rows[1].starts_with("1,S-1,{taken_at},")
  })
}

test "a time is read in each of the forms that JSON has for one" {
  time = each(
    "2027-03-01T10:00:00+01:00",
    "2027-03-01t09:00:00z",
    "2027-03-01 09:00:00Z",
    "2027-03-01T09:00:00.123456789Z",
    "2016-12-31T23:59:60Z",
    "0000-01-01T00:00:00+01:00",
    "9999-12-31T23:59:59-01:00",
    "2027-03-01T09:00:00",
    "2027-03-01",
    "1803891600",
  )

  expect json.try_decode<TakenAt>(json.quote(time))
    == json.try_decode<Moment>(json.quote(time)).map(moment => TakenAt.at(moment))
}

test "a check doesn't clear a result that had already been sent, and was waiting for its turn" {
  with_server(() => {
    bench = Bench.new("UV-1")
    _ = bench.check(bad_peak)
    (_, passed_at, (sent_at, posted)) = tasks.all(
      () => lab.keep_instruments_locked(),
      () => {
        wait(500ms)
        bench.check(good)
      },
      () => {
        wait(1s)
        (lab.now(), bench.post())
      },
    )

    expect sent_at + 500ms < passed_at
    expect lab.flag_of(posted) == "check_failed"
  })
}

// A crowd of over 16 takes every connection to the database, so even signing in has to wait.
fn post_behind(crowd: Size, was_qualified: Bool) {
  with_server(() => {
    bench = Bench.new("UV-1")
    (before, after) = if was_qualified { (good, bad_peak) } else { (bad_peak, good) }
    _ = bench.check(before)
    (_, _, (sent_at, posted)) = tasks.all(
      () => lab.keep_instruments_locked(),
      () => {
        wait(500ms)
        tasks.map_index(crowd, _ => bench.check(after))
      },
      () => {
        wait(1s)
        (lab.now(), bench.post())
      },
    )

    expect sent_at <= moment_at(posted, "taken_at") < sent_at + 20ms
    expect moment_at(posted, "posted_at") > sent_at + 500ms
    expect posted.int_at("check_id") == 1
    expect lab.flag_of(posted) == if was_qualified { "none" } else { "check_failed" }
  })
}

test "a result that's sent as now is judged as of its arrival, whatever it waits for" {
  set_time_limit(5m)
  post_behind(each(0, 1, 4, 24), each(false, true))
}

// A result that was sent as "now" at around the time of a check, and which of them really came
// first. Within a few milliseconds, the test can't tell either.
data Race { bench: Bench, posted: Reply, order: Order }
type Order = result_first | too_close | check_recorded_first | check_answered_first

// Sends a result at each stage of a check's progress. The check finds the database quick, as
// another copy might, and it's only once the result's body is in that each trip takes `delay`. Each
// race has a new instrument, which has had `first` and then gets `second`.
fn race_at_each_stage(delay: Duration, first: Str, second: Str) -> List<Race> {
  people = Bench.new("UV")
  analyst = people.analyst.with_slow_body(1s)
  var races = List<Race>()
  while races.last()?.order != :check_answered_first {
    bench = Bench { ..people, path: lab.register("UV-{races.size}") }
    _ = bench.check(first)
    wait(2s)
    ((recorded_at, answered_at), (sent_at, posted), _) = tasks.all(
      () => {
        wait(20ms)
        (bench.check(second), lab.now())
      },
      () => {
        wait(7ms * races.size)
        (lab.now(), analyst.post("{bench.path}/results", lab.sample()))
      },
      () => {
        wait(500ms)
        set_peer("sql", :slow(delay))
      },
    )

    set_peer("sql", :ok)
    order: Order = if answered_at < sent_at {
      :check_answered_first
    } else if recorded_at < sent_at {
      :check_recorded_first
    } else if recorded_at < sent_at + 5ms {
      :too_close
    } else {
      :result_first
    }

    races.push(Race { bench, posted, order })
  }

  expect races[0].order is :result_first
  races
}

test "however slow the database is, a result that arrives during a failure is flagged" {
  set_time_limit(5m)
  (delay, is_ending) = (each(20ms, 250ms), each(true, false))
  with_server(() => {
    (first, second) = if is_ending { (bad_peak, good) } else { (good, bad_peak) }
    for race in race_at_each_stage(delay, first, second) {
      flag = lab.flag_of(race.posted)
      match (is_ending, race.order) {
        (true, :result_first) | (false, :check_recorded_first | :check_answered_first) =>
          expect flag == "check_failed"
        (true, :check_answered_first) => expect flag == "none"
        else => expect race.posted.status() == 201
      }
    }
  })
}

// The failure is either measured between the two passes, or after both.
test "a result that raced a pass isn't left clear by a failure on the side that it arrived on" {
  set_time_limit(5m)
  (delay, is_between) = (each(20ms, 250ms), each(true, false))
  with_server(() => {
    for race in race_at_each_stage(delay, good, good) {
      checks = race.bench.analyst.get("{race.bench.path}/checks")
      between = moment_at(checks, "items.1.measured_at") + 1s
      if is_between { _ = race.bench.check(good) }  // So the failure isn't the result's next check.
      failure = race.bench.record_failure(if is_between { between } else { none })
      match (is_between, race.order) {
        (true, :result_first) | (false, :check_recorded_first | :check_answered_first) =>
          expect race.bench.standings() == ["open null {failure}"]
        (true, :check_answered_first) => expect race.bench.standings() == ["clear null null"]
        else => expect lab.flag_of(race.posted) == "none"
      }
    }
  })
}

// The server can't see how long they've waited there, so README.md tells such clients to send a
// time.
test "a result that's behind another on its connection arrives once that has been answered" {
  with_server(() => {
    bench = Bench.new("UV-1")
    _ = bench.check(bad_peak)
    wait(1s)
    (_, _, replies) = tasks.all(
      () => lab.keep_instruments_locked(),
      () => {
        wait(1s)
        bench.check(good)
      },
      () => {
        wait(500ms)
        bodies = [lab.sample(), lab.sample(), lab.sample(), lab.sample(lab.now())]
        requests =
          bodies.map(body => lab.as_http(bench.analyst, "POST", "{bench.path}/results", body))
        var replies = scenarios.write("pipe", requests.join(""), 5s)
        while replies.size < 4 { replies.append(scenarios.write("pipe", "", 5s)) }
        replies
      },
    )

    for i in 1..3 {
      ahead = moment_at(replies[i - 1], "posted_at")
      expect ahead < moment_at(replies[i], "taken_at") < ahead + 50ms
    }

    expect [0, 2, 3].map(i => lab.flag_of(replies[i])) == ["check_failed", "none", "check_failed"]
  })
}

test "a failure counts for the next result even if the clock steps back between them" {
  with_server(() => {
    bench = Bench.new("UV-1")
    _ = bench.check(good)
    move_clock(1h)
    _ = bench.check(bad_peak)
    move_clock(-30s)
    expect bench.flag() == "check_failed"
  })
}
