// Compares the server with a plain model of SPEC.md, README.md and NOTES.md, which calls none of
// the server's code. The model only takes times and ids from the server's replies.
import json { Json }
import server/scenarios {
  Checkpoint, TestClient, becomes_true, checkpoint, kill, last_as_reply, move_clock, start, wait,
}
import ./lab { Bench, admin, lines_of, moment_at, refused_as, with_server }

with scenarios

// ## The steps

type Which = uv1 | uv2
type Hours = Int where 0 <= it <= 60
type IntervalHours = Int where 1 <= it <= 60
type Lead = ann | bo

// How far each reading is from its standard, or each tolerance reaches, in steps of 1,000 pm and of
// 0.01 in absorbance.
type Distance = Int where 0 <= it <= 2
data Spread { peak: Distance, level: Distance }

// When a technician says that a check was measured. "Latest" is the latest one on record.
type Measured = hours_ago(Hours) | in_an_hour | with_latest | just_after_latest | near(Landmark)

// Within a microsecond of when a result was taken, or a check was measured or recorded.
data Landmark { of: Mark, pick: Pick, micros: Nudge }
type Mark = taken | measured | recorded
type Nudge = Int where -1 <= it <= 1

// The moments on either side of a check's recording, and of the end of its interval.
type Edge = at_start | after_start | at_end | after_end

// Results and checks are picked by counting back from an instrument's newest, and around again.
type Pick = Int where 0 <= it <= 5
type Verdict = accept(also: Pick) | withdraw(also: Pick) | repeat_by(Which, Pick)

type Step =
  | check(Which, Spread)
  | check_measured(Which, Spread, Measured)
  | result(Which, hours_ago: Hours)
  | result_by_last_check(Which, Edge)
  | result_near(Which, Landmark)
  | decide(Which, Pick, Verdict, revise: Bool)
  | wait(Hours)
  | restart(hours_down: Hours)
  | set_interval(Which, IntervalHours)
  | set_tolerances(Which, Spread)
  | set_lead(Which, Lead)
  | take_out_of_service(Which)

// With no more than this, every list fits on one page.
type Steps = List<Step> where it.size <= 24

// ## The model

data Pending is Json { due_at: Moment, closes_at: Moment }

// A check that lapsed has no id here, since no result may name it.
data PastCheck {
  id: Int?,
  outcome: Text,
  window: Pending,
  at: Moment,
  measured_at: Moment?,
  interval: Duration,
  tolerances: Spread,
  lead: Lead,
  results_on_record: Size,
}

data PastResult { id: Int, taken_at: Moment }

// `reply` is what the server answered, which each of its results has to show from then on.
data PastDecision { id: Int, result_ids: List<Int>, outcome: Text, reply: Text }

data Model {
  name: Text,
  bench: Bench,
  analyst_id: Int,
  reviewer: TestClient,
  pending: Pending?,
  interval: Duration = 26h,
  tolerances: Spread = Spread { peak: 1, level: 1 },
  lead: Lead = :ann,
  checks: List<PastCheck> = [],
  results: List<PastResult> = [],
  decisions: List<PastDecision> = [],
}

fn Model.end_check(
  edit self,
  id: Int?,
  outcome: Str,
  window: Pending,
  at: Moment,
  measured_at: Moment?,
) {
  @checks.push(PastCheck {
    id,
    outcome,
    window,
    at,
    measured_at,
    interval: @interval,
    tolerances: @tolerances,
    lead: @lead,
    results_on_record: @results.size,
  })
}

fn Model.pass_time(edit self, now: Moment) {
  while @pending is some(window) and window.closes_at <= now {
    @end_check(none, "lapsed", window, window.closes_at, none)
    @pending = Pending { due_at: window.closes_at, closes_at: window.closes_at + 24h }
  }
}

fn Model.passes(self, errors: Spread) -> Bool {
  errors.peak <= @tolerances.peak and errors.level <= @tolerances.level
}

fn Model.record(edit self, id: Int, at: Moment, measured_at: Moment, errors: Spread) {
  passed = @passes(errors)
  window = @pending else Pending { due_at: at, closes_at: at + @interval }
  @end_check(id, if passed { "passed" } else { "failed" }, window, at, measured_at)
  @pending = if passed {
    Pending { due_at: measured_at + min(24h, @interval), closes_at: measured_at + @interval }
  } else {
    Pending { due_at: at, closes_at: at + @interval }
  }
}

fn Model.latest_measured(self) -> Moment? { @checks.filter_map(check => check.measured_at).max() }

// The status and the code that a check gets for its `measured_at`. `now` is only roughly right.
fn Model.check_refusal(self, errors: Spread, measured_at: Moment, now: Moment) -> Text? {
  if measured_at > now + 1s { return "400 in_the_future" }
  if not @passes(errors) { return none }
  if measured_at + @interval <= now { return "400 too_old" }
  if measured_at <= (try @latest_measured()) { "409 out_of_order" } else { none }
}

fn PastCheck.runs_out(self) -> Moment {
  (@measured_at else panic("a lapse doesn't run out")) + @interval
}

// The reason for the flag, and the check that decided it, as JSON. This looks at every check,
// including those that came after the result was posted.
fn Model.flag(self, taken_at: Moment) -> (Text, Text) {
  before = @checks.filter(check => check.outcome != "lapsed" and check.at < taken_at)
  latest = before.max_by(check => check.at) else return (`"never_checked"`, "null")
  id = json.encode(latest.id)
  if latest.outcome == "failed" { return (`"check_failed"`, id) }
  if taken_at > latest.runs_out() { (`"check_expired"`, id) } else { ("null", id) }
}

fn Model.reaches(self, failure: PastCheck, taken_at: Moment) -> Bool {
  later = @checks.filter(check => check.outcome != "lapsed" and check.at >= taken_at)
  if later.min_by(check => check.at)?.id == failure.id { return true }

  measured_at = failure.measured_at else panic("a failure was measured")
  passes = @checks
    .filter(check => check.outcome == "passed" and check.at < failure.at)
    .filter_map(check => check.measured_at)
  if passes.filter(at => at < measured_at).max() is some(start) and taken_at <= start {
    return false
  }

  taken_at <= (passes.filter(at => at > measured_at).min() else failure.at)
}

// The check that puts a result in doubt.
fn Model.doubted_by(self, taken_at: Moment) -> Int? {
  if @flag(taken_at).0 != "null" { return none }
  @checks.first_where(check => check.outcome == "failed" and @reaches(check, taken_at))?.id
}

fn Model.decision(self, id: Int) -> PastDecision? {
  @decisions.last_where(decision => decision.result_ids.has(id))
}

fn Model.status(self, posted: PastResult) -> Text {
  if @flag(posted.taken_at).0 == "null" and @doubted_by(posted.taken_at) is none { return "clear" }
  @decision(posted.id)?.outcome else "open"
}

// `repeat` is the status and the time of the result that's named as the repeat.
fn Model.refusal(self, picked: [PastResult], repeat: (Text, Moment)?, revise: Bool) -> Text? {
  if picked.any(posted => @status(posted) == "clear") { return "not_in_review" }
  if not revise and picked.any(posted => @decision(posted.id) is not none) {
    return "already_decided"
  }

  (status, taken_at) = try repeat
  if status == "clear" and taken_at > picked[0].taken_at { none } else { "bad_repeat" }
}

// As `lab.standing_of` gives it.
fn Model.standing(self, posted: PastResult) -> Text {
  flag = @flag(posted.taken_at).0.replace("\"", "")
  "{@status(posted)} {flag} {json.encode(@doubted_by(posted.taken_at))}"
}

// ## Taking a step in both

fn standards_json(tolerances: Spread) -> Text {
  """
    \{"holmium":[\{"reference_pm":241130,"tolerance_pm":{tolerances.peak * 1_000}}],
    "dichromate":[\{"wavelength_pm":235000,"certified":0.748,"tolerance":0.0{tolerances.level}}]}
    """
}

fn Model.new(name: Str) -> Model {
  bench = Bench.new(name)
  due_at = moment_at(admin().get(bench.path), "pending_check.due_at")
  analyst_id = lab.newest_account_id()
  reviewer = lab.add_account("Rev", "reviewer")
  pending = Pending { due_at, closes_at: due_at + 26h }
  model = Model { name, bench, analyst_id, reviewer, pending }
  model.send_profile()
  model
}

fn Model.send_profile(self) {
  profile = """
    \{"lead_email":"{@lead}@lab.example","allowed_seconds":{@interval.seconds()},
    "standards":{standards_json(@tolerances)}}
    """
  expect admin().patch(@bench.path, profile).status() == 200
}

fn Model.check(edit self, errors: Spread, measured_at: Moment?) {
  readings = """
    \{"holmium_pm":[{241_130 + errors.peak * 1_000}],"dichromate":[0.7{48 - errors.level * 10}]}
    """
  reply = @bench.record(if measured_at is some(at) { lab.measured(readings, at) } else { readings })
  if measured_at is some(at) and @check_refusal(errors, at, lab.now()) is some(refusal) {
    expect refused_as(reply) == refusal
    return
  }

  ended_at = moment_at(reply, "ended_at")
  @record(reply.int_at("id"), ended_at, measured_at else ended_at, errors)
}

fn Model.time_near(self, landmark: Landmark) -> Moment? {
  times = match landmark.of {
    :taken => @results.map(posted => posted.taken_at)
    :measured => @checks.filter_map(check => check.measured_at)
    :recorded => @checks.map(check => check.at)
  }

  if times.is_empty() { return none }
  times.reversed()[landmark.pick % times.size] + 1us * landmark.micros
}

fn Model.check_measured(edit self, errors: Spread, measured: Measured) {
  measured_at = match measured {
    :hours_ago(hours) => lab.now() - 1h * hours
    :in_an_hour => lab.now() + 1h
    :with_latest => @latest_measured() else return
    :just_after_latest => (@latest_measured() else return) + 1us
    :near(landmark) => @time_near(landmark) else return
  }

  @check(errors, measured_at)
}

fn Model.post(edit self, taken_at: Moment?) {
  (sent_at, reply) = (lab.now(), @bench.post(taken_at))
  at = taken_at else moment_at(reply, "taken_at")
  if taken_at is none { expect sent_at <= at <= moment_at(reply, "posted_at") }
  expect (reply.json_at("flag"), reply.json_at("check_id")) == @flag(at)
  posted = PastResult { id: reply.int_at("id"), taken_at: at }
  expect lab.standing_of(reply) == @standing(posted)
  @results.push(posted)
}

fn Model.post_by_last_check(edit self, edge: Edge) {
  last = @checks.last_where(check => check.outcome != "lapsed") else return
  taken_at = match edge {
    :at_start => last.at
    :after_start => last.at + 1us
    :at_end => last.runs_out()
    :after_end => last.runs_out() + 1us
  }

  if taken_at < lab.now() + 1s {
    @post(taken_at)
  } else {
    expect @bench.post(taken_at).text_at("code") == "in_the_future"
  }
}

fn Model.pick(self, pick: Pick) -> PastResult? {
  if @results.is_empty() { none } else { @results.reversed()[pick % @results.size] }
}

fn decide(edit models: List<Model>, which: Which, pick: Pick, verdict: Verdict, revise: Bool) {
  first = models[Int(which)].pick(pick) else return
  var picked: List<PastResult> = [first], repeat: (Text, Moment)? = none
  var more = ",\"revise\":{revise}"
  outcome = match verdict {
    :accept(also) | :withdraw(also) => {
      picked.push_unique(models[Int(which)].pick(also) else return)
      if verdict is :accept(_) { "accepted" } else { "withdrawn" }
    }
    :repeat_by(other, again) => {
      named = models[Int(other)].pick(again) else return
      repeat = (models[Int(other)].status(named), named.taken_at)
      more.add(",\"repeat_id\":{named.id}")
      "repeated"
    }
  }

  edit model = models[Int(which)]
  result_ids = picked.map(posted => posted.id)
  body = lab.decision(result_ids, outcome, more: more)
  reply = model.reviewer.post("{model.bench.path}/decisions", body)
  if model.refusal(picked, repeat, revise) is some(code) {
    expect refused_as(reply) == "409 {code}"
  } else {
    model.decisions.push(PastDecision {
      id: reply.int_at("id"),
      result_ids,
      outcome,
      reply: reply.body,
    })
  }
}

// Every wait, interval and age is whole hours, and a run's other steps take a minute or so in all.
// So a window either closes in here, or isn't about to.
fn pass_time(edit models: List<Model>, hours: Hours) {
  move_clock(1h * hours + 1s)
  for edit model in models { model.pass_time(lab.now()) }
}

// A mail goes to the lead that its job finds. So this comes before a change of lead, and before a
// kill, which could repeat a mail. Other steps race the jobs.
fn wait_for_jobs(models: [Model], since: Checkpoint) {
  mails = models.sum(model => model.checks.count(check => check.outcome != "passed"))
  expect becomes_true(20s, () => since.outgoing_calls("MAIL").size == mails)
}

fn take_step(edit models: List<Model>, step: Step, since: Checkpoint) {
  if step is :restart(_) | :set_lead(_, _) { wait_for_jobs(models, since) }

  match step {
    :check(which, errors) => models[Int(which)].check(errors, none)
    :check_measured(which, errors, measured) => models[Int(which)].check_measured(errors, measured)
    :result(which, 0) => models[Int(which)].post(none)
    :result(which, hours_ago) => models[Int(which)].post(lab.now() - 1h * hours_ago)
    :result_by_last_check(which, edge) => models[Int(which)].post_by_last_check(edge)
    :result_near(which, landmark) => {
      taken_at = models[Int(which)].time_near(landmark) else return
      models[Int(which)].post(taken_at)
    }
    :decide(which, pick, verdict, revise) => decide(edit models, which, pick, verdict, revise)
    :wait(hours) => pass_time(edit models, hours)
    :restart(hours_down) => {
      wait(1s)  // The last mail's job has to be saved as done.
      kill()
      pass_time(edit models, hours_down)
      start([])
    }
    :set_interval(which, hours) => {
      models[Int(which)].interval = 1h * hours
      models[Int(which)].send_profile()
    }
    :set_tolerances(which, tolerances) => {
      models[Int(which)].tolerances = tolerances
      models[Int(which)].send_profile()
    }
    :set_lead(which, lead) => {
      models[Int(which)].lead = lead
      models[Int(which)].send_profile()
    }
    :take_out_of_service(which) => {
      expect admin().delete("{models[Int(which)].bench.path}/pending-check").status() == 204
      models[Int(which)].pending = none
    }
  }
}

// ## Comparing them at the end

fn Model.expect_same_checks(self) {
  expect admin().get(@bench.path).json_at("pending_check") == json.encode(@pending)

  listed = admin().get("{@bench.path}/checks")
  expect listed.int_at("items.size") == @checks.size
  for i, check in @checks.reversed() {
    expect listed.text_at("items.{i}.outcome") == check.outcome
    expect moment_at(listed, "items.{i}.due_at") == check.window.due_at
    expect moment_at(listed, "items.{i}.closes_at") == check.window.closes_at
    expect moment_at(listed, "items.{i}.ended_at") == check.at
    expect listed.json_at("items.{i}.measured_at") == json.encode(check.measured_at)
    expect listed.int_at("items.{i}.allowed_seconds") == check.interval.seconds()
    expect listed.int_at("items.{i}.standards.holmium.0.tolerance_pm")
      == check.tolerances.peak * 1_000
  }
}

fn Model.expect_same_flags(self, auditor: TestClient) {
  listed = auditor.get("{@bench.path}/results")
  expect listed.int_at("items.size") == @results.size
  for i, posted in @results.reversed() {
    taken_at = posted.taken_at
    expect moment_at(listed, "items.{i}.taken_at") == taken_at
    expect (listed.json_at("items.{i}.flag"), listed.json_at("items.{i}.check_id"))
      == @flag(taken_at)
    expect lab.standing_of(listed, "items.{i}.") == @standing(posted)
    expect listed.json_at("items.{i}.decision") == (@decision(posted.id)?.reply else "null")
  }

  lines = lines_of(auditor.get("{@bench.path}/flags.csv"))[1..]
  expect lines.size == @results.size
  for i, posted in @results {
    (reason, check_id) = @flag(posted.taken_at)
    cells = "{if reason == "null" { "no" } else { "yes" }},{reason},{check_id},{@analyst_id},"
      + "{@status(posted)},{json.encode(@doubted_by(posted.taken_at))}"
    expect lines[i].ends_with(cells.replace("\"", "").replace("null", ""))
  }
}

// This is the harm that doubt is there to prevent, so it doesn't use the model's rule for that.
fn Model.expect_none_clear_beside_a_failure(self) {
  times = @checks.filter_map(check => check.measured_at)
  failed = @checks.filter(check => check.outcome == "failed").filter_map(check => check.measured_at)
  for i, status in @bench.statuses() {
    taken_at = @results[i].taken_at
    beside = [times.filter(at => at < taken_at).max(), times.filter(at => at >= taken_at).min()]
    if failed.any(at => beside.has(at)) { expect status != "clear" }
  }
}

fn Model.expect_same_decisions(self, auditor: TestClient) {
  lines = lines_of(auditor.get("{@bench.path}/decisions.csv"))[1..]
  starts = @decisions.flat_map(decision => {
    decision.result_ids.sorted().map(id => "{decision.id},{id},S-1,{decision.outcome},")
  })

  expect lines.size == starts.size
  for i, line in lines { expect line.starts_with(starts[i]) }
}

fn Model.ids_with(self, status: Str) -> List<Int> {
  @results.filter(posted => @status(posted) == status).map(posted => posted.id)
}

fn expect_same_lists(models: [Model], reader: TestClient) {
  for status in ["clear", "open", "accepted", "withdrawn", "repeated"] {
    for model in models {
      listed = reader.get("{model.bench.path}/results?status={status}")
      expect lab.ids_in(listed) == model.ids_with(status).reversed()
    }

    expect lab.ids_in(reader.get("/results?status={status}"))
      == models.flat_map(model => model.ids_with(status)).sorted().reversed()
  }
}

fn Model.expect_same_mail(self, since: Checkpoint) {
  for check in @checks.filter(check => check.outcome != "passed") {
    mails = since.outgoing_calls("MAIL {check.lead}@lab.example")
    about_it = mails.filter(mail => mail.contains("of {@name} {check.outcome} at {check.at}"))
    expect about_it.size == 1

    counts = last_as_reply(about_it).body.lines().filter(line => line.contains("doubt"))
    if check.outcome == "lapsed" {
      expect counts.is_empty()
    } else {
      on_record = @results[..check.results_on_record]
      doubted = on_record.count(posted => @doubted_by(posted.taken_at) == check.id)
      expect counts == ["Results put in doubt: {doubted}"]
    }
  }
}

fn compare_with_model(steps: [Step]) {
  with_server(() => {
    (auditor, since) = (lab.add_account("Aud", "auditor"), checkpoint())
    var models: List<Model> = [Model.new("UV-1"), Model.new("UV-2")]
    for step in steps { take_step(edit models, step, since) }

    wait(3s)  // This gives a lapse or a mail that shouldn't come the time to.
    wait_for_jobs(models, since)
    for model in models {
      model.expect_none_clear_beside_a_failure()
      model.expect_same_checks()
      model.expect_same_flags(auditor)
      model.expect_same_decisions(auditor)
      model.expect_same_mail(since)
    }

    expect_same_lists(models, auditor)
  })
}

test "checks, flags, decisions and mail agree with a plain model" (steps: Steps) {
  set_time_limit(5m)
  compare_with_model(steps)
}

// One instrument's checks and results, in any order of measuring and typing.
type Entry = pass(Landmark?) | failure(Landmark?) | result(Landmark?)
type Entries = List<Entry> where 8 <= it.size <= 20

fn Entry.step(self) -> Step {
  (near, far) = (Spread { peak: 1, level: 1 }, Spread { peak: 2, level: 1 })
  match self {
    :pass(none) => :check(:uv1, near)
    :pass(some(landmark)) => :check_measured(:uv1, near, :near(landmark))
    :failure(none) => :check(:uv1, far)
    :failure(some(landmark)) => :check_measured(:uv1, far, :near(landmark))
    :result(none) => :result(:uv1, 0)
    :result(some(landmark)) => :result_near(:uv1, landmark)
  }
}

// The first steps leave clear results between passes, for a late failure to land among.
test "no result is left clear beside a failure, whenever each was typed" (entries: Entries) {
  set_time_limit(5m)
  (pass, posted) = (Entry.pass(none), Entry.result(none))
  first: List<Entry> = [pass, posted, pass, posted, posted, pass, posted]
  compare_with_model((first + entries).map(entry => entry.step()))
}

// Generated steps seldom line up like this.
test "the server agrees with the model over a week of checks, changes and restarts" {
  set_time_limit(5m)
  (near, far) = (Spread { peak: 1, level: 1 }, Spread { peak: 2, level: 1 })
  compare_with_model([
    :result(:uv1, 0),
    :check(:uv1, near),
    :check(:uv2, far),
    :set_interval(:uv1, 8),
    :set_tolerances(:uv2, far),
    :wait(10),
    :result(:uv1, 0),
    :result(:uv2, 0),
    :check(:uv1, near),
    :check(:uv2, far),
    :set_interval(:uv1, 60),
    :set_lead(:uv1, :bo),
    :restart(50),
    :result_by_last_check(:uv1, :at_start),
    :result_by_last_check(:uv1, :after_start),
    :result_by_last_check(:uv1, :at_end),
    :result_by_last_check(:uv1, :after_end),
    :wait(24),
    :set_tolerances(:uv2, near),
    :take_out_of_service(:uv2),
    :check(:uv1, Spread { peak: 0, level: 2 }),
    :result(:uv1, 1),
    :wait(60),
    :result(:uv2, 0),
    :check(:uv2, near),
    :result_by_last_check(:uv2, :at_end),
    :result(:uv2, 0),
  ])
}

test "the server agrees with the model as results fall into doubt, and are decided and revised" {
  set_time_limit(5m)
  (near, far) = (Spread { peak: 1, level: 1 }, Spread { peak: 2, level: 1 })
  compare_with_model([
    :check(:uv1, near),
    :check(:uv2, near),
    :result(:uv1, 0),
    :result(:uv1, 0),
    :decide(:uv1, 0, :accept(1), false),
    :wait(30),
    :result(:uv1, 0),
    :check(:uv1, far),
    :result(:uv1, 10),
    :check(:uv2, near),
    :result(:uv2, 0),
    :decide(:uv1, 0, :accept(1), false),
    :decide(:uv1, 2, :withdraw(1), false),
    :restart(1),
    :decide(:uv1, 2, :withdraw(1), true),
    :decide(:uv1, 3, :repeat_by(:uv1, 0), false),
    :decide(:uv1, 3, :repeat_by(:uv2, 0), false),
    :check(:uv2, far),
    :decide(:uv1, 0, :repeat_by(:uv2, 0), true),
    :decide(:uv2, 0, :accept(0), false),
  ])
}

test "the server agrees with the model when checks are typed hours after they were measured" {
  set_time_limit(5m)
  (near, far) = (Spread { peak: 1, level: 1 }, Spread { peak: 2, level: 1 })
  compare_with_model([
    :check_measured(:uv1, near, :hours_ago(26)),
    :check_measured(:uv1, near, :hours_ago(25)),
    :check_measured(:uv2, far, :in_an_hour),
    :check_measured(:uv2, far, :hours_ago(60)),
    :restart(2),
    :result_by_last_check(:uv1, :at_start),
    :result_by_last_check(:uv1, :at_end),
    :result_by_last_check(:uv1, :after_end),
    :check_measured(:uv1, near, :hours_ago(8)),
    :result(:uv1, 1),
    :result(:uv1, 0),
    :check_measured(:uv1, far, :hours_ago(20)),
    :check_measured(:uv1, near, :hours_ago(10)),
    :check_measured(:uv1, near, :with_latest),
    :check_measured(:uv1, near, :just_after_latest),
    :take_out_of_service(:uv2),
    :set_interval(:uv2, 8),
    :check_measured(:uv2, near, :just_after_latest),
    :check_measured(:uv2, near, :hours_ago(7)),
    :wait(18),
    :result(:uv1, 0),
    :result_by_last_check(:uv1, :at_end),
    :result_by_last_check(:uv2, :after_end),
  ])
}
