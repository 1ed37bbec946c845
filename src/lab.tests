// Helpers for the tests that run the real server, on a simulated network and clock.
import json
import sql
import time
import server/db { Db, Schema }
import server/scenarios {
  Reply, TestClient, as_user, checkpoint, mail_relay_address, move_clock, wait,
}
import server/test_db
import ./database
import ./main

const admin_token: Str = "the admin's token for tests"

pub fn with_server(inserts: [Sql] = [], scene: fn()) {
  run_server(database.Migrations.steps, inserts, scene)
}

// The server finds a database that has these rows, and has run only the steps before `first_new`.
pub fn with_upgraded_server(first_new: db.Step, inserts: [Sql], scene: fn()) {
  steps = database.Migrations.steps
  shipped = steps.find_where(step => step.statement() == first_new.statement())
    else panic("it isn't one of the migrations")
  run_server(steps[..shipped], inserts, scene)
}

// For `inserts`. The first use adds UV-1, and the next UV-2. Readings of 1 pass, and of 9 fail.
pub const old_instrument: Sql = """
  insert into instrument (name, lead_email, allowed_seconds, standards)
  select 'UV-' || (count(*) + 1), 'lead@lab.example', 93600,
    '\{"holmium":[\{"reference_pm":1,"tolerance_pm":1}],
      "dichromate":[\{"wavelength_pm":1,"certified":1,"tolerance":1}]}'
  from instrument
  """

fn run_server(migrated: [db.Step], inserts: [Sql], scene: fn()) {
  test_db.run(
    main.main,
    migrated,
    settings: [
      "ADMIN_TOKEN={admin_token}",
      "SMTP={mail_relay_address("smtp")}",
      "MAIL_FROM=qc@lab.example",
    ],
    inserts: inserts,
    scene,
  )
}

pub fn with_token(name: Str, token: Str) -> TestClient {
  as_user(name).with_header("authorization", "Bearer {token}")
}

// The client's request, for a connection that the test reads and writes by itself.
pub fn as_http(client: TestClient, method: Str, path: Str, body: Str = "") -> Text {
  headers = client.headers.map(((name, value)) => "{name}: {value}\r\n").join("")
  "{method} {path} HTTP/1.1\r\nhost: 127.0.0.1\r\n{headers}content-type: application/json\r\n"
    + "content-length: {body.size}\r\n\r\n{body}"
}

pub fn admin() -> TestClient { with_token("admin", admin_token) }

pub fn add_account(name: Str, role: Str) -> TestClient {
  body = json.object().put("name", name).put("role", role).finish()
  with_token(name, admin().post("/accounts", body).text_at("token"))
}

// As `GET /accounts` shows it.
pub fn newest_account_id() -> Int {
  listed = admin().get("/accounts")
  listed.int_at("items.{listed.int_at("items.size") - 1}.id")
}

pub fn now() -> Moment { Moment.from_ms(checkpoint().at) }

pub fn move_clock_in_a_second(by: Duration) {
  wait(1s)
  move_clock(by)
}

pub fn moment_at(reply: Reply, field: Str) -> Moment {
  time.parse(reply.text_at(field)) else panic("that isn't a time")
}

// Runs the statement, and commits after `delay`. A transaction can't sleep, so it keeps busy.
pub fn execute_slowly(statement: Sql, delay: Duration = 2s) {
  with db.Pool = db.new_pool(), Db = test_db.of_scene() {
    db.transaction(tx => {
      _ = tx.execute_one<Int>(db.unchecked(statement))
      until = Clock.monotonic() + delay
      while Clock.monotonic() < until { _ = tx.one<Int>("select 1") }
    })
  }
}

pub fn keep_instruments_locked() { execute_slowly("update instrument set name = name") }

pub const holmium: Str =
  `[{"reference_pm":241130,"tolerance_pm":1000},{"reference_pm":536640,"tolerance_pm":3000}]`

pub const dichromate: Str = `[{"wavelength_pm":235000,"certified":0.748,"tolerance":0.01}]`

// An instrument whose checks are good for 26 hours.
pub fn profile(name: Str) -> Text {
  """
    \{"name":{json.quote(name)},"lead_email":"lead@lab.example","allowed_seconds":93600,
    "standards":\{"holmium":{holmium},"dichromate":{dichromate}}}
    """
}

// Returns the new instrument's path.
pub fn register(name: Str) -> Text {
  "/instruments/{admin().post("/instruments", profile(name)).int_at("id")}"
}

// Readings for that instrument. Those that pass are right at their tolerances.
pub const good: Str = `{"holmium_pm":[242130,533640],"dichromate":[0.758]}`
pub const bad_peak: Str = `{"holmium_pm":[242130,533639],"dichromate":[0.758]}`
pub const bad_absorbance: Str = `{"holmium_pm":[242130,533640],"dichromate":[0.758001]}`
pub const one_peak: Str = `{"holmium_pm":[241130],"dichromate":[0.748]}`  // The other is left out.

// Those readings, with this JSON as their `measured_at`.
pub fn dated(readings: Str, measured_at: Str) -> Text {
  readings.replace("\{", "\{\"measured_at\":{measured_at},")
}

pub fn measured(readings: Str, at: Moment) -> Text { dated(readings, json.encode(at)) }

// A result whose `taken_at` is this JSON, or is left out.
pub fn sample_with(taken_at: Str?) -> Text {
  fields = `"sample":"S-1","wavelength_pm":260000,"absorbance":0.4312`
  if taken_at is some(value) { "\{{fields},\"taken_at\":{value}}" } else { "\{{fields}}" }
}

// With no time, it's sent as "now".
pub fn sample(taken_at: Moment? = none) -> Text {
  sample_with(if taken_at is some(at) { json.encode(at) } else { `"now"` })
}

pub fn flag_of(posted: Reply) -> Text {
  if posted.json_at("flag") == "null" { "none" } else { posted.text_at("flag") }
}

// An instrument, and the people who use it.
pub data Bench { path: Text, technician: TestClient, analyst: TestClient }

pub fn Bench.new(name: Str) -> Bench {
  Bench {
    path: register(name),
    technician: add_account("Tess", "technician"),
    analyst: add_account("Ana", "analyst"),
  }
}

pub fn Bench.record(self, readings: Str) -> Reply { @technician.post("{@path}/checks", readings) }

// Returns when the check was recorded.
pub fn Bench.check(self, readings: Str) -> Moment { moment_at(@record(readings), "ended_at") }

pub fn Bench.post(self, taken_at: Moment? = none) -> Reply {
  @analyst.post("{@path}/results", sample(taken_at))
}

// Posts a result, and returns its flag.
pub fn Bench.flag(self, taken_at: Moment? = none) -> Text { flag_of(@post(taken_at)) }

// The outcomes of its checks, oldest first.
pub fn Bench.outcomes(self) -> List<Text> {
  checks = @technician.get("{@path}/checks")
  List.filled_by(checks.int_at("items.size"), i => checks.text_at("items.{i}.outcome")).reversed()
}

// Returns the check's id.
pub fn Bench.record_failure(self, measured_at: Moment? = none) -> Int {
  @record(if measured_at is some(at) { measured(bad_peak, at) } else { bad_peak }).int_at("id")
}

// Each of its results as it's listed now, oldest first.
pub fn Bench.standings(self) -> List<Text> {
  listed = @analyst.get("{@path}/results")
  List.filled_by(listed.int_at("items.size"), i => standing_of(listed, "items.{i}.")).reversed()
}

// A download's lines, beginning with its header, and without their quotes.
pub fn lines_of(download: Reply) -> List<Text> {
  text = download.body.strip_prefix("\u{feff}") else panic("it has no byte-order mark")
  text.lines().map(line => line.replace("\"", ""))
}

// A refusal's status and code, as in "400 too_old".
pub fn refused_as(reply: Reply) -> Text { "{reply.status()} {reply.text_at("code")}" }

pub fn ids_in(page: Reply) -> List<Int> {
  List.filled_by(page.int_at("items.size"), i => page.int_at("items.{i}.id"))
}

// A result's status, flag and `doubted_by`, as in "open null 2".
pub fn standing_of(reply: Reply, prefix: Str = "") -> Text {
  fields = ["status", "flag", "doubted_by"].map(field => reply.json_at("{prefix}{field}"))
  fields.join(" ").replace("\"", "")
}

pub const clear: Str = "clear null null"

// A decision's body. `more` has any other fields, each after a comma.
pub fn decision(ids: [Int], outcome: Str, reason: Str = "It's too small.", more: Str = "") -> Text {
  """
    \{"result_ids":{json.encode(ids)},"outcome":"{outcome}","reason":{json.quote(reason)}{more}}
    """
}

pub fn repeated(id: Int, repeat_id: Int, more: Str = "") -> Text {
  decision([id], "repeated", more: ",\"repeat_id\":{repeat_id}{more}")
}

pub const revise: Str = `,"revise":true`

// Results 1 and 2 are put in doubt by check 2, result 3 is flagged, and result 4 is clear.
pub fn Bench.drift(self) {
  _ = (@check(good), @post(), @post(), @check(bad_peak), @post(), @check(good), @post())
}

// The status of each of its results, oldest first.
pub fn Bench.statuses(self) -> List<Text> { @standings().map(standing => copy standing.cut(' ').0) }
