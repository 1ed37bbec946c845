// A service that schedules each spectrophotometer's daily check, and flags the results that were
// taken while it wasn't qualified. Any number of copies can share the database. NOTES.md lists the
// rules that must always hold.

import cores
import keys
import settings
import system
import tasks
import server/config
import server/db { Db }
import server/http
import server/slots
import ./access { Bearer, Role }
import ./accounts
import ./alerts { Mailer }
import ./checks
import ./database
import ./deadlines
import ./decisions
import ./history
import ./instruments
import ./lines
import ./results
import ./turns

// Whatever route or job is added, its checks and its mail are bound by the claims on checks.save.
claim never uses access.checks_for_turn except [checks.save]
claim never uses alerts.queue except [checks.save]

// A pass is only saved once its turn has found no check that was measured as late.
claim before checks.save(_, turn, _, measurement) {
  if measurement is some(measured) and measured.verdict.passed() {
    any checks.has_check_since(_, asked, since) returned false {
      asked.instrument.id == turn.instrument.id
        and asked.now == turn.now
        and since == measured.measured_at
    }
  }
}

// A deadline that has passed is never moved or cleared without its lapse, and so without its mail.
claim before turns.Turn.set_pending_check(turn, _, _) {
  any checks.end_missed_checks(_, locked) returned _ {
    locked.instrument.id == turn.instrument.id and locked.now == turn.now
  }
}

claim never uses checks.end_missed_checks except [turns.begin]

// Nothing saves a decision, or changes a status, without the checks in decisions.decide.
claim never uses access.decisions_for_reviewer except [decisions.save]
claim never uses access.reviews_for_reviewer except [decisions.save]
claim never uses decisions.save except [decisions.decide]

// Only /healthz is open to strangers.
claim before http.Router.adds(_, route, _) {
  route.entry is :credential | :staff or route.text == "GET /healthz"
}

fn add_routes(edit router: http.Router<Bearer>, mailer: Mailer, for_lapses: db.Database) {
  from mailer, for_lapses

  accounts.add_routes(edit router)
  instruments.add_routes(edit router)
  checks.add_routes(edit router)
  results.add_routes(edit router)
  decisions.add_routes(edit router)
  history.add_routes(edit router)
  router.background(deadlines.watch_idle)
  router.background(() => deadlines.watch_busy(for_lapses))
  router.background(() => mailer.run())
  router.health("/healthz", database_answers)
}

// A database that's only far away may need several round trips for a new connection.
fn database_answers() -> Bool {
  answer = tasks.limit_waits(5s, () => db.one<Int>("select 1")) catch _ { return false }
  answer is not none
}

const max_body = 65_536

pub fn main() {
  system.private_file_modes()  // so that this machine's other users can't read what it saves
  host = settings.host("HOST") else "127.0.0.1"
  port = settings.port("PORT") else 8080
  admin_token = Keys.get("ADMIN_TOKEN") else fail config.invalid("ADMIN_TOKEN", "it isn't set")
  if not keys.has_min_size(admin_token, 16) {
    fail config.invalid("ADMIN_TOKEN", "it's under 16 bytes, so it could be guessed")
  }

  mailer = Mailer.from_settings()

  // A request runs at once or gets 503, since a result that was queued would be dated late.
  http_config = http.Config {
    max_body,
    staff_role: Int(Role.admin),
    max_running: 10_000,
    max_queued: 0,
  }

  // Check the settings first, since a migration can't be undone.
  http_config.validate(host)

  // An instrument's writes wait for its lock (turns.stet), and then see all that came before them.
  var opened = db.open_from_settings(db.all_read_committed())
  opened.migrate<database.Migrations>()
  var for_lapses = db.open_from_settings(db.all_read_committed())
  for_lapses.set_max_connections(deadlines.connections)

  with slots.Slots = slots.SlotTable.new() {
    cores.each(config.core_count(port), _ => {
      with Db = opened {
        http.serve(
          host,
          port,
          http_config,
          request => access.sign_in(request, admin_token),
          http.json_errors,
          router => add_routes(edit router, mailer, for_lapses),
          order: lines.LineOrder { max_body },
        )
      }
    })
  }
}
