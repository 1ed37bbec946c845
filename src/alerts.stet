// Mail to the bench lead about a check that failed or lapsed.
import json { Json }
import settings
import smtp
import server/config
import server/db { Tx }
import server/jobs
import server/jobs_sql
import server/mail
import server/row
import ./checks { Check }
import ./instruments
import ./reviews

pub type Mailer { relay: mail.Relay, sender: smtp.Address }

pub fn Mailer.from_settings() -> Mailer {
  sender = settings.parsed("MAIL_FROM", smtp.Address.parse, "an email address")
    else fail config.invalid("MAIL_FROM", "it isn't set")
  var relay = mail.relay("SMTP")
  if settings.has("SMTP_LOGIN") { relay = relay.with_login_from_env("SMTP_LOGIN") }
  Mailer { relay, sender }
}

// A job's owner is the instrument's id.
data Alerts {}

Alerts is jobs_sql.Queue<Text> {
  name = "alerts"
  Value = Alert
}

data Alert { check_id: Int }
Alert is Json { is_saved = true }

// Call this in the transaction that saves the check, so that neither is kept without the other.
pub fn queue(edit tx: Tx, check: Check) {
  claim jobs_sql.Queue.add<Alerts, Text>.calls.size == 1

  Alerts {}.add(edit tx, "{check.instrument_id}", Alert { check_id: check.id.value })
}

// Runs until the server stops. A mail is tried until the relay takes it.
pub fn Mailer.run(self) {
  options = jobs.Options { give_up: :not_ever, try_timeout: mail.try_timeout }
  Alerts {}.run_calls(:one_peer, (_: Text, job: jobs.Job<Alert>) => {
    // A job only counts as done once the relay has taken its mail.
    claim if succeeds { mail.try_send_smtp returned :done(_) }

    @send(job)
  }, options)
}

fn Mailer.send(self, job: jobs.Job<Alert>) {
  claim if succeeds { mail.try_send_smtp returned :done(_) }

  check = row.required(db.find<Check>(checks.on_record(), job.value.check_id))
  profile = instruments.find(check.instrument_id).profile
  lead = smtp.Address.parse(profile.lead_email) else panic("an Email is an address")
  email = smtp.Mail {
    sender: smtp.Mailbox { name: "", address: @sender },
    to: [smtp.Mailbox { name: "", address: lead }],
    subject: "{profile.name}: the daily check {check.outcome}",
    text: describe(profile.name, check),
  }

  verdict = mail.try_send_smtp(@relay, job.idempotency_key, email)

  // Even a flat refusal may end, as when a full mailbox is emptied or an admin corrects the
  // address.
  if verdict is :give_up(refusal, _) {
    Log.line("the mail about check {job.value.check_id} is tried again in an hour: {refusal}")
    fail jobs.again_in(1h)
  }

  jobs.require_sent(verdict)
}

fn describe(instrument_name: Str, check: Check) -> Text {
  var text = "Check {check.id} of {instrument_name} {check.outcome} at {check.ended_at}.\n"
  text.add("Results that are taken from then until a check passes are flagged.\n")
  if check.outcome is :failed {
    text.add("Results put in doubt: {reviews.count_doubted_by(check)}\n")
  }

  for compared in check.comparisons() {
    if compared.is_within { continue }
    text.add("""

      {compared.standard} at {compared.wavelength_pm} pm: measured {compared.measured}
        (expected {compared.expected}, within {compared.tolerance})

      """)
  }

  text
}
