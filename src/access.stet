// Who is calling, and which tables they may write. A statement can only take a table from one of
// these functions.

import error
import json { Json }
import keys
import sql { Row }
import server/auth
import server/db { Tx }
import server/http { SignedIn, Staff }
import server/jobs_sql
import server/row_ids
import server/tables
import server/verbs
import ./turns { Turn }

// ## Callers

// The library knows a role by its number, and takes the highest for its staff, so admin is last.
pub type Role = analyst | technician | auditor | reviewer | admin
pub Role is Json
pub Role is Row

claim every role: Role { (Int(role) >= Int(Role.admin)) == (role is :admin) }

// The first migration adds this account, which is an admin.
const admin_id = 1

// Who signed in, by which stored token, and when. ADMIN_TOKEN is a setting, so it has no hash.
pub type Bearer { account_id: Int, token_hash: [u8; 32]?, arrived: MonotonicTime }

fn Bearer.name(self) -> Text { "{@account_id}" }

data TokenOwner is Row { id: Int, role: Role }

pub fn sign_in(request: http.SignInRequest, admin_token: keys.Key) -> auth.SignIn<Bearer> {
  arrived = Clock.monotonic()  // It dates a "now" result, so it comes before any wait.
  proof = auth.verify_key("ADMIN_TOKEN", request.bearer(), admin_token) catch e {
    return auth.key_unavailable(e)
  }

  if proof is not none {
    return auth.by_proof_lookup_with_id(
      proof,
      _ => :found(Bearer { account_id: admin_id, token_hash: none, arrived }, Int(Role.admin)),
      bearer => bearer.name(),
    )
  }

  auth.by_hash_with_id(
    request.bearer(),
    hash => {
      owner = Accounts.whole().find_by_token<TokenOwner>("token_hash", hash) else return :unknown
      :found(Bearer { account_id: owner.id, token_hash: hash, arrived }, Int(owner.role))
    },
    bearer => bearer.name(),
  )
}

// A token may have been replaced since the sign-in. This fails if so, and otherwise keeps it from
// being replaced until the commit. `for share` wouldn't do as the lock, since an account could then
// put off its replacement for good by overlapping its writes. It doesn't wait for a replacement
// that has begun, which may itself be waiting for a write to a stuck instrument.
fn hold_token(edit tx: Tx, bearer: Bearer) {
  hash = bearer.token_hash else return
  is_free = tx.one<Bool>("select pg_try_advisory_xact_lock_shared({token_lock(bearer.account_id)})")
  held = tx.one<Int>(
    "select id from {accounts()} where id = {bearer.account_id} and token_hash = {hash}"
  )
  if is_free != true or held is none { fail error.new(401, code: "token_replaced") }
}

// Waits for the writes that the account's token has let in, and shuts out any others.
pub fn wait_for_token(_: Admin, edit tx: Tx, account_id: Int) {
  _ = tx.one<Text>("select pg_advisory_xact_lock({token_lock(account_id)})::text")
}

type TokenLock {}

fn token_lock(account_id: Int) -> sql.Fragment<TokenLock> {
  "hashtextextended(current_schema() || '.token', {account_id})"
}

// No role includes another's work, so that each record shows who was responsible for it.
fn require_role(by: SignedIn<Bearer>, role: Role) {
  claim succeeds == (by.role == Int(role))

  if by.role != Int(role) { fail error.forbidden() }
}

pub check Admin { account_id: Int }

pub Admin is verbs.Caller<Bearer> {
  checks = ["admin"]
  fn admit(take by: Staff<Bearer>, _given: (), edit tx: Tx) -> Admin {
    claim succeeds == (hold_token(bearer: by.id) returned _)

    hold_token(edit tx, by.id)
    Admin { account_id: by.id.account_id }
  }
}

pub check Technician { pub readonly account_id: Int }

pub Technician is verbs.Caller<Bearer> {
  checks = ["technician"]
  fn admit(take by: SignedIn<Bearer>, _given: (), edit tx: Tx) -> Technician {
    claim succeeds == (by.role == Int(Role.technician) and hold_token(bearer: by.id) returned _)
    claim if by.role == Int(Role.technician) { hold_token(bearer: by.id) called }

    require_role(by, :technician)
    hold_token(edit tx, by.id)
    Technician { account_id: by.id.account_id }
  }
}

pub check Analyst { pub readonly account_id: Int, pub readonly arrived: MonotonicTime }

pub Analyst is verbs.Caller<Bearer> {
  checks = ["analyst"]
  fn admit(take by: SignedIn<Bearer>, _given: (), edit tx: Tx) -> Analyst {
    claim succeeds == (by.role == Int(Role.analyst) and hold_token(bearer: by.id) returned _)
    claim if by.role == Int(Role.analyst) { hold_token(bearer: by.id) called }

    require_role(by, :analyst)
    hold_token(edit tx, by.id)
    Analyst { account_id: by.id.account_id, arrived: by.id.arrived }
  }
}

pub check Reviewer { pub readonly account_id: Int }

pub Reviewer is verbs.Caller<Bearer> {
  checks = ["reviewer"]
  fn admit(take by: SignedIn<Bearer>, _given: (), edit tx: Tx) -> Reviewer {
    claim succeeds == (by.role == Int(Role.reviewer) and hold_token(bearer: by.id) returned _)
    claim if by.role == Int(Role.reviewer) { hold_token(bearer: by.id) called }

    require_role(by, :reviewer)
    hold_token(edit tx, by.id)
    Reviewer { account_id: by.id.account_id }
  }
}

pub check Auditor { pub readonly account_id: Int }

pub Auditor is verbs.Caller<Bearer> {
  checks = ["auditor"]
  may_write = false
  fn admit(take by: SignedIn<Bearer>, _given: (), edit _tx: verbs.NoDatabase) -> Auditor {
    claim succeeds == (by.role == Int(Role.auditor))

    require_role(by, :auditor)
    Auditor { account_id: by.id.account_id }
  }
}

// ## Tables
// They all belong to one laboratory, so no row has an owner.

pub type Accounts {}
Accounts is tables.Shared { name = "account" }

pub fn accounts() -> sql.Rows<Accounts> { Accounts.rows().read_only() }

pub fn accounts_for_admin(_: Admin) -> sql.Writable<Accounts, sql.Everyone> { Accounts.rows() }

pub type Instruments {}
Instruments is tables.Shared { name = "instrument" }

// This allows an `Id<Instruments>`, which a change's reply needs if it's to be repeated.
pub Instruments is row_ids.Table {
  Key = Int
  fn column() -> row_ids.Column { Instruments.whole().ids_in("id") }
}

pub fn instruments() -> sql.Rows<Instruments> { Instruments.rows().read_only() }

pub fn instruments_for_admin(_: Admin) -> sql.Writable<Instruments, sql.Everyone> {
  Instruments.rows()
}

// package.stet lets only turns.stet call this.
pub fn instruments_for_turn() -> sql.Writable<Instruments, sql.Everyone> { Instruments.rows() }

// When each instrument's pending check lapses.
pub fn deadlines() -> jobs_sql.Times<Instruments, tables.Nobody> {
  jobs_sql.times(Instruments.whole(), "closes_at", key: "id")
}

pub type Checks {}
Checks is tables.Shared { name = "daily_check" }

pub Checks is row_ids.Table {
  Key = Int
  fn column() -> row_ids.Column { Checks.whole().ids_in("id") }
}

pub fn checks() -> sql.Rows<Checks> { Checks.rows().read_only() }
pub fn checks_for_turn(_: Turn) -> sql.Writable<Checks, sql.Everyone> { Checks.rows() }

pub type Results {}
Results is tables.Shared { name = "sample_result" }

pub Results is row_ids.Table {
  Key = Int
  fn column() -> row_ids.Column { Results.whole().ids_in("id") }
}

pub fn results() -> sql.Rows<Results> { Results.rows().read_only() }

pub fn results_for_analyst(_: Analyst, _: Turn) -> sql.Writable<Results, sql.Everyone> {
  Results.rows()
}

pub type Reviews {}
Reviews is tables.Shared { name = "review" }

pub fn reviews() -> sql.Rows<Reviews> { Reviews.rows().read_only() }

pub fn reviews_for_reviewer(_: Reviewer, _: Turn) -> sql.Writable<Reviews, sql.Everyone> {
  Reviews.rows()
}

pub type Decisions {}
Decisions is tables.Shared { name = "decision" }

pub Decisions is row_ids.Table {
  Key = Int
  fn column() -> row_ids.Column { Decisions.whole().ids_in("id") }
}

pub fn decisions() -> sql.Rows<Decisions> { Decisions.rows().read_only() }

pub fn decisions_for_reviewer(_: Reviewer, _: Turn) -> sql.Writable<Decisions, sql.Everyone> {
  Decisions.rows()
}
