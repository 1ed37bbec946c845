// Who is calling, and which tables they may write. A statement can only take a table from one of
// these functions.

import error
import json { Json }
import keys
import sql { Row }
import server/auth
import server/http { SignedIn, Staff }
import server/jobs_sql
import server/row_ids
import server/tables
import server/verbs
import ./turns { Turn }

// ## Callers

// The library knows a role by its number, and takes the highest for its staff, so admin is last.
pub type Role = analyst | technician | auditor | admin
pub Role is Json
pub Role is Row

claim every role: Role { (Int(role) >= Int(Role.admin)) == (role is :admin) }

// The first migration adds this account, which is an admin.
const admin_id: Str = "1"

data TokenOwner is Row { id: Int, role: Role }

// The first admin's token is a setting. Every other is stored, as its hash.
pub fn sign_in(request: http.SignInRequest, admin_token: keys.Key) -> auth.SignIn<Text> {
  proof = auth.verify_key("ADMIN_TOKEN", request.bearer(), admin_token) catch e {
    return auth.key_unavailable(e)
  }

  if proof is not none {
    return auth.by_proof_lookup(proof, _ => :found(copy admin_id, Int(Role.admin)))
  }

  auth.by_hash(request.bearer(), hash => {
    owner = Accounts.whole().find_by_token<TokenOwner>("token_hash", hash) else return :unknown
    :found("{owner.id}", Int(owner.role))
  })
}

// No role includes another's work, so that each record shows who was responsible for it. Returns
// the account's id.
fn require_role(by: SignedIn<Text>, role: Role) -> Int {
  claim succeeds == (by.role == Int(role))

  if by.role != Int(role) { fail error.forbidden() }
  by.id.to_int() else panic("sign_in gives an account's number")
}

pub check Technician { pub readonly account_id: Int }

pub Technician is verbs.Caller<Text> {
  checks = ["technician"]
  fn admit(take by: SignedIn<Text>, _given: (), edit _tx: verbs.NoDatabase) -> Technician {
    claim succeeds == (by.role == Int(Role.technician))

    Technician { account_id: require_role(by, :technician) }
  }
}

pub check Analyst { pub readonly account_id: Int }

pub Analyst is verbs.Caller<Text> {
  checks = ["analyst"]
  fn admit(take by: SignedIn<Text>, _given: (), edit _tx: verbs.NoDatabase) -> Analyst {
    claim succeeds == (by.role == Int(Role.analyst))

    Analyst { account_id: require_role(by, :analyst) }
  }
}

pub check Auditor { pub readonly account_id: Int }

pub Auditor is verbs.Caller<Text> {
  checks = ["auditor"]
  may_write = false
  fn admit(take by: SignedIn<Text>, _given: (), edit _tx: verbs.NoDatabase) -> Auditor {
    claim succeeds == (by.role == Int(Role.auditor))

    Auditor { account_id: require_role(by, :auditor) }
  }
}

// ## Tables
// They all belong to one laboratory, so no row has an owner.

pub type Accounts {}
Accounts is tables.Shared { name = "account" }

pub fn accounts() -> sql.Rows<Accounts> { Accounts.rows().read_only() }

pub fn accounts_for_admin(_: Staff<Text>) -> sql.Writable<Accounts, sql.Everyone> {
  Accounts.rows()
}

pub type Instruments {}
Instruments is tables.Shared { name = "instrument" }

// This allows an `Id<Instruments>`, which a change's reply needs if it's to be repeated.
pub Instruments is row_ids.Table {
  Key = Int
  fn column() -> row_ids.Column { Instruments.whole().ids_in("id") }
}

pub fn instruments() -> sql.Rows<Instruments> { Instruments.rows().read_only() }

pub fn instruments_for_admin(_: Staff<Text>) -> sql.Writable<Instruments, sql.Everyone> {
  Instruments.rows()
}

// package.stet lets only turns.stet call this.
pub fn instruments_for_turn() -> sql.Writable<Instruments, sql.Everyone> { Instruments.rows() }

// When each instrument's pending check lapses.
pub fn deadlines() -> jobs_sql.Times<Instruments, tables.Nobody> {
  jobs_sql.times(Instruments.whole(), "closes_at", key: "id")
}

pub type Checks {}
Checks is tables.Shared { name = "daily_check" }

pub Checks is row_ids.Table {
  Key = Int
  fn column() -> row_ids.Column { Checks.whole().ids_in("id") }
}

pub fn checks() -> sql.Rows<Checks> { Checks.rows().read_only() }
pub fn checks_for_turn(_: Turn) -> sql.Writable<Checks, sql.Everyone> { Checks.rows() }

pub type Results {}
Results is tables.Shared { name = "sample_result" }

pub Results is row_ids.Table {
  Key = Int
  fn column() -> row_ids.Column { Results.whole().ids_in("id") }
}

pub fn results() -> sql.Rows<Results> { Results.rows().read_only() }

pub fn results_for_analyst(_: Analyst, _: Turn) -> sql.Writable<Results, sql.Everyone> {
  Results.rows()
}
