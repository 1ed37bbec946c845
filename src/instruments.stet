// The instruments. Each one's pending check is a pair of columns in its own row, so it can't have
// two.
import error
import json { Json }
import smtp
import sql { Row }
import server/db { Page, Tx }
import server/http { Created, SignedIn, Staff }
import server/owned
import server/row
import server/row_ids { Id }
import server/verbs { Verbs }
import ./access { Instruments }
import ./flags { IntervalSeconds }
import ./schedule { Window }
import ./standards { Standards }

pub fn add_routes(edit router: http.Router<Text>) {
  router.change("POST /instruments", register)
  router.read("GET /instruments", list)
  router.read("GET /instruments/:id", show)
  router.change("PATCH /instruments/:id", change)
}

pub type Name = Text where 1 <= it.char_count() <= 100
pub type Email = Text where smtp.Address.parse(it) is not none, "must be an email address"

// What an admin sets.
pub data Profile {
  name: Name,
  lead_email: Email,
  allowed_seconds: IntervalSeconds,
  standards: json.AsText<Standards>,
}

pub Profile is Json
pub Profile is Row

pub data Instrument { id: Id<Instruments>, profile: Profile, pending_check: Window }
pub Instrument is Json
pub Instrument is Row
pub Instrument is row_ids.Searchable { skip profile }  // It's part of the same row.

pub fn database_time(edit tx: Tx) -> Moment {
  row.required(tx.one<Moment>("select clock_timestamp()"))
}

fn register(admin: Staff<Text>, edit tx: Tx, new: Profile) -> Created<Instrument> {
  first = schedule.starting(database_time(edit tx), new.allowed_seconds)
  added = tx.execute_one<Instrument>("""
    insert into {access.instruments_for_admin(admin)}
      (name, lead_email, allowed_seconds, standards, due_at, closes_at)
    values (
      {new.name}, {new.lead_email}, {new.allowed_seconds}, {new.standards},
      {first.due_at}, {first.closes_at})
    on conflict (name) do nothing returning *
    """)

  Created(added else fail error.conflict("Another instrument has that name.", code: "name_taken"))
}

data Editable is Row { id: Id<Instruments>, profile: Profile }

// The checks on record keep the standards and the interval that they had, so no flag changes, and
// nor does the pending check's deadline.
fn change(
  admin: Staff<Text>,
  edit tx: Tx,
  id: Id<Instruments>,
  patch: http.Patch<Profile>,
) -> Instrument {
  rows = access.instruments_for_admin(admin)
  current = error.found(tx.find_for_update<Editable>(rows, id))
  tx.save(rows, current, Editable { id, profile: patch.applied_to(current.profile) })
  row.required(tx.find<Instrument>(rows, id))
}

fn list(_: SignedIn<Text>, paging: owned.Wanted<100>) -> Page<Instrument> {
  db.page<Instrument>(access.instruments(), "id", paging.page())
}

fn show(_: SignedIn<Text>, id: Id<Instruments>) -> Instrument { find(id) }

pub fn find(id: Id<Instruments>) -> Instrument {
  error.found(db.find<Instrument>(access.instruments(), id))
}
