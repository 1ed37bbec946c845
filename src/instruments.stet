// The instruments. Each one's pending check is a pair of columns in its own row, so it can't have
// two.
import error
import json { Json }
import smtp
import sql { Row }
import server/db { Page, Tx }
import server/http { Created, SignedIn }
import server/owned
import server/row
import server/row_ids { Id }
import server/verbs { Verbs }
import ./access { Admin, Bearer, Instruments }
import ./database
import ./flags { IntervalSeconds }
import ./schedule { Window }
import ./standards { Standards }
import ./turns

pub fn add_routes(edit router: http.Router<Bearer>) {
  router.change("POST /instruments", register)
  router.read("GET /instruments", list)
  router.read("GET /instruments/:id", show)
  router.change("PATCH /instruments/:id", change)
}

pub type Name = Text where 1 <= it.char_count() <= 100
pub type Email = Text where smtp.Address.parse(it) is not none, "must be an email address"

// What an admin sets.
pub data Profile {
  name: Name,
  lead_email: Email,
  allowed_seconds: IntervalSeconds,
  standards: json.AsText<Standards>,
}

pub Profile is Json
pub Profile is Row

// There's no pending check while an instrument is out of service.
pub data Instrument { id: Id<Instruments>, profile: Profile, pending_check: Window? }
pub Instrument is Json { writes_null = true }
pub Instrument is row_ids.Searchable { skip profile }  // It's part of the same row.

// An Instrument as it's stored, since a row can't have an optional record.
pub data Stored { id: Id<Instruments>, profile: Profile, due_at: Moment?, closes_at: Moment? }
pub Stored is Row

pub fn Stored.instrument(self) -> Instrument {
  pending_check = @due_at.map(due_at => Window {
    due_at,
    closes_at: @closes_at else panic("the constraint whole_window has both times or neither"),
  })

  Instrument { id: @id, profile: @profile, pending_check }
}

fn register(admin: Admin, edit tx: Tx, new: Profile) -> Created<Instrument> {
  first = schedule.starting(database.time(edit tx), new.allowed_seconds)
  added = tx.execute_one<Stored>("""
    insert into {access.instruments_for_admin(admin)}
      (name, lead_email, allowed_seconds, standards, due_at, closes_at)
    values (
      {new.name}, {new.lead_email}, {new.allowed_seconds}, {new.standards},
      {first.due_at}, {first.closes_at})
    on conflict (name) do nothing returning *
    """)
    else fail error.conflict("Another instrument has that name.", code: "name_taken")

  Created(added.instrument())
}

data Editable is Row { id: Id<Instruments>, profile: Profile }

// The checks on record keep the standards and the interval that they had, so no flag changes, and
// nor does the pending check's deadline. The turn first saves any lapses, under the old profile.
fn change(
  admin: Admin,
  edit tx: Tx,
  id: Id<Instruments>,
  patch: http.Patch<Profile>,
) -> Instrument {
  current = Editable { id, profile: turns.begin(edit tx, id).instrument.profile }
  profile = patch.applied_to(current.profile)
  if profile.name != current.profile.name { refuse_taken_name(edit tx, profile.name) }

  rows = access.instruments_for_admin(admin)
  tx.save(rows, current, Editable { id, profile })
  row.required(tx.find<Stored>(rows, id)).instrument()
}

// The unique index gives the same answer, but first waits for the other instrument's turn to end.
// That wait, or a deadlock, would keep this instrument locked and so hold back its lapse.
fn refuse_taken_name(edit tx: Tx, name: Name) {
  owner = tx.one<Int>("select id from {access.instruments()} where name = {name}")
  if owner is not none { fail error.conflict("it already exists") }
}

fn list(_: SignedIn<Bearer>, paging: owned.Wanted<100>) -> Page<Instrument> {
  page = db.page<Stored>(access.instruments(), "id", paging.page())
  Page { items: page.items.map(stored => stored.instrument()), next: page.next }
}

fn show(_: SignedIn<Bearer>, id: Id<Instruments>) -> Instrument { find(id) }

pub fn find(id: Id<Instruments>) -> Instrument {
  error.found(db.find<Stored>(access.instruments(), id)).instrument()
}
