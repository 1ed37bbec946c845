// The jobs that save a lapse when no write does. Each just takes a turn, which saves the lapses
// that are still unsaved, so it doesn't matter which job or which copy gets there first.
import error
import queue
import tasks
import server/db { Db, Tx }
import server/row_ids { Id }
import ./access { Instruments }
import ./turns

// Runs until the server stops. It passes over any instrument that's locked, so it gets to the
// others even if another program's locks have every connection of `watch_busy` waiting.
pub fn watch_idle() { access.deadlines().when_due(pass_deadline) }

fn pass_deadline(_: Text, edit tx: Tx, key: Str) {
  id = key.to_int() else panic("an instrument's key is a number")
  _ = turns.begin(edit tx, Id<Instruments>(id))
}

// Four can wait for instruments at once, as the library keeps two for plain reads.
pub const connections = 6

// The overdue instruments that a task is already waiting for.
shared port Awaited = InstrumentIds { add, remove }

type InstrumentIds { ids: Set<Int> = Set() }

fn InstrumentIds.add(edit self, id: Int) -> Bool { @ids.add(id) }
fn InstrumentIds.remove(edit self, id: Int) { _ = @ids.swap_remove(id) }

// Runs until the server stops. Refused requests can keep an instrument locked for good, and their
// lapses are rolled back with them. So this waits for each overdue instrument's lock, in a task of
// its own. It has its own pool too, since requests can take every connection in the server's.
pub fn watch_busy(database: db.Database) {
  with db.Pool = db.new_pool(), Db = database, Awaited = InstrumentIds {} {
    queue.Queue<Int>.new(1).feed_workers(
      start => while tasks.sleep(500ms) is :woke {
        for id in find_overdue() {
          if Awaited.add(id) and not start(id) { return }
        }
      },
      id => {
        db.transaction(tx => { _ = turns.begin(edit tx, Id<Instruments>(id)) }) catch e { pause(e) }
        Awaited.remove(id)
      },
    ) catch queue.Unfinished(_) {}  // The server is stopping.
  }
}

fn find_overdue() -> List<Int> {
  db.all<Int>("select id from {access.instruments()} where closes_at <= now()") catch e {
    pause(e)
    []
  }
}

fn pause(failure: error.Error) {
  Log.line("lapses are tried again in a second: {failure}")
  _ = tasks.sleep(1s)
}
