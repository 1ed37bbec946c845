// A write that waits for an instrument's lock keeps one of this copy's connections to the database.
// So an instrument's writes first wait in a line here, where they keep none, and one instrument
// that's stuck can't take them all.
import error
import server/http
import server/slots
import ./access { Bearer }

// One has its turn while the next gets ready for it, which is a tenth faster than one at a time.
const writes_at_once = 2

// This leaves some of a request's 30 seconds for its turn.
const longest_wait = 25s

// The server library's usual order of answering a request, after any wait in line. `max_body` is
// the server's own limit.
pub data LineOrder { max_body: Size }

pub LineOrder is http.Order<Bearer> {
  fn answer(
    self,
    edit arrived: http.Arrived<Bearer>,
    steps: http.OrderSteps<Bearer>,
  ) -> http.Response {
    usual = http.UsualOrder {}
    wanted = @line_to_join(edit arrived, steps) catch _ { none }  // The usual order refuses it.
    id = wanted else return usual.answer(edit arrived, steps)
    slots.run_when_free("instrument {id}", () => writes_at_once, longest_wait, () => {
      usual.answer(edit arrived, steps)
    }) else fail error.unavailable("instrument {id} has been busy for too long", code: "busy")
  }
}

// The instrument that a signed-in request writes to, if any. This waits for the body, so that a
// slow client holds up nobody.
fn LineOrder.line_to_join(
  self,
  edit arrived: http.Arrived<Bearer>,
  steps: http.OrderSteps<Bearer>,
) -> Int? {
  route = arrived.require_route()
  if not route.writes or not arrived.pattern(route).starts_with("/instruments/:id") { return none }

  id = try arrived.values(route)[0].1.to_int()
  if arrived.caller() is none { return none }
  arrived.read_body(steps, @max_body)
  id
}
