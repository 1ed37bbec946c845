import json
import tasks
import server/scenarios { Reply, TestClient, move_clock, wait }
import server/test_db
import ./lab {
  Bench, admin, decision, good, ids_in, moment_at, refused_as, repeated, revise, with_server,
}

with scenarios

data Desk { bench: Bench, reviewer: TestClient }

fn Desk.send(self, body: Str) -> Reply { @reviewer.post("{@bench.path}/decisions", body) }

// Results 1 and 2 are in doubt, result 3 is flagged, and result 4 is clear.
fn with_desk(scene: fn(Desk)) {
  with_server(() => {
    bench = Bench.new("UV-1")
    bench.drift()
    scene(Desk { bench, reviewer: lab.add_account("Rev", "reviewer") })
  })
}

fn count_decisions() -> Int { test_db.rows("select id from decision").size }

test "a decision covers all of its results or none, and changes no flag" {
  with_desk(desk => {
    expect refused_as(desk.send(decision([1, 2, 4], "accepted"))) == "409 not_in_review"
    expect desk.bench.statuses() == ["open", "open", "open", "clear"]

    sent_at = lab.now()
    decided = desk.send(decision([3, 1, 2], "accepted", " It's small.\n"))
    decided_at = moment_at(decided, "decided_at")
    expect decided.status() == 201 and sent_at <= decided_at <= lab.now() + 1ms
    expect decided.body
      == json.object()
        .put("id", 1)
        .put("outcome", "accepted")
        .put("reason", " It's small.\n")
        .put("repeat_id", json.Tree.null)
        .put("reviewer_id", lab.newest_account_id())
        .put("decided_at", decided_at)
        .finish()

    expect desk.bench.standings()
      == ["accepted null 2", "accepted null 2", "accepted check_failed null", "clear null null"]
    listed = desk.reviewer.get("/results")
    expect listed.json_at("items.0.decision") == "null"
    for i in 1..4 { expect listed.json_at("items.{i}.decision") == decided.body }
  })
}

test "a retry gets the same answer, and only revise replaces a decision" {
  with_desk(desk => {
    keyed = Desk { ..desk, reviewer: desk.reviewer.with_header("idempotency-key", "k") }
    accept = decision([1, 2], "accepted")
    first = keyed.send(accept)
    again = keyed.send(accept)
    expect again.status() == 201 and again.body == first.body
    expect refused_as(desk.send(accept)) == "409 already_decided"
    expect refused_as(desk.send(decision([3, 2], "withdrawn"))) == "409 already_decided"

    revised = desk.send(decision([3, 2], "withdrawn", more: revise))
    expect keyed.send(accept).body == first.body and count_decisions() == 2
    expect desk.bench.statuses() == ["accepted", "withdrawn", "withdrawn", "clear"]
    withdrawn = desk.reviewer.get("/results?status=withdrawn")
    expect ids_in(withdrawn) == [3, 2] and withdrawn.json_at("items.1.decision") == revised.body
    expect desk.reviewer.get("/results?status=accepted").json_at("items.0.decision") == first.body
    expect ids_in(desk.reviewer.get("/results?status=open")).is_empty()
  })
}

test "no later check or lapse changes a result's status once its review is open" {
  with_desk(desk => {
    _ = (desk.send(decision([1], "accepted")), desk.bench.check(good))
    move_clock(27h)
    _ = desk.bench.record_failure()
    expect desk.bench.statuses() == ["accepted", "open", "open", "clear"]
  })
}

test "only a reviewer decides, and a reviewer does nobody else's work" {
  with_desk(desk => {
    (bench, reviewer, auditor) = (desk.bench, desk.reviewer, lab.add_account("Aud", "auditor"))
    for other in [admin(), copy bench.technician, copy bench.analyst, auditor] {
      expect other.post("{bench.path}/decisions", decision([1], "accepted")).status() == 403
    }

    expect count_decisions() == 0
    expect reviewer.post("{bench.path}/checks", good).status() == 403
    expect reviewer.post("{bench.path}/results", lab.sample()).status() == 403
    expect reviewer.post("/instruments", lab.profile("UV-2")).status() == 403
    for path in ["/instruments", bench.path, "{bench.path}/checks", "{bench.path}/results"] {
      expect reviewer.get(path).status() == 200
    }
  })
}

test "a badly formed decision gets 400 with its field, before anything is looked up" {
  with_desk(desk => {
    for (body, field) in [
      (decision([], "accepted"), "result_ids"),
      (decision(List.filled_by(1_001, i => i + 1), "accepted"), "result_ids"),
      (decision([1, 2, 1], "accepted"), "result_ids"),
      (decision([1], "open"), "outcome"),
      (decision([1], "clear"), "outcome"),
      (decision([1], "accepted", ""), "reason"),
      (decision([1], "accepted", "   "), "reason"),
      (decision([1], "accepted", "\t\n\u{a0}\u{3000}"), "reason"),
      (decision([1], "accepted", "a\u{0}b"), "reason"),
      (decision([1], "accepted", "é".repeat(1_001)), "reason"),
      (decision([1, 2], "repeated", more: `,"repeat_id":4`), "result_ids"),
      (decision([1], "repeated"), "repeat_id"),
      (decision([1], "repeated", more: `,"repeat_id":null`), "repeat_id"),
      (decision([1], "accepted", more: `,"repeat_id":4`), "repeat_id"),
      (decision([1], "withdrawn", more: `,"repeat_id":4`), "repeat_id"),
      (decision([1], "accepted", more: `,"revise":"yes"`), "revise"),
      (decision([1], "accepted", more: `,"reviewer_id":1`), "reviewer_id"),
    ] {
      for refused in [desk.send(body), desk.reviewer.post("/instruments/99/decisions", body)] {
        expect refused.status() == 400 and refused.text_at("field") == field
      }
    }

    expect count_decisions() == 0
    expect desk.send(decision([1], "accepted", "🔬".repeat(1_000))).status() == 201
  })
}

test "an unknown result is refused before a clear one, and that before one that's decided" {
  with_desk(desk => {
    others = Bench.new("UV-2").post().int_at("id")
    expect desk.reviewer.post("/instruments/99/decisions", decision([1], "accepted")).status()
      == 404
    expect desk.send(decision([2], "accepted")).status() == 201
    for unknown in [others, 99, 0, -1, Int.max_value()] {
      expect desk.send(decision([1, unknown], "accepted")).status() == 404
      expect desk.send(decision([2, 4, unknown], "accepted")).status() == 404
    }

    expect desk.send(decision(List.filled_by(1_000, i => i + 1), "accepted")).status() == 404
    expect refused_as(desk.send(decision([2, 4], "accepted"))) == "409 not_in_review"
    expect refused_as(desk.send(decision([4], "accepted", more: revise))) == "409 not_in_review"
    expect count_decisions() == 1
  })
}

test "a repeat is a clear, later result of the very same sample and wavelength" {
  with_server(() => {
    (bench, other) = (Bench.new("UV-1"), Bench.new("UV-2"))
    desk = Desk { bench: copy bench, reviewer: lab.add_account("Rev", "reviewer") }
    _ = (bench.check(good), other.check(good))
    original = bench.post()
    (id, taken_at) = (original.int_at("id"), moment_at(original, "taken_at"))
    _ = (other.check(good), bench.record_failure())

    var misfits = [other.post(taken_at), other.post(taken_at - 1us), bench.post()].map(
      posted => posted.int_at("id")
    )
    for (old_text, new_text) in [("S-1", "s-1"), ("S-1", "S-1 "), ("260000", "260001")] {
      body = lab.sample().replace(old_text, new_text)
      misfits.push(other.analyst.post("{other.path}/results", body).int_at("id"))
    }

    _ = other.check(good)
    (doubted, accepted) = (other.post().int_at("id"), other.post().int_at("id"))
    _ = (other.record_failure(), other.check(good))
    expect desk.reviewer.post("{other.path}/decisions", decision([accepted], "accepted")).status()
      == 201
    for misfit in misfits + [doubted, accepted, id, 99, -1] {
      expect refused_as(desk.send(repeated(id, misfit))) == "409 bad_repeat"
    }

    expect count_decisions() == 1
    just_after = other.post(taken_at + 1us).int_at("id")
    expect desk.send(repeated(id, just_after)).int_at("repeat_id") == just_after
  })
}

test "a repeat that falls into doubt needs its own review, and the original stays repeated" {
  with_desk(desk => {
    other = Bench.new("UV-2")
    _ = other.check(good)
    repeat_id = other.post().int_at("id")
    expect desk.send(repeated(1, repeat_id)).status() == 201

    _ = other.record_failure()
    expect other.statuses() == ["open"]
    listed = desk.reviewer.get("/results?status=repeated")
    expect ids_in(listed) == [1] and listed.int_at("items.0.decision.repeat_id") == repeat_id
  })
}

test "a result stays repeated when its repeat is withdrawn" {
  with_server(() => {
    bench = Bench.new("UV-1")
    desk = Desk { bench: copy bench, reviewer: lab.add_account("Rev", "reviewer") }
    (original, _, repeat) =
      (bench.post().int_at("id"), bench.check(good), bench.post().int_at("id"))
    expect desk.send(repeated(original, repeat)).status() == 201
    _ = bench.record_failure()
    expect desk.send(decision([repeat], "withdrawn")).status() == 201
    expect bench.statuses() == ["repeated", "withdrawn"]
    expect ids_in(desk.reviewer.get("{bench.path}/results?status=open")).is_empty()

    refused = desk.send(decision([original], "accepted", "\u{200b}", revise))
    expect refused.status() == 400 and refused.text_at("field") == "reason"
  })
}

test "a bad repeat is the last thing to be refused" {
  with_desk(desk => {
    expect desk.send(repeated(99, 99)).status() == 404
    expect refused_as(desk.send(repeated(4, 99))) == "409 not_in_review"
    expect desk.send(repeated(1, 4)).status() == 201
    expect refused_as(desk.send(repeated(1, 99))) == "409 already_decided"
    expect refused_as(desk.send(repeated(1, 99, revise))) == "409 bad_repeat"
  })
}

test "a decision doesn't wait for its repeat's instrument" {
  with_desk(desk => {
    other = Bench.new("UV-2")
    _ = other.check(good)
    repeat_id = other.post().int_at("id")
    _ = tasks.all(
      () => lab.execute_slowly("select id from instrument where id = 2 for update"),
      () => {
        wait(500ms)
        sent_at = lab.now()
        expect desk.send(repeated(1, repeat_id)).status() == 201 and lab.now() < sent_at + 500ms
      },
    )
  })
}

test "of two reviewers who decide the same result at once, one is refused" {
  with_desk(desk => {
    second = Desk { ..desk, reviewer: lab.add_account("Rex", "reviewer") }
    (accepted, withdrawn) = simulate(only: [], () => {
      tasks.all(
        () => desk.send(decision([1, 2], "accepted")),
        () => second.send(decision([3, 2], "withdrawn")),
      )
    })

    expect count_decisions() == 1
    if accepted.status() == 201 {
      expect refused_as(withdrawn) == "409 already_decided"
      expect desk.bench.statuses() == ["accepted", "accepted", "open", "clear"]
    } else {
      expect refused_as(accepted) == "409 already_decided" and withdrawn.status() == 201
      expect desk.bench.statuses() == ["open", "withdrawn", "withdrawn", "clear"]
    }
  })
}

test "a retry doesn't revise twice, even if a reply is lost" {
  set_time_limit(5m)
  with_desk(desk => {
    keyed = Desk { ..desk, reviewer: desk.reviewer.with_header("idempotency-key", "k") }
    body = decision([1, 3], "accepted", more: revise)
    _ = simulate(only: [:lost_reply], () => keyed.send(body))
    expect keyed.send(body).status() == 201 and count_decisions() == 1
    expect desk.bench.statuses() == ["accepted", "open", "accepted", "clear"]
  })
}
