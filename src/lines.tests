import tasks
import server/scenarios { Reply, TestClient, served_routes, wait }
import ./lab { Bench, admin, bad_peak, good, with_server }

with scenarios

table Write | route: Str                              | status: Int {
  result    | "POST /instruments/:id/results"         | 201
  check     | "POST /instruments/:id/checks"          | 201
  decision  | "POST /instruments/:id/decisions"       | 201
  change    | "PATCH /instruments/:id"                | 200
  retire    | "DELETE /instruments/:id/pending-check" | 204
}

// The people who write to some instruments. Each instrument has one open result, with the same id
// as its own.
data Writers { bench: Bench, reviewer: TestClient }

fn Writers.new(instruments: Int) -> Writers {
  bench = Bench.new("UV-1")
  for id in 2..=instruments { _ = lab.register("UV-{id}") }
  for id in 1..=instruments { _ = Bench { ..bench, path: "/instruments/{id}" }.post() }
  Writers { bench, reviewer: lab.add_account("Rev", "reviewer") }
}

// `spelled` is how the path has the id.
fn Writers.send(self, write: Write, id: Int, spelled: Str) -> Reply {
  (client, body): (TestClient, Text) = match write {
    :result => (@bench.analyst, lab.sample())
    :check => (@bench.technician, bad_peak)
    :decision => (@reviewer, lab.decision([id], "accepted", more: lab.revise))
    :change => (admin(), `{"allowed_seconds":93600}`)
    :retire => (admin(), "")
  }

  [method, pattern] = write.route.words().list() else panic("a route has two words")
  client.call(method, pattern.replace(":id", spelled), body)
}

fn Writers.expect_prompt_writes(self, id: Int) {
  for write in Write.all {
    sent_at = lab.now()
    expect @send(write, id, "{id}").status() == write.status
    expect lab.now() < sent_at + 500ms
  }
}

test "the table of writes has each route that writes to an instrument" {
  with_server(() => {
    writes = served_routes()
      .filter(((method, pattern)) => method != "GET" and pattern.starts_with("/instruments/:id"))
    expect writes.map(((method, pattern)) => "{method} {pattern}").sorted()
      == Write.all.map(write => "{write.route}").sorted()
  })
}

// 30 are more than the server has connections to the database.
test "whichever writes wait for stuck instruments, they're saved, and hold up no other's" {
  set_time_limit(5m)
  (write, stuck) = (each(Write.all), each(1, 6))
  with_server(() => {
    writers = Writers.new(stuck + 1)
    (_, statuses, _) = tasks.all(
      () => lab.execute_slowly("update instrument set name = name where id <= {stuck}", 3s),
      () => {
        wait(200ms)
        tasks.map_index(30, i => writers.send(write, 1 + i % stuck, "{1 + i % stuck}").status())
      },
      () => {
        wait(1s)
        writers.expect_prompt_writes(stuck + 1)
      },
    )

    expect statuses == List.filled(30, write.status)
  })
}

test "writes that each spell a stuck instrument's id in their own way hold up no other's" {
  with_server(() => {
    writers = Writers.new(2)
    _ = tasks.all(
      () => lab.execute_slowly("update instrument set name = name where id = 1", 3s),
      () => {
        wait(200ms)
        tasks.map_index(30, i => {
          writers.send(:result, 1, "{"0".repeat(i / 2)}{if i % 2 == 0 { "1" } else { "%31" }}")
        })
      },
      () => {
        wait(1s)
        writers.expect_prompt_writes(2)
      },
    )
  })
}

test "clients that are slow to send their bodies hold up no write to the same instrument" {
  with_server(() => {
    writers = Writers.new(1)
    slow = Bench { ..writers.bench, analyst: writers.bench.analyst.with_slow_body(5s) }
    _ = tasks.all(
      () => tasks.each_index(30, _ => { expect slow.post().status() == 201 }),
      () => {
        wait(1s)
        writers.expect_prompt_writes(1)
      },
    )
  })
}
