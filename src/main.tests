import tasks
import server/scenarios {
  PeerResponse, anonymous, becomes_true, consistently, mail_relay_address, run_command, set_peer,
  wait,
}
import server/test_db
import ./lab { Bench, admin, with_server }

with scenarios

test "a bad setting is named, and stops the program before it changes the database" {
  (settings, bad) = each(
    ("MAIL_FROM=qc@lab.example", "ADMIN_TOKEN"),
    ("MAIL_FROM=qc@lab.example ADMIN_TOKEN={"a".repeat(15)}", "ADMIN_TOKEN"),
    ("ADMIN_TOKEN={"a".repeat(16)}", "MAIL_FROM"),
  )

  test_db.run(main, [], autostart: false, settings: ["SMTP={mail_relay_address("smtp")}"], () => {
    ended = run_command(settings)
    expect ended.exit_code == 2 and ended.stderr.contains(bad)
    expect test_db.rows("select tablename from pg_tables where schemaname = current_schema()")
      .is_empty()
  })
}

test "a body may have 65,536 bytes, and no more" {
  with_server(() => {
    bench = Bench.new("UV-1")
    for (client, path, body) in [
      (copy bench.analyst, "{bench.path}/results", lab.sample()),
      (admin(), "/instruments", lab.profile("UV-2")),
    ] {
      expect client.post(path, body.pad_end(65_537)).status() == 413
      expect client.post(path, body.pad_end(65_536)).status() == 201
    }
  })
}

test "a stranger may ask whether the server is up" {
  with_server(() => { expect anonymous().get("/healthz").status() == 200 })
}

test "/healthz fails while the database is down" {
  with_server(() => {
    set_peer("sql", :down)
    wait(10s)
    expect anonymous().get("/healthz").status() == 503
  })
}

fn health() -> Int {
  asked_at = lab.now()
  status = anonymous().get("/healthz").status()
  expect lab.now() < asked_at + 10s
  status
}

// The crowd leaves the server with many open connections, which the outage then spoils.
test "/healthz follows the database through any outage, however many monitors ask" {
  set_time_limit(5m)
  (outage, length) = (each(PeerResponse.down, :stall, :drop), each(0s, 1m))
  with_server(() => {
    _ = tasks.map_index(20, i => lab.register("UV-{i}"))
    expect health() == 200

    set_peer("sql", outage)
    wait(1s + length)
    tasks.each_index(4, monitor => {
      wait(1s * monitor)
      expect health() == 503
    })

    set_peer("sql", :ok)
    expect becomes_true(30s, () => health() == 200)
    _ = lab.register("Back")
  })
}

test "a database that's only slow is healthy" {
  with_server(() => {
    set_peer("sql", :slow(500ms))
    expect consistently(10s, () => health() == 200)
  })
}
