import server/scenarios { mail_relay_address, run_command }
import server/test_db
import ./lab { Bench, admin, with_server }

with scenarios

test "a bad setting is named, and stops the program before it changes the database" {
  (settings, bad) = each(
    ("MAIL_FROM=qc@lab.example", "ADMIN_TOKEN"),
    ("MAIL_FROM=qc@lab.example ADMIN_TOKEN={"a".repeat(15)}", "ADMIN_TOKEN"),
    ("ADMIN_TOKEN={"a".repeat(16)}", "MAIL_FROM"),
  )

  test_db.run(main, [], autostart: false, settings: ["SMTP={mail_relay_address("smtp")}"], () => {
    ended = run_command(settings)
    expect ended.exit_code == 2 and ended.stderr.contains(bad)
    expect test_db.rows("select tablename from pg_tables where schemaname = current_schema()")
      .is_empty()
  })
}

test "a body may have 65,536 bytes, and no more" {
  with_server(() => {
    bench = Bench.new("UV-1")
    for (client, path, body) in [
      (copy bench.analyst, "{bench.path}/results", lab.sample()),
      (admin(), "/instruments", lab.profile("UV-2")),
    ] {
      expect client.post(path, body.pad_end(65_537)).status() == 413
      expect client.post(path, body.pad_end(65_536)).status() == 201
    }
  })
}
