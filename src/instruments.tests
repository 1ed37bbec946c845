import tasks
import server/scenarios { anonymous, becomes_true, checkpoint, move_clock, wait }
import ./lab { Bench, admin, moment_at, with_server }

with scenarios

test "a new instrument's first check is due at once" {
  with_server(() => {
    (path, auditor) = (lab.register("UV-1"), lab.add_account("Aud", "auditor"))
    shown = auditor.get(path)
    due_at = moment_at(shown, "pending_check.due_at")
    expect (lab.now() - due_at).abs() < 1s
    expect moment_at(shown, "pending_check.closes_at") == due_at + 26h
    expect shown.int_at("profile.standards.holmium.1.reference_pm") == 536_640

    expect auditor.get("/instruments").text_at("items.0.profile.name") == "UV-1"
    expect auditor.get("/instruments/99").status() == 404
    expect anonymous().get(path).status() == 401
    expect auditor.post("/instruments", lab.profile("UV-2")).status() == 403
    expect admin().post("/instruments", lab.profile("UV-1")).text_at("code") == "name_taken"
  })
}

test "an instrument that couldn't be checked, or whose lead couldn't be mailed, is refused" {
  with_server(() => {
    for (good, bad) in [
      (lab.holmium, "[]"),
      (lab.dichromate, "[]"),
      ("241130", "241130.5"),
      (`"tolerance_pm":1000`, `"tolerance_pm":-1`),
      (`"tolerance":0.01`, `"tolerance":-0.01`),
      ("93600", "0"),
      ("lead@lab.example", "lead"),
      ("lead@lab.example", `lead@lab.example\r\nBcc: eve@else.example`),
    ] {
      expect admin().post("/instruments", lab.profile("UV-1").replace(good, bad)).status() == 400
    }

    expect admin().get("/instruments").int_at("items.size") == 0
  })
}

test "a longer interval only applies from the next check" {
  with_server(() => {
    bench = Bench.new("UV-1")
    passed_at = bench.check(lab.good)
    changed = admin().patch(bench.path, `{"allowed_seconds":259200}`)
    expect moment_at(changed, "pending_check.closes_at") == passed_at + 26h
    move_clock(27h)
    expect bench.flag() == "check_expired"

    _ = bench.check(lab.good)
    move_clock(71h)
    expect bench.flag() == "none"
  })
}

test "a lapse shows the standards and the interval of its deadline, and not a later change" {
  with_server(() => {
    bench = Bench.new("UV-1")
    move_clock(27h)
    change = """
      \{"allowed_seconds":259200,"standards":\{"holmium":{lab.holmium.replace("3000", "4000")}}}
      """
    expect admin().patch(bench.path, change).status() == 200
    expect becomes_true(5s, () => bench.outcomes() == ["lapsed"])

    checks = admin().get("{bench.path}/checks")
    expect checks.int_at("items.0.allowed_seconds") == 93_600
    expect checks.int_at("items.0.standards.holmium.1.tolerance_pm") == 3_000
  })
}

test "a wider tolerance doesn't turn an old failure into a pass" {
  with_server(() => {
    bench = Bench.new("UV-1")
    _ = bench.check(lab.bad_peak)
    wider = "\{\"standards\":\{\"holmium\":{lab.holmium.replace("3000", "4000")}}}"
    expect bench.technician.patch(bench.path, wider).status() == 403
    expect admin().patch(bench.path, wider).status() == 200
    expect bench.flag() == "check_failed"

    _ = bench.check(lab.bad_peak)
    expect bench.outcomes() == ["failed", "passed"]
    checks = admin().get("{bench.path}/checks")
    expect checks.int_at("items.1.standards.holmium.1.tolerance_pm") == 3_000
  })
}

test "a check that races new standards is judged by the ones that are saved with it" {
  with_server(() => {
    bench = Bench.new("UV-1")
    wider = "\{\"standards\":\{\"holmium\":{lab.holmium.replace("3000", "4000")}}}"
    (changed, check) = simulate(only: [], () => {
      tasks.all(() => admin().patch(bench.path, wider), () => bench.record(lab.bad_peak))
    })

    expect changed.status() == 200 and check.status() == 201
    is_wider = check.int_at("standards.holmium.1.tolerance_pm") == 4_000
    expect check.text_at("outcome") == if is_wider { "passed" } else { "failed" }
  })
}

test "mail goes to the new bench lead, and a bad change is refused" {
  with_server(() => {
    (bench, since) = (Bench.new("UV-1"), checkpoint())
    _ = lab.register("UV-2")
    expect admin().patch(bench.path, `{"lead_email":"new@lab.example"}`).status() == 200
    expect admin().patch(bench.path, `{"lead_email":"nobody"}`).status() == 400
    expect admin().patch(bench.path, `{"standards":{"holmium":[]}}`).status() == 400
    expect admin().patch(bench.path, `{"name":"UV-2"}`).status() == 409
    expect admin().patch("/instruments/99", "\{}").status() == 404

    _ = bench.check(lab.bad_peak)
    expect becomes_true(5s, () => since.outgoing_calls("MAIL new@lab.example").size == 1)
  })
}

test "a name that's taken is refused without a wait for the instrument that has it" {
  with_server(() => {
    (path, _) = (lab.register("UV-1"), lab.register("UV-2"))
    _ = tasks.all(
      () => lab.execute_slowly("update instrument set name = name where id = 2"),
      () => {
        wait(500ms)
        sent_at = lab.now()
        refused = admin().patch(path, `{"name":"UV-2"}`)
        expect refused.status() == 409 and refused.body == `{"error":"it already exists"}`
        expect lab.now() < sent_at + 500ms
      },
    )

    expect admin().patch(path, `{"name":"UV-1"}`).status() == 200
  })
}

test "of two instruments that are given one name at once, one gets it" {
  with_server(() => {
    paths: List<Text> = [lab.register("UV-1"), lab.register("UV-2")]
    statuses = simulate(only: [], () => {
      tasks.map(paths, path => admin().patch(path, `{"name":"UV-3"}`).status())
    })

    expect statuses.sorted() == [200, 409]
  })
}
