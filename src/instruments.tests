import server/scenarios { anonymous }
import ./lab { admin, moment_at, with_server }

with scenarios

test "a new instrument's first check is due at once" {
  with_server(() => {
    (path, auditor) = (lab.register("UV-1"), lab.add_account("Aud", "auditor"))
    shown = auditor.get(path)
    due_at = moment_at(shown, "pending_check.due_at")
    expect (lab.now() - due_at).abs() < 1s
    expect moment_at(shown, "pending_check.closes_at") == due_at + 26h
    expect shown.int_at("profile.standards.holmium.1.reference_pm") == 536_640

    expect auditor.get("/instruments").text_at("items.0.profile.name") == "UV-1"
    expect auditor.get("/instruments/99").status() == 404
    expect anonymous().get(path).status() == 401
    expect auditor.post("/instruments", lab.profile("UV-2")).status() == 403
    expect admin().post("/instruments", lab.profile("UV-1")).text_at("code") == "name_taken"
  })
}

test "an instrument that couldn't be checked, or whose lead couldn't be mailed, is refused" {
  with_server(() => {
    for (good, bad) in [
      (lab.holmium, "[]"),
      (lab.dichromate, "[]"),
      ("241130", "241130.5"),
      (`"tolerance_pm":1000`, `"tolerance_pm":-1`),
      (`"tolerance":0.01`, `"tolerance":-0.01`),
      ("93600", "0"),
      ("lead@lab.example", "lead"),
      ("lead@lab.example", `lead@lab.example\r\nBcc: eve@else.example`),
    ] {
      expect admin().post("/instruments", lab.profile("UV-1").replace(good, bad)).status() == 400
    }

    expect admin().get("/instruments").int_at("items.size") == 0
  })
}
