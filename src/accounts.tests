import tasks
import server/scenarios { anonymous, wait }
import ./lab { Bench, admin, with_server }

with scenarios

test "only an admin adds an account" {
  with_server(() => {
    body = `{"name":"Eve","role":"admin"}`
    expect anonymous().post("/accounts", body).status() == 401
    expect lab.with_token("eve", "a token that nobody issued").post("/accounts", body).status()
      == 401
    for role in ["analyst", "technician", "auditor", "reviewer"] {
      expect lab.add_account(role, role).post("/accounts", body).status() == 403
    }

    expect lab.add_account("Ada", "admin").post("/accounts", body).status() == 201
    expect admin().post("/accounts", `{"name":"Eve","role":"owner"}`).status() == 400
  })
}

test "an admin finds an account and replaces its token, which ends the last one" {
  with_server(() => {
    ana = lab.add_account("Ana", "analyst")
    expect admin().get("/accounts").json_at("items.1") == `{"id":2,"name":"Ana","role":"analyst"}`
    expect ana.get("/accounts").status() == 403
    expect ana.post("/accounts/2/token", "").status() == 403
    expect admin().post("/accounts/99/token", "").status() == 404

    renewed = lab.with_token("Ana", admin().post("/accounts/2/token", "").text_at("token"))
    expect ana.get("/instruments").status() == 401
    expect renewed.get("/instruments").status() == 200
  })
}

test "ADMIN_TOKEN still signs in, beside the latest token that account 1 was given" {
  with_server(() => {
    tokens = List.filled_by(2, _ => admin().post("/accounts/1/token", "").text_at("token"))
    expect lab.with_token("first", tokens[0]).get("/accounts").status() == 401
    expect lab.with_token("second", tokens[1]).get("/accounts").status() == 200
    expect admin().get("/accounts").status() == 200
  })
}

test "an admin who is shut out can't add an account by a request that's under way" {
  with_server(() => {
    eve = lab.add_account("Eve", "admin").with_slow_body(500ms)
    (added, replaced) = tasks.all(
      () => eve.post("/accounts", `{"name":"Eve again","role":"admin"}`),
      () => {
        wait(200ms)
        admin().post("/accounts/2/token", "")
      },
    )

    expect replaced.status() == 201 and added.status() == 401
    expect admin().get("/accounts").int_at("items.size") == 2
  })
}

test "a token's replacement isn't answered until the writes that it let in are saved" {
  with_server(() => {
    bench = Bench.new("UV-1")
    _ = tasks.all(
      () => lab.keep_instruments_locked(),
      () => {
        wait(500ms)
        expect bench.record(lab.good).status() == 201
      },
      () => {
        wait(1s)
        expect admin().post("/accounts/2/token", "").status() == 201
        expect admin().get("{bench.path}/checks").int_at("items.size") == 1
      },
    )
  })
}
