import server/scenarios { anonymous }
import ./lab { admin, with_server }

with scenarios

test "only an admin adds an account" {
  with_server(() => {
    body = `{"name":"Eve","role":"admin"}`
    expect anonymous().post("/accounts", body).status() == 401
    expect lab.with_token("eve", "a token that nobody issued").post("/accounts", body).status()
      == 401
    for role in ["analyst", "technician", "auditor"] {
      expect lab.add_account(role, role).post("/accounts", body).status() == 403
    }

    expect lab.add_account("Ada", "admin").post("/accounts", body).status() == 201
    expect admin().post("/accounts", `{"name":"Eve","role":"owner"}`).status() == 400
  })
}
