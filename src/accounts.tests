import keys
import server/scenarios { anonymous }
import ./desk { admin, hire, with_server, with_token }

with scenarios
with Keys, keys.KeyChecks = desk.fake_keys()

test "only an admin adds accounts" {
  with_server(() => {
    body = `{"name":"eve","role":"admin"}`
    expect anonymous().post("/accounts", body).status() == 401
    expect with_token("eve", "a token that was never issued").post("/accounts", body).status()
      == 401
    for role in ["captain", "dispatcher", "supervisor"] {
      expect hire(role, role).client.post("/accounts", body).status() == 403
    }

    expect hire("ada", "admin").client.post("/accounts", body).status() == 201
    expect admin().post("/accounts", `{"name":"eve","role":"pilot"}`).status() == 400
  })
}
