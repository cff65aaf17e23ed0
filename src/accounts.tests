import keys
import server/scenarios { anonymous, kill, start }
import ./desk { admin, hire, with_server, with_token }

with scenarios
with Keys, keys.KeyChecks = desk.fake_keys()

test "only an admin adds accounts" {
  with_server(() => {
    body = `{"name":"eve","role":"admin"}`
    expect anonymous().post("/accounts", body).status() == 401
    expect with_token("eve", "a token that was never issued").post("/accounts", body).status()
      == 401
    for role in ["captain", "dispatcher", "supervisor"] {
      expect hire(role, role).client.post("/accounts", body).status() == 403
    }

    expect hire("ada", "admin").client.post("/accounts", body).status() == 201
    expect admin().post("/accounts", `{"name":"eve","role":"pilot"}`).status() == 400
  })
}

test "only an admin replaces a token, and that ends the last one" {
  with_server(() => {
    cal = hire("cal", "captain")
    expect cal.client.post("/accounts/{cal.id}/token", "").status() == 403
    expect admin().post("/accounts/99/token", "").status() == 404

    token = admin().post("/accounts/{cal.id}/token", "").text_at("token")
    expect cal.client.get("/accounts").status() == 401
    expect with_token("cal", token).get("/accounts").status() == 200
  })
}

test "replacing the first admin's token ends ADMIN_TOKEN, even after a restart" {
  is_by_another = each(false, true)
  with_server(() => {
    ada = hire("ada", "admin")
    replacer = if is_by_another { ada.client } else { admin() }
    replaced = with_token("first", replacer.post("/accounts/1/token", "").text_at("token"))
    expect admin().get("/accounts").status() == 401

    kill()
    start([])
    expect admin().post("/accounts/1/token", "").status() == 401
    expect replaced.post("/accounts", `{"name":"dee","role":"dispatcher"}`).status() == 201
  })
}

test "replacing another account's token leaves ADMIN_TOKEN working" {
  with_server(() => {
    expect admin().post("/accounts/{hire("ada", "admin").id}/token", "").status() == 201
    expect admin().get("/accounts").status() == 200
  })
}

test "an admin or a dispatcher sees every account, and a captain only their own" {
  with_server(() => {
    (dee, cal) = (hire("dee", "dispatcher"), hire("cal", "captain"))
    expect admin().get("/accounts").int_at("items.size") == 3
    expect dee.client.get("/accounts").int_at("items.size") == 3
    expect cal.client.get("/accounts").json_at("items")
      == `[{"id":3,"name":"cal","role":"captain"}]`
  })
}
