// Each kind of write, as the token that it was sent with is replaced.
import keys
import server/scenarios { wait }
import ../desk { Person, admin, hire, with_server, with_token }
import ./racing { hold, staggered }
import ../writes { Write, crew_rows }

with scenarios
with Keys, keys.KeyChecks = desk.fake_keys()

fn Person.replace_token(self, of: Person) {
  expect @client.post("/accounts/{of.id}/token", "").status() == 201
}

test "a write that's slow to arrive is refused just when its token was replaced meanwhile" {
  (write, is_replaced) = (each(Write.all), each(false, true))
  with_server(() => {
    (writer, abe) = (write.set_up(), hire("abe", "admin"))
    before = crew_rows()
    expected = if is_replaced { 401 } else { write.success() }
    staggered(
      () => expect write.send(writer.client.with_slow_body(1s)).status() == expected,
      () => if is_replaced { abe.replace_token(writer) },
    )

    if is_replaced { expect crew_rows() == before }
  })
}

test "a replacement waits for a write that's being saved, and a later write can't overtake it" {
  write = each(Write.all.filter(write => write.by is :dispatcher | :captain))
  with_server(() => {
    (writer, abe) = (write.set_up(), hire("abe", "admin"))
    before = crew_rows()
    staggered(
      () => hold("lock table weather_report, flight, release, signature in share mode"),
      () => expect write.send(writer.client).status() == write.success(),
      () => {
        abe.replace_token(writer)
        expect crew_rows() != before
      },
      () => expect write.send(writer.client).status() == 401,
    )
  })
}

test "a thief who has begun a request can't take the account back once its token is replaced" {
  with_server(() => {
    ada = hire("ada", "admin")
    path = "/accounts/{ada.id}/token"
    staggered(
      () => expect ada.client.with_slow_body(1s).post(path, "    ").status() == 401,
      () => {
        token = admin().post(path, "").text_at("token")
        wait(1m)  // The thief has been answered by then.
        expect with_token("ada", token).get("/accounts").status() == 200
      },
    )
  })
}
