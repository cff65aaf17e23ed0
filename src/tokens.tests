// Each kind of write, as the token that it was sent with is replaced.
import json
import keys
import tasks
import server/scenarios { Reply, TestClient, wait }
import server/test_db
import ./desk { Person, admin, at, draft, drafted_flight, hire, hold, with_server }

with scenarios
with Keys, keys.KeyChecks = desk.fake_keys()

type Writer = first_admin | admin | dispatcher | captain

table Write       | by: Writer   | method: Str | path: Str {
  first_hire      | :first_admin | "POST"      | "/accounts"
  hire            | :admin       | "POST"      | "/accounts"
  replace_token   | :admin       | "POST"      | "/accounts/3/token"
  enter_weather   | :dispatcher  | "POST"      | "/weather"
  add_flight      | :dispatcher  | "POST"      | "/flights"
  reschedule      | :dispatcher  | "PATCH"     | "/flights/1"
  draft           | :dispatcher  | "POST"      | "/flights/1/releases"
  cancel          | :dispatcher  | "POST"      | "/flights/1/cancellation"
  dispatcher_sign | :dispatcher  | "POST"      | "/flights/1/releases/1/signatures"
  captain_sign    | :captain     | "POST"      | "/flights/1/releases/1/signatures"
  depart          | :captain     | "POST"      | "/flights/1/releases/1/departure"
  withdraw        | :captain     | "POST"      | "/flights/1/releases/1/withdrawals"
}

fn Write.send(self, client: TestClient) -> Reply {
  body = match self {
    :first_hire | :hire => json.object().put("name", "eve").put("role", "admin").finish()
    :enter_weather => json.object()
      .put("airport", "KSEA")
      .put("report", "NIL")
      .put("expires_at", at("08:00"))
      .finish()
    :add_flight => json.object()
      .put("number", "ST2")
      .put("captain_id", 3)
      .put("departs_at", at("12:00"))
      .finish()
    :reschedule => json.object().put("departs_at", at("12:30")).finish()
    :draft => draft(1).replace("OED", "LMT")
    :cancel => json.object().put("reason", "No crew").finish()
    :replace_token | :dispatcher_sign | :captain_sign | :depart | :withdraw =>
      json.object().finish()
  }

  client.call(@method, @path, body)
}

fn Write.success(self) -> Int {
  if @method == "PATCH" { 200 } else { 201 }
}

// Returns the writer, and another admin who will replace their token.
fn set_up(write: Write) -> (Person, Person) {
  (dee, cal, flight) = drafted_flight()
  dee.enter_all_weather()
  if write is :depart | :withdraw {
    for signer in [dee, cal] { expect signer.sign(flight, 1).status() == 201 }
  }

  person = match write.by {
    :first_admin => Person { id: 1, client: admin() }
    :admin => hire("ada", "admin")
    :dispatcher => dee
    :captain => cal
  }

  (person, hire("abe", "admin"))
}

fn Person.replace_token(self, of: Person) {
  expect @client.post("/accounts/{of.id}/token", "").status() == 201
}

// What the crew's writes can change.
fn record() -> List<List<Text?>> {
  test_db.rows("""
    select (select count(*) from weather_report)::text, (select count(*) from release)::text,
      (select count(*) from signature)::text, (select count(withdrawn_at) from signature)::text,
      (select string_agg(flight::text, ' ' order by id) from flight)
    """)
}

test "a write that's slow to arrive is refused just when its token was replaced meanwhile" {
  (write, is_replaced) = (each(Write.all), each(false, true))
  with_server(() => {
    (writer, abe) = set_up(write)
    before = record()
    _ = tasks.map_index(2, i => {
      if i == 0 {
        status = write.send(writer.client.with_slow_body(1s)).status()
        expect status == if is_replaced { 401 } else { write.success() }
      } else if is_replaced {
        wait(500ms)
        abe.replace_token(writer)
      }
    })

    if is_replaced { expect record() == before }
  })
}

test "a replacement waits for a write that's being saved, and a later write can't overtake it" {
  write = each(Write.all.filter(write => write.by is :dispatcher | :captain))
  with_server(() => {
    (writer, abe) = set_up(write)
    before = record()
    _ = tasks.map_index(4, i => {
      wait(500ms * i)
      match i {
        0 => hold("lock table weather_report, flight, release, signature in share mode")
        1 => expect write.send(writer.client).status() == write.success()
        2 => {
          abe.replace_token(writer)
          expect record() != before
        }
        else => expect write.send(writer.client).status() == 401
      }
    })
  })
}
