// One request of each kind that writes, for the tests of what they all have to do.
import json
import keys
import server/scenarios { Reply, TestClient, served_routes }
import server/test_db
import ./desk { Person, admin, at, flight_at, hire, rerouted, with_server }

with scenarios
with Keys, keys.KeyChecks = desk.fake_keys()

pub type Writer = first_admin | admin | dispatcher | captain

pub table Write   | by: Writer   | method: Str | path: Str {
  first_hire      | :first_admin | "POST"      | "/accounts"
  hire            | :admin       | "POST"      | "/accounts"
  replace_token   | :admin       | "POST"      | "/accounts/3/token"
  enter_weather   | :dispatcher  | "POST"      | "/weather"
  add_flight      | :dispatcher  | "POST"      | "/flights"
  reschedule      | :dispatcher  | "PATCH"     | "/flights/1"
  draft           | :dispatcher  | "POST"      | "/flights/1/releases"
  cancel          | :dispatcher  | "POST"      | "/flights/1/cancellation"
  dispatcher_sign | :dispatcher  | "POST"      | "/flights/1/releases/1/signatures"
  captain_sign    | :captain     | "POST"      | "/flights/1/releases/1/signatures"
  depart          | :captain     | "POST"      | "/flights/1/releases/1/departure"
  withdraw        | :captain     | "POST"      | "/flights/1/releases/1/withdrawals"
}

pub fn Write.send(self, client: TestClient, query: Str = "") -> Reply {
  body = match self {
    :first_hire | :hire => json.object().put("name", "eve").put("role", "admin").finish()
    :enter_weather => json.object()
      .put("airport", "KSEA")
      .put("report", "NIL")
      .put("expires_at", at("08:00"))
      .finish()
    :add_flight => json.object()
      .put("number", "ST2")
      .put("captain_id", 3)
      .put("departs_at", at("12:00"))
      .finish()
    :reschedule => json.object().put("departs_at", at("12:30")).finish()
    :draft => rerouted(1)
    :cancel => json.object().put("reason", "No crew").finish()
    :replace_token | :dispatcher_sign | :captain_sign | :depart | :withdraw =>
      json.object().finish()
  }

  client.call(@method, "{@path}{query}", body)
}

pub fn Write.success(self) -> Int {
  if @method == "PATCH" { 200 } else { 201 }
}

// Gets the desk ready to accept this write, and returns who should send it.
pub fn Write.set_up(self) -> Person {
  (dee, cal, _) = flight_at(if self is :depart | :withdraw { :released } else { :ready_to_sign })
  match @by {
    :first_admin => Person { id: 1, client: admin() }
    :admin => hire("ada", "admin")
    :dispatcher => dee
    :captain => cal
  }
}

// What the crew's writes can change.
pub fn crew_rows() -> List<List<Text?>> {
  test_db.rows("""
    select (select count(*) from weather_report)::text, (select count(*) from release)::text,
      (select count(*) from signature)::text, (select count(withdrawn_at) from signature)::text,
      (select string_agg(flight::text, ' ' order by id) from flight)
    """)
}

// That, and the accounts.
pub fn all_rows() -> List<List<Text?>> {
  crew_rows() + test_db.rows("select account::text from account order by id")
}

test "the table has every route that writes" {
  with_server(() => {
    for (method, pattern) in served_routes() {
      if method is "GET" | "HEAD" { continue }
      expect Write.all.any(write => write.method == method and fits(write.path, pattern))
    }
  })
}

fn fits(path: Str, pattern: Str) -> Bool {
  (parts, wanted) = (path.split('/').list(), pattern.split('/').list())
  parts.size == wanted.size
    and every i, part in parts { part == wanted[i] or wanted[i].starts_with(":") }
}
