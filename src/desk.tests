// What the scenes share. They run the real server beside an empty database, on a simulated network
// and a clock that starts just after 09:00 UTC on 2027-03-01.
import json
import keys { FakeKeys }
import sql
import server/db { Db, Schema }
import server/scenarios { Reply, TestClient, as_user }
import server/test_db
import ./database
import ./main

const admin_token: Str = "the admin's token for tests"

// The test database accepts any client, so its password is empty.
pub fn fake_keys() -> FakeKeys {
  FakeKeys.with_keys([("DATABASE_URL", "".bytes), ("ADMIN_TOKEN", admin_token.bytes)])
}

pub fn with_server(scene: fn()) { test_db.run(main.main, database.Migrations.steps, scene) }

// Like `with_server`, but the scene can set the database's clock apart from the server's. It puts
// another `clock_timestamp` in front of Postgres's own.
pub fn with_own_clock(scene: fn()) {
  setup: Sql = """
    do $$ begin
      create table clock as select interval '0' as ahead, null::timestamptz as stopped_at;
      create function public.clock_timestamp() returns timestamptz language sql
        as 'select coalesce(stopped_at, pg_catalog.clock_timestamp() + ahead) from clock';
      execute format('alter database %I set search_path = public, pg_catalog', current_database());
    end $$
    """

  test_db.run(main.main, database.Migrations.steps, inserts: [setup], scene)
}

// This and the next are for a scene that's run by `with_own_clock`.
pub fn set_clock_ahead(ahead: Duration) { execute("update clock set ahead = {ahead}") }

// Every request is then judged at exactly this long after `time_of_day`.
pub fn stop_clock(time_of_day: Str, plus: Duration = 0s) {
  execute("update clock set stopped_at = {at(time_of_day)}::text::timestamptz + {plus}")
}

// Returns why the database refused the statement, or "saved".
pub fn try_sql(statement: sql.Statement) -> Text {
  with db.Pool = db.new_pool(), Db = test_db.of_scene() {
    db.transaction(tx => tx.execute(statement)) catch e { return e.operator_message() }
  }

  "saved"
}

pub fn execute(statement: sql.Statement) { expect try_sql(statement) == "saved" }

pub fn with_token(name: Str, token: Str) -> TestClient {
  as_user(name).with_header("authorization", "Bearer {token}")
}

pub fn admin() -> TestClient { with_token("admin", admin_token) }

pub data Person { id: Int, client: TestClient }

pub fn post_account(name: Str, role: Str) -> Reply {
  admin().post("/accounts", json.object().put("name", name).put("role", role).finish())
}

pub fn hire(name: Str, role: Str) -> Person {
  added = post_account(name, role)
  Person { id: added.int_at("id"), client: with_token(name, added.text_at("token")) }
}

// Has the first admin replace their token, and returns them with the new one.
pub fn with_new_token(person: Person) -> Person {
  token = admin().post("/accounts/{person.id}/token", "").text_at("token")
  Person { id: person.id, client: with_token(person.client.name, token) }
}

// The helpers take each time through this. One such as "10:00" is on the day that the clock starts,
// so it's about an hour away. One that has a date is left as it is.
pub fn at(time: Str) -> Text {
  if time.contains("T") { time } else { "2027-03-01T{time}:00.000Z" }
}

pub fn in_days(days: Int) -> Text { "2027-03-{(1 + days).zero_pad(2)}T09:00:00.000Z" }

pub fn Person.enter_weather(self, airport: Str, until: Str, report: Str? = none) -> Reply {
  usual = "27008KT 10SM FEW040 by {@client.name}"
  body = json.object().put("airport", airport).put("report", report else usual)
  @client.post("/weather", body.put("expires_at", at(until)).finish())
}

// At each airport of `draft`. By default it lasts for five days.
pub fn Person.enter_all_weather(self, until: Str? = none, report: Str? = none) {
  for airport in ["KSEA", "KSFO", "KOAK"] {
    expect @enter_weather(airport, until else in_days(5), report).status() == 201
  }
}

pub fn Person.post_flight(self, captain: Person, departs: Str, number: Str? = none) -> Reply {
  usual = "ST1 {captain.client.name}"
  body = json.object().put("number", number else usual).put("captain_id", captain.id)
  @client.post("/flights", body.put("departs_at", at(departs)).finish())
}

pub fn Person.add_flight(self, captain: Person, departs: Str = "12:00") -> Int {
  @post_flight(captain, departs).int_at("id")
}

// The status and the code of a reply that's an error, as in "409 superseded".
pub fn refusal(reply: Reply) -> Text { "{reply.status()} {reply.text_at("code")}" }

// Whether the reply is a 400 that blames this field, or this query option.
pub fn refuses(reply: Reply, field: Str) -> Bool {
  reply.status() == 400 and reply.text_at("field") == field
}

// A draft from Seattle to San Francisco, which a test can vary with `replace`.
pub fn draft(based_on: Int) -> Text {
  `{"based_on":`
    + "{based_on},"
    + `"route":{"origin":"KSEA","via":["OED","BDEGA4"],"destination":"KSFO"},"alternate":"KOAK",`
    + `"fuel":{"total_kg":6500,"components":{"taxi":200,"trip":5000,"reserve":1300}}}`
}

// Like `draft`, but by way of another waypoint.
pub fn rerouted(based_on: Int) -> Text { draft(based_on).replace("OED", "LMT") }

pub fn Person.post_draft(self, flight: Int, body: Str) -> Reply {
  @client.post("/flights/{flight}/releases", body)
}

pub fn Person.reroute(self, flight: Int, based_on: Int = 1) -> Reply {
  @post_draft(flight, rerouted(based_on))
}

pub fn Person.release(self, flight: Int, version: Int) -> Reply {
  @client.get("/flights/{flight}/releases/{version}")
}

pub fn Person.sign(self, flight: Int, version: Int) -> Reply {
  @client.post("/flights/{flight}/releases/{version}/signatures", "")
}

pub fn Person.withdraw(self, flight: Int, version: Int) -> Reply {
  @client.post("/flights/{flight}/releases/{version}/withdrawals", "")
}

pub fn Person.page(self, flight: Int) -> Reply { @client.get("/flights/{flight}") }

pub fn Person.board(self, query: Str = "") -> Reply { @client.get("/unreleased-flights{query}") }

pub fn flight_ids(board: Reply) -> List<Int> {
  List.filled_by(board.int_at("items.size"), i => board.int_at("items.{i}.flight.id"))
}

pub fn Person.assign(self, flight: Int, captain: Person) -> Reply {
  @client.patch("/flights/{flight}", json.object().put("captain_id", captain.id).finish())
}

pub fn Person.move(self, flight: Int, departs: Str) -> Reply {
  @client.patch("/flights/{flight}", json.object().put("departs_at", at(departs)).finish())
}

pub fn with_key(person: Person, key: Str) -> Person {
  Person { id: person.id, client: person.client.with_header("idempotency-key", key) }
}

pub fn Person.depart(self, flight: Int, version: Int) -> Reply {
  @client.post("/flights/{flight}/releases/{version}/departure", "")
}

pub fn Person.depart_at(self, flight: Int, version: Int, departed_at: Str) -> Reply {
  body = json.object().put("departed_at", departed_at).finish()
  @client.post("/flights/{flight}/releases/{version}/departure", body)
}

pub fn Person.cancel(self, flight: Int, reason: Str = "No crew") -> Reply {
  @client.post("/flights/{flight}/cancellation", json.object().put("reason", reason).finish())
}

// All of the flight's versions, newest first.
pub fn Person.history(self, flight: Int) -> Text {
  @client.get("/flights/{flight}/releases").json_at("items")
}

pub fn Person.page_and_history(self, flight: Int) -> (Text, Text) {
  (@page(flight).body, @history(flight))
}

// ## Setting up a flight

pub fn Person.add_drafted(
  self,
  captain: Person,
  departs: Str = "12:00",
  alternate: Str = "KOAK",
) -> Int {
  flight = @add_flight(captain, departs)
  expect @post_draft(flight, draft(0).replace("KOAK", alternate)).status() == 201
  flight
}

// Each signs in turn. In a scene that's run by `with_own_clock`, that can be at the given `times`.
pub fn all_sign(signers: [Person], flight: Int, version: Int, times: [Str] = []) {
  for i, signer in signers {
    if times.get(i) is some(time) { stop_clock(time) }
    expect signer.sign(flight, version).status() == 201
  }
}

// Its airports' weather has to be good.
pub fn Person.add_released(self, captain: Person, departs: Str, alternate: Str = "KOAK") -> Int {
  flight = @add_drafted(captain, departs, alternate)
  all_sign([self, captain], flight, 1)
  flight
}

// How far a flight has come. The dispatcher is the first to sign.
pub table Stage | has_weather: Bool | signatures: Size {
  drafted       | false             | 0
  ready_to_sign | true              | 0
  half_signed   | true              | 1
  released      | true              | 2
}

// Hires a dispatcher and a captain, and returns them with their flight, which is at version 1.
pub fn flight_at(
  stage: Stage,
  departs: Str = "12:00",
  signed_at: [Str] = [],
) -> (Person, Person, Int) {
  (dee, cal) = (hire("dee", "dispatcher"), hire("cal", "captain"))
  flight = dee.add_drafted(cal, departs)
  if stage.has_weather { dee.enter_all_weather() }
  all_sign([dee, cal].first_items(stage.signatures), flight, 1, signed_at)
  (dee, cal, flight)
}
