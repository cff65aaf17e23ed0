// A route refuses a query option that it doesn't take.
import keys
import url
import server/scenarios { anonymous, served_routes }
import ./desk { flight_at, hire, in_days, refusal, refuses, with_key, with_server }
import ./writes { Write, all_rows }

with scenarios
with Keys, keys.KeyChecks = desk.fake_keys()

test "a departure's time in the query is refused, and so is a list's mistyped option" {
  with_server(() => {
    (dee, cal, flight) = flight_at(:released)
    path = "/flights/{flight}/releases/1/departure?departed_at=2027-01-07T09:00:00Z"
    expect refuses(cal.client.post(path, ""), "departed_at")
    expect cal.page(flight).text_at("flight.state") == "scheduled"

    sue = hire("sue", "supervisor")
    expect refuses(sue.board("?with_warning=true"), "with_warning")
    expect refuses(sue.client.get("/flights?status=canceled"), "status")

    for _ in 0..2 { _ = dee.add_flight(cal) }
    good = "?with_warnings=true&from=2027-01-01T00:00:00Z&until=2028-01-01T00:00:00Z&limit=1"
    expect sue.board("{good}&after={sue.board(good).text_at("next")}").int_at("items.size") == 1
    expect anonymous().get("/healthz?probe=1").status() == 200
  })
}

// As README.md gives them. No other route takes any.
fn options_of(pattern: Str) -> List<Text> {
  match pattern {
    "/accounts" | "/flights/:id/releases" => ["limit", "after"]
    "/flights" => ["limit", "after", "from", "until", "state"]
    "/unreleased-flights" => ["limit", "after", "from", "until", "with_warnings"]
    else => []
  }
}

const known: List<Text> = [
  "limit", "after", "from", "until", "state", "with_warnings", "id", "version",
]

type Name = Text where 1 <= it.size <= 40

fn query(name: Str, value: Str) -> Text { "?{url.build_query([url.Param { name, value }])}" }

test "each route that reads refuses every option but its own, and reads those" (drawn: Name) {
  set_time_limit(120s)
  with_server(() => {
    _ = flight_at(:released)
    sue = hire("sue", "supervisor")
    for (method, pattern) in served_routes() {
      if method != "GET" or pattern == "/healthz" { continue }
      path = pattern.replace(":airport", "KSEA").replace(":id", "1").replace(":version", "1")
      expect sue.client.get(path).status() == 200

      for name in known + [drawn] {
        if options_of(pattern).has(name) {
          expect sue.client.get(path + query(name, "?")).status() == 400
        } else {
          for value in ["", "1"] {
            expect refuses(sue.client.get(path + query(name, value)), name)
          }
        }
      }
    }
  })
}

test "each write refuses every option, and uses up neither its key nor its chance" {
  (write, is_keyed) = (each(Write.all), each(false, true))
  with_server(() => {
    writer = write.set_up()
    client = if is_keyed { with_key(writer, "once").client } else { writer.client }
    before = all_rows()
    for name in known + ["departed_at", "a b&c=d"] {
      expect refuses(write.send(client, query(name, "1")), name)
    }

    expect refuses(write.send(client, "?bare"), "bare")
    expect all_rows() == before
    expect write.send(client, "?").status() == write.success()
  })
}

test "an unknown option is refused after the caller and the key, and before the flight is found" {
  with_server(() => {
    (_, cal, flight) = flight_at(:half_signed, in_days(4))
    k1 = with_key(cal, "k1")
    expect k1.sign(flight, 1).status() == 201

    path = "/flights/{flight}/releases/1/withdrawals?why=fog"
    expect anonymous().post(path, "").status() == 401
    expect refusal(hire("sue", "supervisor").client.post(path, "")) == "403 wrong_role"
    expect refusal(k1.client.post(path, "")) == "409 key_reused"
    expect refuses(cal.client.post("/flights/99/releases/1/withdrawals?why=fog", ""), "why")
    expect cal.page(flight).json_at("is_released") == "true"
  })
}
