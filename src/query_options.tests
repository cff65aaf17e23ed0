// A route refuses a query option that it doesn't take.
import keys
import server/scenarios { Reply, anonymous }
import ./desk { hire, released_flight, with_server }

with scenarios
with Keys, keys.KeyChecks = desk.fake_keys()

fn refuses(reply: Reply, option: Str) -> Bool {
  reply.status() == 400 and reply.text_at("field") == option
}

test "a departure's time in the query is refused, and so is a list's mistyped option" {
  with_server(() => {
    (dee, cal, flight) = released_flight()
    path = "/flights/{flight}/releases/1/departure?departed_at=2027-01-07T09:00:00Z"
    expect refuses(cal.client.post(path, ""), "departed_at")
    expect cal.page(flight).text_at("flight.state") == "scheduled"

    sue = hire("sue", "supervisor")
    expect refuses(sue.board("?with_warning=true"), "with_warning")
    expect refuses(sue.client.get("/flights?status=canceled"), "status")

    for _ in 0..2 { _ = dee.add_flight(cal) }
    good = "?with_warnings=true&from=2027-01-01T00:00:00Z&until=2028-01-01T00:00:00Z&limit=1"
    expect sue.board("{good}&after={sue.board(good).text_at("next")}").int_at("items.size") == 1
    expect anonymous().get("/healthz?probe=1").status() == 200
  })
}
