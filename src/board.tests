import keys
import server/scenarios { Reply, wait }
import ./desk { Person, at, draft, drafted_flight, hire, refusal, with_server }

with scenarios
with Keys, keys.KeyChecks = desk.fake_keys()

fn Person.board(self, query: Str = "") -> Reply { @client.get("/unreleased-flights{query}") }

fn flight_ids(board: Reply) -> List<Int> {
  List.filled_by(board.int_at("items.size"), i => board.int_at("items.{i}.flight.id"))
}

test "a flight is listed with its blockers until it's released, and again after a change" {
  with_server(() => {
    (dee, cal, sue) = (hire("dee", "dispatcher"), hire("cal", "captain"), hire("sue", "supervisor"))
    flight = dee.add_flight(cal)
    expect sue.board().json_at("items.0.blockers") == `[{"reason":"no_release"}]`

    _ = dee.post_draft(flight, draft(0))
    _ = dee.enter_weather("KSEA", "13:00")
    _ = dee.enter_weather("KOAK", "09:10")
    wait(10m)
    expect sue.board().json_at("items.0.blockers")
      == `[{"reason":"weather_missing","airport":"KSFO"},`
        + `{"reason":"weather_expired","airport":"KOAK"},`
        + `{"reason":"unsigned","seat":"dispatcher"},{"reason":"unsigned","seat":"captain"}]`

    dee.enter_all_weather()
    _ = dee.sign(flight, 1)
    expect sue.board().json_at("items.0.blockers") == `[{"reason":"unsigned","seat":"captain"}]`

    _ = cal.sign(flight, 1)
    expect flight_ids(sue.board()).is_empty()
    expect cal.client.get("/flights/{flight}").json_at("is_released") == "true"

    _ = dee.post_draft(flight, draft(1).replace("OED", "LMT"))
    expect sue.board().int_at("items.0.blockers.size") == 2
    expect cal.client.get("/flights/{flight}").body == sue.board().json_at("items.0")
  })
}

test "pages come soonest first, and skip no flight when times are tied" {
  with_server(() => {
    (dee, cal, released) = drafted_flight()
    sue = hire("sue", "supervisor")
    dee.enter_all_weather()
    for signer in [dee, cal] { _ = signer.sign(released, 1) }
    ids = ["12:00", "12:00", "10:00"].map(departs => dee.add_flight(cal, departs))

    first = sue.board("?limit=2")
    expect flight_ids(first) == [ids[2], ids[0]]
    expect flight_ids(sue.board("?limit=2&after={first.text_at("next")}")) == [ids[1]]
    expect flight_ids(sue.board("?until={at("11:00")}")) == [ids[2]]
  })
}

test "a flight whose time has passed is only listed on request" {
  with_server(() => {
    (_, _, flight) = drafted_flight()
    sue = hire("sue", "supervisor")
    wait(3h)
    expect flight_ids(sue.board()).is_empty()

    earlier = sue.board("?from={at("09:00")}")
    expect flight_ids(earlier) == [flight]
    expect earlier.text_at("items.0.blockers.0.reason") == "departure_passed"
  })
}

test "only a supervisor sees the list" {
  with_server(() => {
    for role in ["captain", "dispatcher", "admin"] {
      expect refusal(hire(role, role).board()) == "403 wrong_role"
    }
  })
}

test "each flight on a page has the blockers of its own latest version" {
  with_server(() => {
    (dee, cal, first) = drafted_flight()
    second = dee.add_flight(cal)
    dee.enter_all_weather()
    _ = dee.post_draft(second, draft(0))
    _ = dee.sign(second, 1)
    _ = dee.post_draft(second, draft(1).replace("KOAK", "KSJC"))
    _ = cal.sign(first, 1)

    board = hire("sue", "supervisor").board()
    expect board.json_at("items.0.blockers") == `[{"reason":"unsigned","seat":"dispatcher"}]`
    expect board.json_at("items.1.blockers")
      == `[{"reason":"weather_missing","airport":"KSJC"},`
        + `{"reason":"unsigned","seat":"dispatcher"},{"reason":"unsigned","seat":"captain"}]`
  })
}
