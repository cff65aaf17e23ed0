import json
import keys
import time
import server/scenarios { Reply, wait }
import ./desk {
  at, draft, flight_at, flight_ids, hire, refusal, stop_clock, with_own_clock, with_server,
}

with scenarios
with Keys, keys.KeyChecks = desk.fake_keys()

test "a flight is listed with its blockers until it's released, and again after a change" {
  with_server(() => {
    (dee, cal, sue) = (hire("dee", "dispatcher"), hire("cal", "captain"), hire("sue", "supervisor"))
    flight = dee.add_flight(cal)
    expect sue.board().json_at("items.0.blockers") == `[{"reason":"no_release"}]`

    _ = dee.post_draft(flight, draft(0))
    _ = dee.enter_weather("KSEA", "13:00")
    _ = dee.enter_weather("KOAK", "09:10")
    wait(10m)
    expect sue.board().json_at("items.0.blockers")
      == `[{"reason":"weather_missing","airport":"KSFO"},`
        + `{"reason":"weather_expired","airport":"KOAK"},`
        + `{"reason":"unsigned","seat":"dispatcher"},{"reason":"unsigned","seat":"captain"}]`

    dee.enter_all_weather()
    _ = dee.sign(flight, 1)
    expect sue.board().json_at("items.0.blockers") == `[{"reason":"unsigned","seat":"captain"}]`

    _ = cal.sign(flight, 1)
    expect flight_ids(sue.board()).is_empty()
    expect cal.client.get("/flights/{flight}").json_at("is_released") == "true"

    _ = dee.reroute(flight)
    expect sue.board().int_at("items.0.blockers.size") == 2
    expect cal.client.get("/flights/{flight}").body == sue.board().json_at("items.0")
  })
}

test "pages come soonest first, and skip no flight when times are tied" {
  with_server(() => {
    (dee, cal, _) = flight_at(:released)
    sue = hire("sue", "supervisor")
    ids = ["12:00", "12:00", "10:00"].map(departs => dee.add_flight(cal, departs))

    first = sue.board("?limit=2")
    expect flight_ids(first) == [ids[2], ids[0]]
    expect flight_ids(sue.board("?limit=2&after={first.text_at("next")}")) == [ids[1]]
    expect flight_ids(sue.board("?until={at("11:00")}")) == [ids[2]]
  })
}

test "an unsigned flight stays listed until it's 24 hours late, and after that only on request" {
  with_own_clock(() => {
    (_, cal, flight) = flight_at(:half_signed)
    sue = hire("sue", "supervisor")

    departs_at = time.parse(at("12:00")) else panic("it's a time")
    for late in [0s, 1m, 24h - 1m, 24h - 1us, 24h, 24h + 1m] {
      stop_clock("12:00", plus: late)
      own_page = cal.client.get("/flights/{flight}")
      expect own_page.json_at("blockers")
        == `[{"reason":"departure_passed"},{"reason":"unsigned","seat":"captain"}]`
      expect own_page.json_at("warnings") == "[]"

      listed = "[{own_page.body}]"
      by_default = if late < 24h { listed } else { "[]" }
      expect sue.board().json_at("items") == by_default
      expect sue.board("?with_warnings=true").json_at("items") == by_default
      expect sue.board("?until={at("12:00")}").json_at("items") == by_default
      expect sue.board("?from={at("09:00")}").json_at("items") == listed
      expect sue.board("?from={departs_at + late}").json_at("items") == "[]"
      expect sue.client.get("/flights").json_at("items") == "[]"
    }
  })
}

test "only a supervisor sees the list" {
  with_server(() => {
    for role in ["captain", "dispatcher", "admin"] {
      expect refusal(hire(role, role).board()) == "403 wrong_role"
    }
  })
}

test "each flight on a page has the blockers of its own latest version" {
  with_server(() => {
    (dee, cal, first) = flight_at(:ready_to_sign)
    second = dee.add_drafted(cal)
    _ = dee.sign(second, 1)
    _ = dee.post_draft(second, draft(1).replace("KOAK", "KSJC"))
    _ = cal.sign(first, 1)

    board = hire("sue", "supervisor").board()
    expect board.json_at("items.0.blockers") == `[{"reason":"unsigned","seat":"dispatcher"}]`
    expect board.json_at("items.1.blockers")
      == `[{"reason":"weather_missing","airport":"KSJC"},`
        + `{"reason":"unsigned","seat":"dispatcher"},{"reason":"unsigned","seat":"captain"}]`
  })
}

// ## Warnings

fn expect_released(page: Reply, warned_of: [Str]) {
  expect page.json_at("is_released") == "true" and page.json_at("blockers") == "[]"
  warnings = warned_of.map(airport => {
    json.object().put("reason", "weather_expired").put("airport", airport).finish()
  })

  expect page.json_at("warnings") == "[{warnings.join(",")}]"
}

test "a released flight warns of expired weather until there's more, and its release stands" {
  with_server(() => {
    (dee, cal, flight) = flight_at(:released, "10:00")
    sue = hire("sue", "supervisor")
    expect_released(cal.page(flight), [])
    history = cal.client.get("/flights/{flight}/releases")
    expect history.int_at("items.size") == 1 and history.text_at("items.0.status") == "released"
    expect history.int_at("items.0.signatures.size") == 2

    expect dee.enter_weather("KOAK", "08:00").status() == 201
    expect_released(cal.page(flight), ["KOAK"])
    expect flight_ids(sue.board()).is_empty()
    expect sue.board("?with_warnings=true").json_at("items") == "[{cal.page(flight).body}]"
    expect cal.client.get("/flights/{flight}/releases").body == history.body

    expect dee.enter_weather("KOAK", "13:00").status() == 201
    expect_released(cal.page(flight), [])
    expect flight_ids(sue.board()).is_empty()
    expect flight_ids(sue.board("?with_warnings=true")).is_empty()
    expect cal.client.get("/flights/{flight}/releases").body == history.body
  })
}

test "warnings last from the instant that the weather expires, and on past the scheduled time" {
  with_own_clock(() => {
    (dee, cal, sue) = (hire("dee", "dispatcher"), hire("cal", "captain"), hire("sue", "supervisor"))
    for airport in ["KSFO", "KSEA"] { _ = dee.enter_weather(airport, "09:10") }
    flight = dee.add_released(cal, "10:00", alternate: "KSEA")

    for (time_of_day, plus, is_warned) in [
      ("09:10", -1us, false),
      ("09:10", 0s, true),
      ("10:00", -1us, true),
      ("10:00", 0s, true),
      ("10:00", 1h, true),
      ("10:00", 24h - 1us, true),
    ] {
      stop_clock(time_of_day, plus)
      expect_released(cal.page(flight), if is_warned { ["KSEA", "KSFO"] } else { [] })
      expect flight_ids(sue.board()).is_empty()
      expect sue.board("?with_warnings=true").json_at("items")
        == if is_warned { "[{cal.page(flight).body}]" } else { "[]" }
    }

    // The list still begins 24 hours ago.
    stop_clock("10:00", plus: 24h)
    expect_released(cal.page(flight), ["KSEA", "KSFO"])
    expect flight_ids(sue.board("?with_warnings=true")).is_empty()
    expect flight_ids(sue.board("?with_warnings=true&from={at("09:00")}")) == [flight]
  })
}

test "a late flight has its warning until it departs, which expired weather doesn't stop" {
  with_server(() => {
    (dee, cal, sue) = (hire("dee", "dispatcher"), hire("cal", "captain"), hire("sue", "supervisor"))
    dee.enter_all_weather()
    lapsing = dee.enter_weather("KOAK", "12:10")
    wait(1h)
    flight = dee.add_released(cal, "12:00")

    wait(2h + 20m)
    expect cal.page(flight).text_at("flight.state") == "scheduled"
    expect_released(cal.page(flight), ["KOAK"])
    expect flight_ids(sue.board()).is_empty()
    expect flight_ids(sue.board("?with_warnings=true")) == [flight]

    departed = dee.depart(flight, 1)
    expect departed.int_at("weather.size") == 3 and departed.json_at("weather.2") == lapsing.body
    expect_released(cal.page(flight), [])
    expect flight_ids(sue.board("?with_warnings=true")).is_empty()
  })
}

test "a change to a released flight turns its warning into a blocker" {
  with_server(() => {
    (dee, cal, flight) = flight_at(:released, "10:00")
    _ = dee.enter_weather("KOAK", "08:00")
    expect_released(cal.page(flight), ["KOAK"])

    _ = dee.post_draft(flight, draft(1).replace("6500", "6600").replace("5000", "5100"))
    expect cal.page(flight).json_at("warnings") == "[]"
    expect cal.page(flight).json_at("blockers")
      == `[{"reason":"weather_expired","airport":"KOAK"},`
        + `{"reason":"unsigned","seat":"dispatcher"},{"reason":"unsigned","seat":"captain"}]`
  })
}

test "a waypoint whose weather has expired stops no signature, and gets no warning" {
  with_server(() => {
    (dee, cal) = (hire("dee", "dispatcher"), hire("cal", "captain"))
    dee.enter_all_weather()
    expect dee.enter_weather("OED", "08:00").status() == 201
    expect_released(cal.page(dee.add_released(cal, "10:00")), [])
    expect flight_ids(hire("sue", "supervisor").board("?with_warnings=true")).is_empty()
  })
}

test "flights with warnings are listed on request, in the same order, window and pages" {
  with_server(() => {
    (dee, cal, sue) = (hire("dee", "dispatcher"), hire("cal", "captain"), hire("sue", "supervisor"))
    dee.enter_all_weather()
    _ = dee.enter_weather("KSJC", "23:00")
    d = dee.add_flight(cal, "13:00")
    c = dee.add_released(cal, "12:00")
    _ = dee.add_released(cal, "11:00", alternate: "KSJC")
    a = dee.add_flight(cal, "10:00")
    _ = dee.enter_weather("KOAK", "08:00")

    first = sue.board("?with_warnings=true&limit=2")
    expect flight_ids(first) == [a, c]
    expect flight_ids(sue.board("?with_warnings=true&limit=2&after={first.text_at("next")}")) == [d]
    expect flight_ids(sue.board("?with_warnings=true&until={at("11:59")}")) == [a]
    expect flight_ids(sue.board("?with_warnings=true&from={at("12:00")}")) == [d]
    expect flight_ids(sue.board("?with_warnings=false")) == [a, d]
    for value in ["maybe", "", "1", "0", "yes", "on", "TRUE"] {
      expect (value, sue.board("?with_warnings={value}").status()) == (value, 400)
    }
  })
}
