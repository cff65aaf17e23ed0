import keys
import server/scenarios { wait }
import ./desk { all_sign, flight_at, hire, refusal, with_server }

with scenarios
with Keys, keys.KeyChecks = desk.fake_keys()

test "a time is refused if its offset takes it out of the years 0 to 9999" {
  with_server(() => {
    (dee, cal, flight) = flight_at(:drafted)
    for time in ["9999-12-31T23:59:59-12:00", "0000-01-01T00:00:00+12:00"] {
      expect dee.enter_weather("KSEA", time).text_at("field") == "expires_at"
      expect dee.post_flight(cal, time).text_at("field") == "departs_at"
      expect dee.move(flight, time).text_at("field") == "departs_at"
    }
  })
}

// Runs a scene in which the database's clock is `ahead` of the server's.
fn with_clocks_apart(ahead: Duration, scene: fn()) {
  desk.with_own_clock(() => {
    desk.set_clock_ahead(ahead)
    scene()
  })
}

test "the supervisor is told of the weather that stops a signature, if the server's clock is slow" {
  with_clocks_apart(5m, () => {
    (dee, cal, _) = flight_at(:ready_to_sign)
    _ = dee.enter_weather("KOAK", "09:03")
    expect refusal(cal.sign(1, 1)) == "409 weather_expired"

    board = hire("sue", "supervisor").client.get("/unreleased-flights")
    expect board.json_at("items.0.blockers.0") == `{"reason":"weather_expired","airport":"KOAK"}`
  })
}

test "an unsigned flight stays on the supervisor's list for its full time, if the server's clock is fast" {
  with_clocks_apart(-5m, () => {
    (dee, _, flight) = flight_at(:drafted, "09:10")
    dee.enter_all_weather("13:00")
    wait(12m)
    expect dee.sign(flight, 1).status() == 201
    sue = hire("sue", "supervisor")
    expect sue.client.get("/unreleased-flights").int_at("items.size") == 1

    wait(24h)
    expect sue.client.get("/unreleased-flights").int_at("items.size") == 1
    wait(5m)
    expect sue.client.get("/unreleased-flights").int_at("items.size") == 0
  })
}

test "every route agrees on whether a flight's time has passed, whatever the server's clock says" {
  (ahead, has_passed) = each((1h, true), (-1h, false))
  with_clocks_apart(ahead, () => {
    (dee, cal, flight) = flight_at(:drafted)
    dee.enter_all_weather("15:00")
    wait(3h - ahead / 2)

    status = if has_passed { 409 } else { 201 }
    expect cal.sign(flight, 1).status() == status
    expect dee.reroute(flight).status() == status
    expect cal.client.get("/flights/{flight}").contains("departure_passed") == has_passed
    expect cal.client.get("/flights").int_at("items.size") == if has_passed { 0 } else { 1 }
    expect dee.post_flight(cal, "12:00").status() == if has_passed { 400 } else { 201 }
    expect dee.client.patch("/flights/{flight}", `{}`).status()
      == if has_passed { 400 } else { 200 }
  })
}

test "a warning starts by the database's clock, whatever the server's says" {
  ahead = each(1h, -1h)
  with_clocks_apart(ahead, () => {
    (dee, cal, flight) = flight_at(:drafted)
    sue = hire("sue", "supervisor")
    dee.enter_all_weather("11:00")
    all_sign([dee, cal], flight, 1)

    // The database's clock says 10:30, then 11:30, and then 12:30.
    wait(90m - ahead)
    for is_warned in [false, true, true] {
      warnings = cal.client.get("/flights/{flight}").int_at("warnings.size")
      listed = sue.client.get("/unreleased-flights?with_warnings=true").int_at("items.size")
      expect (warnings, listed) == if is_warned { (3, 1) } else { (0, 0) }
      wait(1h)
    }
  })
}
