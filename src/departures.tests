import keys
import server/scenarios { Reply }
import ./desk {
  all_sign, at, draft, flight_at, hire, refusal, stop_clock, with_key, with_own_clock, with_server,
}

with scenarios
with Keys, keys.KeyChecks = desk.fake_keys()

fn airports(departure: Reply) -> List<Text> {
  List.filled_by(departure.int_at("weather.size"), i => departure.text_at("weather.{i}.airport"))
}

test "a flight's own captain records its departure, and it stays released" {
  body = each("", `{}`, `{"departed_at":null}`)
  with_own_clock(() => {
    (_, cal, flight) = flight_at(:released)
    expect cal.page(flight).json_at("departure") == "null"
    history = cal.history(flight)

    stop_clock("11:55")
    expect hire("kim", "captain").depart(flight, 1).status() == 404
    for role in ["supervisor", "admin"] {
      expect refusal(hire(role, role).depart(flight, 1)) == "403 wrong_role"
    }

    departed = cal.client.post("/flights/{flight}/releases/1/departure", body)
    weather = ["KSEA", "KSFO", "KOAK"].map(airport => cal.client.get("/weather/{airport}").body)
    expect departed.status() == 201
    expect departed.body
      == "\{\"version\":1,\"departed_at\":\"{at("11:55")}\",\"recorded_by\":{cal.id},"
        + "\"recorded_at\":\"{at("11:55")}\",\"weather\":[{weather.join(",")}]\}"

    page = cal.page(flight)
    expect page.text_at("flight.state") == "departed" and page.json_at("is_released") == "true"
    expect page.text_at("flight.departs_at") == at("12:00")
    expect page.json_at("departure") == departed.body and page.json_at("cancellation") == "null"
    expect cal.history(flight) == history
  })
}

test "nothing about a departed flight changes, including the weather that it left on" {
  with_own_clock(() => {
    (dee, cal, flight) = flight_at(:released)
    (kim, recorder) = (hire("kim", "captain"), with_key(cal, "depart"))
    stop_clock("11:55")
    departed = recorder.depart(flight, 1)
    expect departed.status() == 201
    before = cal.page_and_history(flight)

    // The first of these is the very instant of the departure.
    for time_of_day in ["11:55", "12:30"] {
      stop_clock(time_of_day)
      for reply in [
        dee.reroute(flight),
        dee.post_draft(flight, draft(0)),
        dee.move(flight, "15:00"),
        dee.assign(flight, kim),
        cal.sign(flight, 1),
        cal.depart(flight, 1),
        dee.depart_at(flight, 1, at("23:00")),
        dee.cancel(flight),
      ] {
        expect refusal(reply) == "409 departed"
      }

      expect dee.enter_weather("KOAK", "08:00").status() == 201
      expect cal.page_and_history(flight) == before
      repeat = recorder.depart(flight, 1)
      expect repeat.status() == 201 and repeat.body == departed.body
    }
  })
}

test "a flight only departs on its latest version, once both have signed it" {
  with_server(() => {
    (dee, cal, flight) = flight_at(:half_signed)
    expect refusal(cal.depart(flight, 1)) == "409 not_released"
    for version in [0, 2] { expect cal.depart(flight, version).status() == 404 }
    expect cal.depart(dee.add_flight(cal), 1).status() == 404

    _ = cal.sign(flight, 1)
    _ = dee.post_draft(flight, draft(1).replace("KOAK", "KSEA"))
    for (version, expected) in [(1, "409 superseded"), (2, "409 not_released")] {
      expect refusal(cal.depart(flight, version)) == expected
      expect refusal(cal.depart_at(flight, version, at("23:00"))) == expected
    }

    all_sign([dee, cal], flight, 2)
    departed = hire("don", "dispatcher").depart(flight, 2)
    expect departed.int_at("version") == 2 and airports(departed) == ["KSEA", "KSFO"]
    expect cal.page(flight).json_at("departure") == departed.body
    expect refusal(cal.depart(flight, 1)) == "409 departed"
  })
}

test "a departure that's logged afterwards has the weather of its own time" {
  (departed_at, expected) = each(
    (at("10:30"), "CAVOK"),
    ("2027-03-01T10:59:59.999999Z", "CAVOK"),
    (at("11:00"), "RAIN"),
    (at("12:10"), "RAIN"),
    (at("12:20"), "FOG"),
  )

  with_own_clock(() => {
    (dee, cal, flight) = flight_at(:drafted)
    dee.enter_all_weather(report: "CAVOK")
    all_sign([dee, cal], flight, 1, times: ["10:00", "10:30"])

    for (time_of_day, text) in [("11:00", "HAIL"), ("11:00", "RAIN"), ("12:15", "FOG")] {
      stop_clock(time_of_day)
      expect dee.enter_weather("KSFO", "15:00", report: text).status() == 201
    }

    stop_clock("12:20")
    for wrong in [
      at("10:29"),
      at("12:21"),
      "0000-01-01T00:00:00+12:00",
      "9999-12-31T23:59:59-12:00",
    ] {
      expect refusal(cal.depart_at(flight, 1, wrong)) == "400 bad_departure_time"
    }

    expect cal.depart_at(flight, 1, "noon").text_at("field") == "departed_at"
    expect cal.page(flight).text_at("flight.state") == "scheduled"

    departed = cal.depart_at(flight, 1, departed_at)
    expect departed.text_at("departed_at") == departed_at
    expect departed.text_at("recorded_at") == at("12:20")
    expect departed.text_at("weather.1.report") == expected
    expect cal.page(flight).json_at("departure") == departed.body
  })
}

test "a departure is still recorded if a wrong clock put an airport's only report after it" {
  with_own_clock(() => {
    (dee, cal, flight) = flight_at(:drafted)
    for (time_of_day, airport) in [("11:00", "KSFO"), ("10:00", "KOAK"), ("10:00", "KSEA")] {
      stop_clock(time_of_day)
      _ = dee.enter_weather(airport, "15:00")
    }

    all_sign([dee, cal], flight, 1)
    expect airports(cal.depart(flight, 1)) == ["KSEA", "KOAK"]
  })
}
