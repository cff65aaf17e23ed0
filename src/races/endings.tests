// A flight that departs or is canceled as someone else acts on it.
import keys
import tasks
import server/scenarios
import ../desk { flight_at, hire, refusal, with_server }
import ./racing { Rival, hold_flight_writes, hold_reports, staggered, time_at }

with scenarios
with Keys, keys.KeyChecks = desk.fake_keys()

test "of a departure and another write at that instant, one wins and the other is told why" {
  set_time_limit(120s)
  (rival, captain) = (each(Rival.all), each(0..2))
  with_server(() => {
    (dee, cal, flight) = flight_at(:released)
    replies = simulate(only: [], () => tasks.map_index(2, i => {
      if i == captain { cal.depart(flight, 1) } else { rival.send(dee, flight) }
    }))

    (departed, other, page) = (replies[captain], replies[1 - captain], cal.page(flight))
    shown = (page.text_at("flight.state"), page.int_at("flight.version"))
    if departed.status() == 201 {
      expect refusal(other) == "409 departed" and shown == ("departed", 1)
      expect page.json_at("departure") == departed.body and page.json_at("cancellation") == "null"
    } else {
      expect other.status() == if rival == :move { 200 } else { 201 }
      expect refusal(departed) == rival.refuses_others and shown == (rival.state, rival.version)
      expect page.json_at("departure") == if rival == :depart { other.body } else { "null" }
    }
  })
}

test "whoever waits for a flight that's departing or being canceled is then refused" {
  (first, second) = (each(Rival.cancel, Rival.depart), each(Rival.all))
  with_server(() => {
    (dee, cal, flight) = flight_at(:released)
    don = hire("don", "dispatcher")
    staggered(
      () => hold_flight_writes(),
      () => expect first.send(dee, flight).status() == 201,
      () => expect refusal(second.send(don, flight)) == "409 {first.state}",
      () => expect refusal(cal.sign(flight, 1)) == "409 {first.state}",
    )
  })
}

test "when the captain signs as the flight is canceled, no signature is later than that" {
  set_time_limit(120s)
  signer = each(0..2)
  with_server(() => {
    (dee, cal, flight) = flight_at(:ready_to_sign)
    replies = simulate(only: [], () => tasks.map_index(2, i => {
      if i == signer { cal.sign(flight, 1) } else { dee.cancel(flight) }
    }))

    (signed, canceled_at) = (replies[signer], time_at(replies[1 - signer], "recorded_at"))
    saved = cal.release(flight, 1).int_at("signatures.size")
    if signed.status() == 201 {
      expect saved == 1 and time_at(signed, "signed_at") < canceled_at
    } else {
      expect saved == 0 and refusal(signed) == "409 canceled"
    }
  })
}

test "a departure waits for a report that's being saved, since that came before it" {
  (place, airport) = each((0, "KSEA"), (1, "KSFO"), (2, "KOAK"))
  with_server(() => {
    (dee, cal, flight) = flight_at(:released)
    staggered(
      () => hold_reports(),
      () => expect dee.enter_weather(airport, "08:00").status() == 201,
      () => expect cal.depart(flight, 1).status() == 201,
    )

    expect cal.page(flight).json_at("departure.weather.{place}")
      == cal.client.get("/weather/{airport}").body
  })
}

test "a departure has a report from that instant just when the report's time isn't later" {
  set_time_limit(120s)
  captain = each(0..2)
  with_server(() => {
    (dee, cal, flight) = flight_at(:released)
    earlier = cal.client.get("/weather/KOAK")
    replies = simulate(only: [], () => tasks.map_index(2, i => {
      if i == captain { cal.depart(flight, 1) } else { dee.enter_weather("KOAK", "08:00") }
    }))

    (departed, report) = (replies[captain], replies[1 - captain])
    is_in_time = time_at(report, "entered_at") <= time_at(departed, "departed_at")
    expect departed.json_at("weather.2") == if is_in_time { report.body } else { earlier.body }
    expect cal.page(flight).json_at("departure") == departed.body
  })
}
