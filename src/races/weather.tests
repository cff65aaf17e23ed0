// Weather that expires or is reported while someone signs, or reads the list.
import keys
import tasks
import server/scenarios { wait }
import ../desk { flight_at, hire, refusal, with_server }
import ./racing { hold, hold_flight, hold_reports, hold_signatures, outcome, staggered, time_at }

with scenarios
with Keys, keys.KeyChecks = desk.fake_keys()

test "weather that expires while a signer waits for the flight counts as expired" {
  with_server(() => {
    (dee, cal, flight) = flight_at(:ready_to_sign)
    report = dee.enter_weather("KOAK", "09:10")
    wait(time_at(report, "expires_at") - time_at(report, "entered_at") - 2s)

    staggered(
      () => hold_flight(flight),
      () => expect refusal(cal.sign(flight, 1)) == "409 weather_expired",
    )
  })
}

test "an expired report that's entered while a signer waits for the flight stops them" {
  airport = each("KSEA", "KSFO", "KOAK")
  with_server(() => {
    (dee, cal, flight) = flight_at(:ready_to_sign)
    staggered(
      () => hold_flight(flight),
      () => expect outcome(cal.sign(flight, 1)) == "409 weather_expired",
      () => expect dee.enter_weather(airport, "08:00").status() == 201,
    )
  })
}

test "a signer waits for a report that's being saved, and goes by it" {
  (until, expected) = each(("08:00", "409 weather_expired"), ("14:00", "201"))
  with_server(() => {
    (dee, cal, flight) = flight_at(:ready_to_sign)
    staggered(
      () => hold_reports(),
      () => expect dee.enter_weather("KOAK", until).status() == 201,
      () => expect outcome(cal.sign(flight, 1)) == expected,
    )
  })
}

test "an expired report isn't answered until a signature that's being saved is on record" {
  with_server(() => {
    (dee, cal, flight) = flight_at(:ready_to_sign)
    staggered(
      () => hold_signatures(),
      () => expect outcome(cal.sign(flight, 1)) == "201",
      () => {
        entered_at = time_at(dee.enter_weather("KOAK", "08:00"), "entered_at")
        expect time_at(dee.release(flight, 1), "signatures.0.signed_at") < entered_at
      },
    )
  })
}

test "when both sign as an expired report is entered, no signature is later than the report" {
  set_time_limit(120s)
  reporter = each(0..3)
  with_server(() => {
    (dee, cal, flight) = flight_at(:ready_to_sign)
    don = hire("don", "dispatcher")
    replies = simulate(only: [], () => tasks.map_index(3, i => {
      if i == reporter { return don.enter_weather("KOAK", "08:00") }
      (if (i + 1) % 3 == reporter { dee } else { cal }).sign(flight, 1)
    }))

    reported_at = time_at(replies[reporter], "entered_at")
    for i, reply in replies {
      if i == reporter or outcome(reply) == "409 weather_expired" { continue }
      expect reply.status() == 201 and time_at(reply, "signed_at") < reported_at
    }

    accepted = replies.count(reply => reply.status() == 201) - 1
    expect cal.release(flight, 1).int_at("signatures.size") == accepted
  })
}

test "a signer who comes while a report is waiting for another signer goes by that report" {
  (airport, is_captain) = (each("KSEA", "KSFO", "KOAK"), each(false, true))
  (until, expected) = each(("08:00", "409 weather_expired"), ("14:00", "201"))
  with_server(() => {
    (dee, cal, flight) = flight_at(:ready_to_sign)
    (don, kim) = (hire("don", "dispatcher"), hire("kim", "captain"))
    other = dee.add_drafted(kim)
    staggered(
      () => hold_signatures(),
      () => expect outcome(kim.sign(other, 1)) == "201",
      () => expect outcome(don.enter_weather(airport, until)) == "201",
      () => expect outcome((if is_captain { cal } else { dee }).sign(flight, 1)) == expected,
    )
  })
}

const koak_warning: Str = `[{"reason":"weather_expired","airport":"KOAK"}]`

// The list picks its flights, and then loads their fuel, and then their weather.
test "a flight that's listed for its warning shows it, even if its weather is renewed meanwhile" {
  with_server(() => {
    (dee, cal, flight) = flight_at(:released)
    sue = hire("sue", "supervisor")
    _ = dee.enter_weather("KOAK", "08:00")

    path = "/unreleased-flights?with_warnings=true"
    staggered(
      () => hold("lock table fuel_component in access exclusive mode"),
      () => expect sue.client.get(path).json_at("items.0.warnings") == koak_warning,
      () => expect dee.enter_weather("KOAK", "13:00").status() == 201,
    )

    expect sue.client.get(path).json_at("items") == "[]"
  })
}

test "if the last signature races an expired report, the supervisor sees a blocker or a warning" {
  set_time_limit(120s)
  signer = each(0..2)
  with_server(() => {
    (dee, cal, flight) = flight_at(:half_signed)
    sue = hire("sue", "supervisor")
    outcomes = simulate(only: [], () => tasks.map_index(2, i => {
      outcome(if i == signer { cal.sign(flight, 1) } else { dee.enter_weather("KOAK", "08:00") })
    }))

    expect outcomes[1 - signer] == "201"
    listed = sue.client.get("/unreleased-flights?with_warnings=true")
    shown = (listed.json_at("items.0.blockers"), listed.json_at("items.0.warnings"))
    if outcomes[signer] == "201" {
      expect shown == ("[]", koak_warning)
    } else {
      blockers =
        `[{"reason":"weather_expired","airport":"KOAK"},{"reason":"unsigned","seat":"captain"}]`
      expect outcomes[signer] == "409 weather_expired" and shown == (blockers, "[]")
    }
  })
}
