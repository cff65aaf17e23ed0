// Callers who act on one flight at the same time, and a server that fails while they do. One
// person's writes take turns, so those who race are different people, unless a test says so.
import keys
import tasks
import time
import server/scenarios { Reply, wait }
import ./desk { Person, flight_at, hire, hold, refusal, staggered, with_key, with_server }

with scenarios
with Keys, keys.KeyChecks = desk.fake_keys()

fn outcome(reply: Reply) -> Text {
  if reply.status() == 201 { "201" } else { refusal(reply) }
}

test "a change voids the signatures that are being made at that instant" {
  set_time_limit(120s)
  changer = each(0..3)
  with_server(() => {
    (dee, cal, flight) = flight_at(:ready_to_sign)
    don = hire("don", "dispatcher")
    outcomes = simulate(only: [], () => tasks.map_index(3, i => {
      if i == changer {
        outcome(don.reroute(flight))
      } else {
        outcome((if (i + 1) % 3 == changer { dee } else { cal }).sign(flight, 1))
      }
    }))

    expect outcomes[changer] == "201"
    expect outcomes.all(text => text == "201" or text == "409 superseded")

    // Each signature that was accepted is on the old version, and none is on the new one.
    (first, second) = (cal.release(flight, 1), cal.release(flight, 2))
    expect first.text_at("status") == "superseded"
    expect first.int_at("signatures.size") == outcomes.count(text => text == "201") - 1
    expect second.text_at("status") == "awaiting_signatures"
      and second.int_at("signatures.size") == 0
  })
}

test "when two dispatchers and the captain sign at once, each seat is signed once" {
  set_time_limit(120s)
  with_server(() => {
    (dee, cal, flight) = flight_at(:ready_to_sign)
    signers = [dee, hire("don", "dispatcher"), cal]
    outcomes =
      simulate(only: [], () => tasks.map_index(3, i => outcome(signers[i].sign(flight, 1))))
    expect outcomes[..2].sorted() == ["201", "409 already_signed"] and outcomes[2] == "201"
    expect cal.release(flight, 1).text_at("status") == "released"
  })
}

fn hold_flight(flight: Int) { hold("select id from flight where id = {flight} for update") }

// These stall the next report or signature as it's written, when it has taken its own locks.
fn hold_reports() { hold("lock table weather_report in share mode") }

fn hold_signatures() { hold("lock table signature in share mode") }

fn time_at(reply: Reply, path: Str) -> Moment {
  time.parse(reply.text_at(path)) else panic("it's a time")
}

test "weather that expires while a signer waits for the flight counts as expired" {
  with_server(() => {
    (dee, cal, flight) = flight_at(:ready_to_sign)
    report = dee.enter_weather("KOAK", "09:10")
    wait(time_at(report, "expires_at") - time_at(report, "entered_at") - 2s)

    staggered(
      () => hold_flight(flight),
      () => expect refusal(cal.sign(flight, 1)) == "409 weather_expired",
    )
  })
}

test "a version that waits for the flight is stamped with when it got it" {
  with_server(() => {
    (dee, _, flight) = flight_at(:drafted)
    started_at = time_at(dee.release(flight, 1), "drafted_at")
    staggered(
      () => hold_flight(flight),
      () => expect time_at(dee.reroute(flight), "drafted_at") >= started_at + 2.5s,
    )
  })
}

test "weather that's withdrawn while a signer waits for the flight counts as withdrawn" {
  airport = each("KSEA", "KSFO", "KOAK")
  with_server(() => {
    (dee, cal, flight) = flight_at(:ready_to_sign)
    staggered(
      () => hold_flight(flight),
      () => expect outcome(cal.sign(flight, 1)) == "409 weather_expired",
      () => expect dee.enter_weather(airport, "08:00").status() == 201,
    )
  })
}

test "a signer waits for a report that's being saved, and goes by it" {
  (until, expected) = each(("08:00", "409 weather_expired"), ("14:00", "201"))
  with_server(() => {
    (dee, cal, flight) = flight_at(:ready_to_sign)
    staggered(
      () => hold_reports(),
      () => expect dee.enter_weather("KOAK", until).status() == 201,
      () => expect outcome(cal.sign(flight, 1)) == expected,
    )
  })
}

test "withdrawing weather isn't answered until a signature that's being saved is on record" {
  with_server(() => {
    (dee, cal, flight) = flight_at(:ready_to_sign)
    staggered(
      () => hold_signatures(),
      () => expect outcome(cal.sign(flight, 1)) == "201",
      () => {
        entered_at = time_at(dee.enter_weather("KOAK", "08:00"), "entered_at")
        expect time_at(dee.release(flight, 1), "signatures.0.signed_at") < entered_at
      },
    )
  })
}

test "when both sign as the weather is withdrawn, no signature is later than the withdrawal" {
  set_time_limit(120s)
  reporter = each(0..3)
  with_server(() => {
    (dee, cal, flight) = flight_at(:ready_to_sign)
    don = hire("don", "dispatcher")
    replies = simulate(only: [], () => tasks.map_index(3, i => {
      if i == reporter { return don.enter_weather("KOAK", "08:00") }
      (if (i + 1) % 3 == reporter { dee } else { cal }).sign(flight, 1)
    }))

    withdrawn_at = time_at(replies[reporter], "entered_at")
    for i, reply in replies {
      if i == reporter or outcome(reply) == "409 weather_expired" { continue }
      expect reply.status() == 201 and time_at(reply, "signed_at") < withdrawn_at
    }

    accepted = replies.count(reply => reply.status() == 201) - 1
    expect cal.release(flight, 1).int_at("signatures.size") == accepted
  })
}

test "a signer who comes while a report is waiting for another signer goes by that report" {
  (airport, is_captain) = (each("KSEA", "KSFO", "KOAK"), each(false, true))
  (until, expected) = each(("08:00", "409 weather_expired"), ("14:00", "201"))
  with_server(() => {
    (dee, cal, flight) = flight_at(:ready_to_sign)
    (don, kim) = (hire("don", "dispatcher"), hire("kim", "captain"))
    other = dee.add_drafted(kim)
    staggered(
      () => hold_signatures(),
      () => expect outcome(kim.sign(other, 1)) == "201",
      () => expect outcome(don.enter_weather(airport, until)) == "201",
      () => expect outcome((if is_captain { cal } else { dee }).sign(flight, 1)) == expected,
    )
  })
}

const koak_warning: Str = `[{"reason":"weather_expired","airport":"KOAK"}]`

// The list picks its flights, and then loads their fuel, and then their weather.
test "a flight that's listed for its warning shows it, even if its weather is renewed meanwhile" {
  with_server(() => {
    (dee, cal, flight) = flight_at(:released)
    sue = hire("sue", "supervisor")
    _ = dee.enter_weather("KOAK", "08:00")

    path = "/unreleased-flights?with_warnings=true"
    staggered(
      () => hold("lock table fuel_component in access exclusive mode"),
      () => expect sue.client.get(path).json_at("items.0.warnings") == koak_warning,
      () => expect dee.enter_weather("KOAK", "13:00").status() == 201,
    )

    expect sue.client.get(path).json_at("items") == "[]"
  })
}

test "if the last signature races an expired report, the supervisor sees a blocker or a warning" {
  set_time_limit(120s)
  signer = each(0..2)
  with_server(() => {
    (dee, cal, flight) = flight_at(:half_signed)
    sue = hire("sue", "supervisor")
    outcomes = simulate(only: [], () => tasks.map_index(2, i => {
      outcome(if i == signer { cal.sign(flight, 1) } else { dee.enter_weather("KOAK", "08:00") })
    }))

    expect outcomes[1 - signer] == "201"
    listed = sue.client.get("/unreleased-flights?with_warnings=true")
    shown = (listed.json_at("items.0.blockers"), listed.json_at("items.0.warnings"))
    if outcomes[signer] == "201" {
      expect shown == ("[]", koak_warning)
    } else {
      blockers =
        `[{"reason":"weather_expired","airport":"KOAK"},{"reason":"unsigned","seat":"captain"}]`
      expect outcomes[signer] == "409 weather_expired" and shown == (blockers, "[]")
    }
  })
}

test "whatever fails, a change and a signature that are retried are each saved once" {
  set_time_limit(5m)
  with_server(() => {
    (dee, cal, flight) = flight_at(:ready_to_sign)
    (drafter, signer) = (with_key(dee, "draft"), with_key(cal, "sign"))
    (drafted, signed) = simulate(() => (drafter.reroute(flight), signer.sign(flight, 2)))
    expect drafter.reroute(flight).int_at("version") == 2

    // A signing that came before its version stays refused, and the captain has to sign anew.
    retried = signer.sign(flight, 2)
    if signed.end is :status(201 | 404) { expect retried.body == signed.body }
    if retried.status() != 201 {
      expect retried.status() == 404 and drafted.end is not :status(201)
      expect with_key(cal, "anew").sign(flight, 2).status() == 201
    }

    history = cal.client.get("/flights/{flight}/releases")
    expect history.int_at("items.size") == 2 and history.int_at("items.0.signatures.size") == 1
  })
}

// ## Departures and cancellations

// What a dispatcher may do to a released flight, and the state or the version that it leads to.
table Rival | state: Str  | version: Int | refuses_others: Str {
  cancel    | "canceled"  | 1            | "409 canceled"
  depart    | "departed"  | 1            | "409 departed"
  reroute   | "scheduled" | 2            | "409 superseded"
  move      | "scheduled" | 2            | "409 superseded"
}

fn Rival.send(self, dispatcher: Person, flight: Int) -> Reply {
  match self {
    :cancel => dispatcher.cancel(flight)
    :depart => dispatcher.depart(flight, 1)
    :reroute => dispatcher.reroute(flight)
    :move => dispatcher.move(flight, "15:00")
  }
}

test "of a departure and another write at that instant, one wins and the other is told why" {
  set_time_limit(120s)
  (rival, captain) = (each(Rival.all), each(0..2))
  with_server(() => {
    (dee, cal, flight) = flight_at(:released)
    replies = simulate(only: [], () => tasks.map_index(2, i => {
      if i == captain { cal.depart(flight, 1) } else { rival.send(dee, flight) }
    }))

    (departed, other, page) = (replies[captain], replies[1 - captain], cal.page(flight))
    shown = (page.text_at("flight.state"), page.int_at("flight.version"))
    if departed.status() == 201 {
      expect refusal(other) == "409 departed" and shown == ("departed", 1)
      expect page.json_at("departure") == departed.body and page.json_at("cancellation") == "null"
    } else {
      expect other.status() == if rival == :move { 200 } else { 201 }
      expect refusal(departed) == rival.refuses_others and shown == (rival.state, rival.version)
      expect page.json_at("departure") == if rival == :depart { other.body } else { "null" }
    }
  })
}

// This stalls the next write to a flight, when it has taken its own locks.
fn hold_flight_writes() { hold("lock table flight in share mode") }

test "whoever waits for a flight that's departing or being canceled is then refused" {
  (first, second) = (each(Rival.cancel, Rival.depart), each(Rival.all))
  with_server(() => {
    (dee, cal, flight) = flight_at(:released)
    don = hire("don", "dispatcher")
    staggered(
      () => hold_flight_writes(),
      () => expect first.send(dee, flight).status() == 201,
      () => expect refusal(second.send(don, flight)) == "409 {first.state}",
      () => expect refusal(cal.sign(flight, 1)) == "409 {first.state}",
    )
  })
}

test "when the captain signs as the flight is canceled, no signature is later than that" {
  set_time_limit(120s)
  signer = each(0..2)
  with_server(() => {
    (dee, cal, flight) = flight_at(:ready_to_sign)
    replies = simulate(only: [], () => tasks.map_index(2, i => {
      if i == signer { cal.sign(flight, 1) } else { dee.cancel(flight) }
    }))

    (signed, canceled_at) = (replies[signer], time_at(replies[1 - signer], "recorded_at"))
    saved = cal.release(flight, 1).int_at("signatures.size")
    if signed.status() == 201 {
      expect saved == 1 and time_at(signed, "signed_at") < canceled_at
    } else {
      expect saved == 0 and refusal(signed) == "409 canceled"
    }
  })
}

test "a departure waits for a report that's being saved, since that came before it" {
  (place, airport) = each((0, "KSEA"), (1, "KSFO"), (2, "KOAK"))
  with_server(() => {
    (dee, cal, flight) = flight_at(:released)
    staggered(
      () => hold_reports(),
      () => expect dee.enter_weather(airport, "08:00").status() == 201,
      () => expect cal.depart(flight, 1).status() == 201,
    )

    expect cal.page(flight).json_at("departure.weather.{place}")
      == cal.client.get("/weather/{airport}").body
  })
}

test "a departure has a report from that instant just when the report's time isn't later" {
  set_time_limit(120s)
  captain = each(0..2)
  with_server(() => {
    (dee, cal, flight) = flight_at(:released)
    earlier = cal.client.get("/weather/KOAK")
    replies = simulate(only: [], () => tasks.map_index(2, i => {
      if i == captain { cal.depart(flight, 1) } else { dee.enter_weather("KOAK", "08:00") }
    }))

    (departed, report) = (replies[captain], replies[1 - captain])
    is_in_time = time_at(report, "entered_at") <= time_at(departed, "departed_at")
    expect departed.json_at("weather.2") == if is_in_time { report.body } else { earlier.body }
    expect cal.page(flight).json_at("departure") == departed.body
  })
}

test "whatever fails, a departure or a cancellation that's retried gets the reply that's on record" {
  set_time_limit(5m)
  (write, field) = each((Rival.depart, "departure"), (Rival.cancel, "cancellation"))
  with_server(() => {
    (dee, cal, flight) = flight_at(:released)
    writer = with_key(dee, "once")
    first = simulate(() => write.send(writer, flight))

    var retried = write.send(writer, flight)
    if first.end is :status(201 | 400) { expect retried.body == first.body }

    // If the clock was set back to before the signatures, that refusal stands, and needs a new key.
    if write == :depart and retried.status() == 400 {
      expect retried.text_at("error") == "departed_at can't be before either signature"
      expect cal.page(flight).text_at("flight.state") == "scheduled"
      retried = write.send(with_key(dee, "anew"), flight)
    }

    expect retried.status() == 201 and cal.page(flight).json_at(field) == retried.body
  })
}

// ## Taking a signature back

test "of a withdrawal and another write at that instant, the later one goes by the earlier" {
  set_time_limit(120s)
  (rival, captain) = (each(Rival.all), each(0..2))
  with_server(() => {
    (dee, cal, flight) = flight_at(:released)
    replies = simulate(only: [], () => tasks.map_index(2, i => {
      if i == captain { cal.withdraw(flight, 1) } else { rival.send(dee, flight) }
    }))

    (withdrawn, other, page) = (replies[captain], replies[1 - captain], cal.page(flight))
    saved = cal.release(flight, 1).json_at("withdrawals")
    if withdrawn.status() == 201 {
      expect saved == "[{withdrawn.body}]"
    } else {
      expect saved == "[]" and refusal(withdrawn) == rival.refuses_others
    }

    shown = (page.text_at("flight.state"), page.int_at("flight.version"))
    if withdrawn.status() == 201 and rival == :depart {
      expect refusal(other) == "409 not_released" and shown == ("scheduled", 1)
    } else {
      expect other.status() == if rival == :move { 200 } else { 201 }
      expect shown == (rival.state, rival.version)
    }
  })
}

type Waiter = departure | second_withdrawal | new_signature

test "whoever waits for a withdrawal that's being saved finds the seat unsigned" {
  waiter = each(Waiter.all)
  with_server(() => {
    (dee, cal, flight) = flight_at(:released)
    don = hire("don", "dispatcher")
    staggered(
      () => hold_signatures(),
      () => expect outcome(dee.withdraw(flight, 1)) == "201",
      () => match waiter {
        :departure => expect outcome(cal.depart(flight, 1)) == "409 not_released"
        :second_withdrawal => expect outcome(dee.withdraw(flight, 1)) == "409 not_signed"
        :new_signature => expect outcome(don.sign(flight, 1)) == "201"
      },
    )

    expect cal.release(flight, 1).int_at("withdrawals.size") == 1
  })
}

test "a withdrawal that waits for its own signature to be saved takes it back" {
  with_server(() => {
    (dee, cal, flight) = flight_at(:ready_to_sign)
    staggered(
      () => hold_signatures(),
      () => expect outcome(cal.sign(flight, 1)) == "201",
      () => expect outcome(cal.withdraw(flight, 1)) == "201",
    )

    expect cal.release(flight, 1).json_at("signatures") == "[]"
  })
}

test "a withdrawal that waits for a change, a departure or a cancellation is then refused" {
  rival = each(Rival.all)
  with_server(() => {
    (dee, cal, flight) = flight_at(:released)
    staggered(
      () => hold_flight_writes(),
      () => expect rival.send(dee, flight).status() == if rival == :move { 200 } else { 201 },
      () => expect refusal(cal.withdraw(flight, 1)) == rival.refuses_others,
    )
  })
}

test "whatever fails, a withdrawal that's retried is saved once" {
  set_time_limit(5m)
  with_server(() => {
    (_, cal, flight) = flight_at(:released)
    retrier = with_key(cal, "once")
    simulate(() => { _ = retrier.withdraw(flight, 1) })

    retried = retrier.withdraw(flight, 1)
    expect retried.status() == 201
    expect cal.release(flight, 1).json_at("withdrawals") == "[{retried.body}]"
  })
}

// ## Retries

test "whatever fails, a tap that was answered as refused doesn't sign when it's retried" {
  set_time_limit(5m)
  with_server(() => {
    (_, cal, flight) = flight_at(:released)
    retrier = with_key(cal, "tap")
    tapped = simulate(() => retrier.sign(flight, 1))
    if tapped.end is not :status(409) {
      expect refusal(retrier.sign(flight, 1)) == "409 already_signed"
    }

    expect cal.withdraw(flight, 1).status() == 201
    expect refusal(retrier.sign(flight, 1)) == "409 already_signed"
    expect cal.page(flight).json_at("is_released") == "false"
  })
}

test "two copies of a signing get the same reply, even if fresh weather comes between them" {
  set_time_limit(120s)
  reporter = each(0..3)
  with_server(() => {
    (dee, cal, flight) = flight_at(:ready_to_sign)
    expect dee.enter_weather("KOAK", "08:00").status() == 201
    retrier = with_key(cal, "tap")
    var replies = simulate(only: [], () => tasks.map_index(3, i => {
      if i == reporter { dee.enter_weather("KOAK", "13:00") } else { retrier.sign(flight, 1) }
    }))

    expect replies.remove(reporter).status() == 201
    first = replies[0]
    expect outcome(first) == "201" or outcome(first) == "409 weather_expired"
    expect replies[1].body == first.body and retrier.sign(flight, 1).body == first.body
    expect cal.release(flight, 1).int_at("signatures.size")
      == if first.status() == 201 { 1 } else { 0 }
  })
}
