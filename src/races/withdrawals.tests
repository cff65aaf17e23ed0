// A signature that's taken back as someone acts on its flight.
import keys
import tasks
import server/scenarios
import ../desk { flight_at, hire, refusal, with_server }
import ./racing { Rival, hold_flight_writes, hold_signatures, outcome, staggered }

with scenarios
with Keys, keys.KeyChecks = desk.fake_keys()

test "of a withdrawal and another write at that instant, the later one goes by the earlier" {
  set_time_limit(120s)
  (rival, captain) = (each(Rival.all), each(0..2))
  with_server(() => {
    (dee, cal, flight) = flight_at(:released)
    replies = simulate(only: [], () => tasks.map_index(2, i => {
      if i == captain { cal.withdraw(flight, 1) } else { rival.send(dee, flight) }
    }))

    (withdrawn, other, page) = (replies[captain], replies[1 - captain], cal.page(flight))
    saved = cal.release(flight, 1).json_at("withdrawals")
    if withdrawn.status() == 201 {
      expect saved == "[{withdrawn.body}]"
    } else {
      expect saved == "[]" and refusal(withdrawn) == rival.refuses_others
    }

    shown = (page.text_at("flight.state"), page.int_at("flight.version"))
    if withdrawn.status() == 201 and rival == :depart {
      expect refusal(other) == "409 not_released" and shown == ("scheduled", 1)
    } else {
      expect other.status() == if rival == :move { 200 } else { 201 }
      expect shown == (rival.state, rival.version)
    }
  })
}

type Waiter = departure | second_withdrawal | new_signature

test "whoever waits for a withdrawal that's being saved finds the seat unsigned" {
  waiter = each(Waiter.all)
  with_server(() => {
    (dee, cal, flight) = flight_at(:released)
    don = hire("don", "dispatcher")
    staggered(
      () => hold_signatures(),
      () => expect outcome(dee.withdraw(flight, 1)) == "201",
      () => match waiter {
        :departure => expect outcome(cal.depart(flight, 1)) == "409 not_released"
        :second_withdrawal => expect outcome(dee.withdraw(flight, 1)) == "409 not_signed"
        :new_signature => expect outcome(don.sign(flight, 1)) == "201"
      },
    )

    expect cal.release(flight, 1).int_at("withdrawals.size") == 1
  })
}

test "a withdrawal that waits for its own signature to be saved takes it back" {
  with_server(() => {
    (dee, cal, flight) = flight_at(:ready_to_sign)
    staggered(
      () => hold_signatures(),
      () => expect outcome(cal.sign(flight, 1)) == "201",
      () => expect outcome(cal.withdraw(flight, 1)) == "201",
    )

    expect cal.release(flight, 1).json_at("signatures") == "[]"
  })
}

test "a withdrawal that waits for a change, a departure or a cancellation is then refused" {
  rival = each(Rival.all)
  with_server(() => {
    (dee, cal, flight) = flight_at(:released)
    staggered(
      () => hold_flight_writes(),
      () => expect rival.send(dee, flight).status() == if rival == :move { 200 } else { 201 },
      () => expect refusal(cal.withdraw(flight, 1)) == rival.refuses_others,
    )
  })
}
