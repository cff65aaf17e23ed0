// A write that's retried after the server, the network or the database failed during it.
import keys
import server/scenarios
import ./desk { flight_at, refusal, with_key, with_server }
import ./races/racing { Rival }

with scenarios
with Keys, keys.KeyChecks = desk.fake_keys()

test "whatever fails, a change and a signature that are retried are each saved once" {
  set_time_limit(5m)
  with_server(() => {
    (dee, cal, flight) = flight_at(:ready_to_sign)
    (drafter, signer) = (with_key(dee, "draft"), with_key(cal, "sign"))
    (drafted, signed) = simulate(() => (drafter.reroute(flight), signer.sign(flight, 2)))
    expect drafter.reroute(flight).int_at("version") == 2

    // A signing that came before its version stays refused, and the captain has to sign anew.
    retried = signer.sign(flight, 2)
    if signed.end is :status(201 | 404) { expect retried.body == signed.body }
    if retried.status() != 201 {
      expect retried.status() == 404 and drafted.end is not :status(201)
      expect with_key(cal, "anew").sign(flight, 2).status() == 201
    }

    history = cal.client.get("/flights/{flight}/releases")
    expect history.int_at("items.size") == 2 and history.int_at("items.0.signatures.size") == 1
  })
}

test "whatever fails, a departure or a cancellation that's retried gets the reply that's on record" {
  set_time_limit(5m)
  (write, field) = each((Rival.depart, "departure"), (Rival.cancel, "cancellation"))
  with_server(() => {
    (dee, cal, flight) = flight_at(:released)
    writer = with_key(dee, "once")
    first = simulate(() => write.send(writer, flight))

    var retried = write.send(writer, flight)
    if first.end is :status(201 | 400) { expect retried.body == first.body }

    // If the clock was set back to before the signatures, that refusal stands, and needs a new key.
    if write == :depart and retried.status() == 400 {
      expect retried.text_at("error") == "departed_at can't be before either signature"
      expect cal.page(flight).text_at("flight.state") == "scheduled"
      retried = write.send(with_key(dee, "anew"), flight)
    }

    expect retried.status() == 201 and cal.page(flight).json_at(field) == retried.body
  })
}

test "whatever fails, a withdrawal that's retried is saved once" {
  set_time_limit(5m)
  with_server(() => {
    (_, cal, flight) = flight_at(:released)
    retrier = with_key(cal, "once")
    simulate(() => { _ = retrier.withdraw(flight, 1) })

    retried = retrier.withdraw(flight, 1)
    expect retried.status() == 201
    expect cal.release(flight, 1).json_at("withdrawals") == "[{retried.body}]"
  })
}

test "whatever fails, a tap that was answered as refused doesn't sign when it's retried" {
  set_time_limit(5m)
  with_server(() => {
    (_, cal, flight) = flight_at(:released)
    retrier = with_key(cal, "tap")
    tapped = simulate(() => retrier.sign(flight, 1))
    if tapped.end is not :status(409) {
      expect refusal(retrier.sign(flight, 1)) == "409 already_signed"
    }

    expect cal.withdraw(flight, 1).status() == 201
    expect refusal(retrier.sign(flight, 1)) == "409 already_signed"
    expect cal.page(flight).json_at("is_released") == "false"
  })
}
