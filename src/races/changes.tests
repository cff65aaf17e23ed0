// Callers who sign a release or change it at the same time.
import keys
import tasks
import server/scenarios
import ../desk { draft, flight_at, hire, with_server }
import ./racing { hold_flight, outcome, staggered, time_at }

with scenarios
with Keys, keys.KeyChecks = desk.fake_keys()

test "a change voids the signatures that are being made at that instant" {
  set_time_limit(120s)
  changer = each(0..3)
  with_server(() => {
    (dee, cal, flight) = flight_at(:ready_to_sign)
    don = hire("don", "dispatcher")
    outcomes = simulate(only: [], () => tasks.map_index(3, i => {
      if i == changer {
        outcome(don.reroute(flight))
      } else {
        outcome((if (i + 1) % 3 == changer { dee } else { cal }).sign(flight, 1))
      }
    }))

    expect outcomes[changer] == "201"
    expect outcomes.all(text => text == "201" or text == "409 superseded")

    // Each signature that was accepted is on the old version, and none is on the new one.
    (first, second) = (cal.release(flight, 1), cal.release(flight, 2))
    expect first.text_at("status") == "superseded"
    expect first.int_at("signatures.size") == outcomes.count(text => text == "201") - 1
    expect second.text_at("status") == "awaiting_signatures"
      and second.int_at("signatures.size") == 0
  })
}

test "when two dispatchers and the captain sign at once, each seat is signed once" {
  set_time_limit(120s)
  with_server(() => {
    (dee, cal, flight) = flight_at(:ready_to_sign)
    signers = [dee, hire("don", "dispatcher"), cal]
    outcomes =
      simulate(only: [], () => tasks.map_index(3, i => outcome(signers[i].sign(flight, 1))))
    expect outcomes[..2].sorted() == ["201", "409 already_signed"] and outcomes[2] == "201"
    expect cal.release(flight, 1).text_at("status") == "released"
  })
}

test "a captain who signs as they're being replaced doesn't release the flight" {
  set_time_limit(120s)
  signer = each(0, 1)
  with_server(() => {
    (dee, cal, flight) = flight_at(:half_signed)
    kim = hire("kim", "captain")
    statuses = simulate(only: [], () => tasks.map_index(2, i => {
      if i == signer { cal.sign(flight, 1).status() } else { dee.assign(flight, kim).status() }
    }))

    expect statuses[1 - signer] == 200 and statuses[signer] is 201 | 404
    expect kim.release(flight, 1).int_at("signatures.size")
      == if statuses[signer] == 201 { 2 } else { 1 }
    expect kim.release(flight, 1).text_at("status") == "superseded"
    expect kim.release(flight, 2).int_at("signatures.size") == 0
  })
}

test "when two dispatchers change one version at once, one is told that it's stale" {
  with_server(() => {
    (dee, _, flight) = flight_at(:drafted)
    (dispatchers, alternates) = ([dee, hire("don", "dispatcher")], ["KSJC", "KSMF"])
    statuses = tasks.map_index(2, i => {
      dispatchers[i].post_draft(flight, draft(1).replace("KOAK", alternates[i])).status()
    })

    expect statuses.sorted() == [201, 409]
    winner = if statuses[0] == 201 { "KSJC" } else { "KSMF" }
    expect hire("sue", "supervisor").release(flight, 2).text_at("alternate") == winner
  })
}

test "a version that waits for the flight is stamped with when it got it" {
  with_server(() => {
    (dee, _, flight) = flight_at(:drafted)
    started_at = time_at(dee.release(flight, 1), "drafted_at")
    staggered(
      () => hold_flight(flight),
      () => expect time_at(dee.reroute(flight), "drafted_at") >= started_at + 2.5s,
    )
  })
}
