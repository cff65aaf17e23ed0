// Callers who act on one flight at the same time, and a server that fails while they do.
import keys
import tasks
import time
import server/db { Db }
import server/scenarios { Reply, wait }
import server/test_db
import ./desk { Person, draft, drafted_flight, hire, refusal, with_server }

with scenarios
with Keys, keys.KeyChecks = desk.fake_keys()

fn outcome(reply: Reply) -> Text {
  if reply.status() == 201 { "201" } else { refusal(reply) }
}

test "a change voids the signatures that are being made at that instant" {
  set_time_limit(120s)
  changer = each(0..3)
  with_server(() => {
    (dee, cal, flight) = drafted_flight()
    dee.enter_all_weather()
    outcomes = simulate(only: [], () => tasks.map_index(3, i => {
      if i == changer {
        outcome(dee.post_draft(flight, draft(1).replace("OED", "LMT")))
      } else {
        outcome((if (i + 1) % 3 == changer { dee } else { cal }).sign(flight, 1))
      }
    }))

    expect outcomes[changer] == "201"
    expect outcomes.all(text => text == "201" or text == "409 superseded")

    // Each signature that was accepted is on the old version, and none is on the new one.
    (first, second) = (cal.release(flight, 1), cal.release(flight, 2))
    expect first.text_at("status") == "superseded"
    expect first.int_at("signatures.size") == outcomes.count(text => text == "201") - 1
    expect second.text_at("status") == "awaiting_signatures"
      and second.int_at("signatures.size") == 0
  })
}

test "when two dispatchers and the captain sign at once, each seat is signed once" {
  set_time_limit(120s)
  with_server(() => {
    (dee, cal, flight) = drafted_flight()
    dee.enter_all_weather()
    signers = [dee, hire("don", "dispatcher"), cal]
    outcomes =
      simulate(only: [], () => tasks.map_index(3, i => outcome(signers[i].sign(flight, 1))))
    expect outcomes[..2].sorted() == ["201", "409 already_signed"] and outcomes[2] == "201"
    expect cal.release(flight, 1).text_at("status") == "released"
  })
}

// Another transaction keeps the flight locked, for a little less than it may sit idle.
fn hold_flight(flight: Int) {
  with db.Pool = db.new_pool(), Db = test_db.of_scene() {
    db.transaction_no_retry(tx => {
      _ = tx.execute_one<Int>("select id from flight where id = {flight} for update")
      _ = tasks.sleep(2.5s)
    })
  }
}

test "weather that expires while a signer waits for the flight counts as expired" {
  with_server(() => {
    (dee, cal, flight) = drafted_flight()
    dee.enter_all_weather()
    report = dee.enter_weather("KOAK", "09:10")
    entered_at = time.parse(report.text_at("entered_at")) else panic("it's a time")
    expires_at = time.parse(report.text_at("expires_at")) else panic("it's a time")
    wait(expires_at - entered_at - 2s)

    _ = tasks.map_index(2, i => {
      if i == 0 { return hold_flight(flight) }
      wait(1s)
      expect refusal(cal.sign(flight, 1)) == "409 weather_expired"
    })
  })
}

fn with_key(person: Person, key: Str) -> Person {
  Person { id: person.id, client: person.client.with_header("idempotency-key", key) }
}

test "whatever fails, a change and a signature that are retried are each saved once" {
  set_time_limit(5m)
  with_server(() => {
    (dee, cal, flight) = drafted_flight()
    dee.enter_all_weather()
    (drafter, signer) = (with_key(dee, "draft"), with_key(cal, "sign"))
    changed = draft(1).replace("OED", "LMT")
    simulate(() => {
      _ = drafter.post_draft(flight, changed)
      _ = signer.sign(flight, 2)
    })

    expect drafter.post_draft(flight, changed).int_at("version") == 2
    expect signer.sign(flight, 2).status() == 201

    history = cal.client.get("/flights/{flight}/releases")
    expect history.int_at("items.size") == 2 and history.int_at("items.0.signatures.size") == 1
  })
}
