import keys
import server/scenarios { wait }
import ./desk { draft, flight_at, refusal, rerouted, with_server }

with scenarios
with Keys, keys.KeyChecks = desk.fake_keys()

test "a change makes a new version, and the old one stays as it was" {
  with_server(() => {
    (dee, cal, flight) = flight_at(:drafted)
    first = cal.release(flight, 1)
    expect first.json_at("route") == `{"origin":"KSEA","via":["OED","BDEGA4"],"destination":"KSFO"}`
    expect first.text_at("alternate") == "KOAK" and first.int_at("drafted_by") == dee.id
    expect first.json_at("fuel")
      == `{"total_kg":6500,"components":{"reserve":1300,"taxi":200,"trip":5000}}`

    expect dee.post_draft(flight, draft(1).replace("KOAK", "KSJC")).int_at("version") == 2
    expect cal.release(flight, 1).body == first.body.replace("awaiting_signatures", "superseded")
    expect cal.release(flight, 3).status() == 404

    history = cal.client.get("/flights/{flight}/releases")
    expect history.int_at("items.size") == 2 and history.text_at("items.0.alternate") == "KSJC"
  })
}

test "a draft is refused if it's wrong, stale, the same as the last or too late" {
  with_server(() => {
    (dee, cal, flight) = flight_at(:drafted)
    expect refusal(dee.post_draft(flight, draft(1).replace("6500", "6501"))) == "400 fuel_mismatch"
    expect refusal(dee.post_draft(flight, draft(1).replace("KOAK", "KSFO"))) == "400 bad_alternate"
    expect refusal(dee.reroute(flight, based_on: 0)) == "409 superseded"
    expect refusal(dee.post_draft(flight, draft(1))) == "409 unchanged"
    expect refusal(cal.reroute(flight)) == "403 wrong_role"

    wait(3h)
    expect refusal(dee.reroute(flight)) == "409 departure_passed"
    expect dee.client.get("/flights/{flight}/releases").int_at("items.size") == 1
  })
}

test "fuel can't be made to add up with a repeated, negative or fractional component" {
  with_server(() => {
    (dee, _, flight) = flight_at(:drafted)
    for taxi in [`"taxi":9,"taxi":200`, `"taxi":300,"extra":-100`, `"taxi":199.5,"extra":0.5`] {
      body = rerouted(1).replace(`"taxi":200`, taxi)
      expect dee.post_draft(flight, body).status() == 400
    }
  })
}
