import json
import keys
import server/scenarios { wait }
import ./desk {
  all_sign, at, draft, flight_at, flight_ids, hire, refusal, stop_clock, with_key, with_own_clock,
  with_server,
}

with scenarios
with Keys, keys.KeyChecks = desk.fake_keys()

test "a dispatcher cancels a flight, and its captain sees why" {
  with_own_clock(() => {
    (dee, cal, flight) = flight_at(:released)
    expect cal.page(flight).json_at("cancellation") == "null"

    stop_clock("11:00")
    canceler = with_key(dee, "cancel")
    canceled = canceler.cancel(flight, "Aircraft out of service")
    expected = json.object().put("reason", "Aircraft out of service").put("recorded_by", dee.id)
    expect canceled.status() == 201
    expect canceled.body == expected.put("recorded_at", at("11:00")).finish()
    expect cal.page(flight).text_at("flight.state") == "canceled"
    expect cal.page(flight).json_at("cancellation") == canceled.body

    stop_clock("11:30")
    repeat = canceler.cancel(flight, "Aircraft out of service")
    expect repeat.status() == 201 and repeat.body == canceled.body
    expect refusal(dee.cancel(flight, "Aircraft out of service")) == "409 canceled"
    expect refusal(cal.depart(flight, 1)) == "409 canceled"
    expect cal.page(flight).json_at("departure") == "null"
  })
}

test "only a dispatcher cancels, and has to give a reason of up to 500 characters" {
  with_server(() => {
    (dee, cal, flight) = flight_at(:released)
    for other in [cal, hire("sue", "supervisor"), hire("ada", "admin")] {
      expect refusal(other.cancel(flight)) == "403 wrong_role"
    }

    expect dee.cancel(flight + 1).status() == 404
    for body in ["", `{}`, `{"reason":null}`] {
      expect dee.client.post("/flights/{flight}/cancellation", body).status() == 400
    }

    longest = "\u{1f6eb}".repeat(500)
    for reason in ["", " ", "a\u{0}b", longest + "x"] {
      expect dee.cancel(flight, reason).status() == 400
    }

    expect cal.page(flight).text_at("flight.state") == "scheduled"
    expect dee.cancel(flight, longest).status() == 201
    expect cal.page(flight).text_at("cancellation.reason") == longest
  })
}

test "a canceled flight isn't released, and its signatures are void" {
  with_server(() => {
    (dee, cal, flight) = flight_at(:released)
    _ = dee.reroute(flight)
    all_sign([dee, cal], flight, 2)
    _ = dee.enter_weather("KOAK", "08:00")
    (first, second) = (cal.release(flight, 1), cal.release(flight, 2))
    expect dee.cancel(flight).status() == 201

    page = cal.page(flight)
    expect page.json_at("is_released") == "false" and page.int_at("flight.version") == 2
    expect page.json_at("blockers") == `[{"reason":"canceled"}]`
    expect page.json_at("warnings") == "[]"

    voided = second.body.replace("released", "canceled").replace(`void":false`, `void":true`)
    expect cal.release(flight, 2).body == voided
    expect cal.history(flight) == "[{voided},{first.body}]"
    expect flight_ids(hire("sue", "supervisor").board("?with_warnings=true")).is_empty()
  })
}

test "a late flight with no release leaves the supervisor's list once it's canceled" {
  with_server(() => {
    (dee, cal, sue) = (hire("dee", "dispatcher"), hire("cal", "captain"), hire("sue", "supervisor"))
    flight = dee.add_flight(cal)
    wait(4h)
    expect sue.board().json_at("items.0.blockers")
      == `[{"reason":"departure_passed"},{"reason":"no_release"}]`

    expect dee.cancel(flight).status() == 201
    expect cal.page(flight).json_at("blockers") == `[{"reason":"canceled"}]`
    from = "?from={at("09:00")}"
    for query in ["", from, "{from}&with_warnings=true"] {
      expect flight_ids(sue.board(query)).is_empty()
    }

    expect sue.board("{from}&state=canceled").status() == 400
    expect sue.client.get("/flights{from}").text_at("items.0.state") == "canceled"
  })
}

// Each of these would otherwise be accepted, or get another 409 or `in_the_past`.
test "a canceled flight can't be changed, before its time or after" {
  with_server(() => {
    (dee, cal, flight) = flight_at(:drafted)
    kim = hire("kim", "captain")
    dee.enter_all_weather("13:00")
    _ = dee.reroute(flight)
    signer = with_key(dee, "sign")
    signed = signer.sign(flight, 2)
    expect dee.cancel(flight).status() == 201

    before = cal.page_and_history(flight)
    for _ in 0..2 {
      for reply in [
        dee.post_draft(flight, draft(2)),
        dee.post_draft(flight, draft(1)),
        dee.reroute(flight, based_on: 2),
        cal.sign(flight, 2),
        cal.sign(flight, 1),
        dee.sign(flight, 2),
        dee.assign(flight, kim),
        dee.assign(flight, cal),
        dee.move(flight, "15:00"),
        dee.move(flight, "08:00"),
        cal.depart(flight, 2),
        cal.depart(flight, 1),
        dee.cancel(flight, "Another reason"),
      ] {
        expect refusal(reply) == "409 canceled"
      }

      expect signer.sign(flight, 2).body == signed.body
      wait(5h)
    }

    expect cal.page_and_history(flight) == before
  })
}

test "a request that's wrong in itself is refused for that, even once its flight is canceled" {
  with_server(() => {
    (dee, cal, flight) = flight_at(:drafted)
    expect dee.cancel(flight).status() == 201
    expect cal.sign(flight, 2).status() == 404 and cal.depart(flight, 2).status() == 404
    expect hire("kim", "captain").sign(flight, 1).status() == 404
    expect refusal(dee.post_draft(flight, draft(1).replace("6500", "6501"))) == "400 fuel_mismatch"
    expect refusal(dee.assign(flight, dee)) == "400 not_a_captain"
  })
}
