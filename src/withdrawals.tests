import json
import keys
import server/scenarios
import ./desk {
  Person, all_sign, at, flight_at, flight_ids, hire, in_days, refusal, stop_clock, with_new_token,
  with_own_clock, with_server,
}

with scenarios
with Keys, keys.KeyChecks = desk.fake_keys()

// This and the next are as a version should show them.
fn standing(seat: Str, signer: Person, signed: Str) -> Text {
  given = json.object().put("seat", seat).put("signer_id", signer.id).put("signed_at", at(signed))
  given.put("is_void", false).finish()
}

fn withdrawn(seat: Str, signer: Person, signed: Str, taken_back: Str) -> Text {
  given = json.object().put("seat", seat).put("signer_id", signer.id).put("signed_at", at(signed))
  given.put("withdrawn_at", at(taken_back)).finish()
}

test "a captain takes their signature back, and the flight is no longer released" {
  with_own_clock(() => {
    (dee, cal, flight) = flight_at(:released, signed_at: ["10:00", "10:30"])
    stop_clock("11:00")
    reply = cal.withdraw(flight, 1)
    expect reply.status() == 201 and reply.body == withdrawn("captain", cal, "10:30", "11:00")

    shown = cal.release(flight, 1)
    expect shown.text_at("status") == "awaiting_signatures"
    expect shown.json_at("withdrawals") == "[{reply.body}]"
    expect shown.json_at("signatures") == "[{standing("dispatcher", dee, "10:00")}]"
    expect cal.history(flight) == "[{shown.body}]"

    page = cal.page(flight)
    expect page.int_at("flight.version") == 1 and page.json_at("is_released") == "false"
    expect page.json_at("blockers") == `[{"reason":"unsigned","seat":"captain"}]`
    expect hire("sue", "supervisor").board().json_at("items") == "[{page.body}]"

    expect refusal(dee.depart(flight, 1)) == "409 not_released"
    expect refusal(dee.depart_at(flight, 1, at("10:45"))) == "409 not_released"
    expect refusal(cal.withdraw(flight, 1)) == "409 not_signed"
  })
}

test "nobody else can take a signature back" {
  with_own_clock(() => {
    (dee, cal, flight) = flight_at(:released, signed_at: ["10:00", "10:30"])
    for role in ["supervisor", "admin"] {
      expect refusal(hire(role, role).withdraw(flight, 1)) == "403 wrong_role"
    }

    expect hire("kim", "captain").withdraw(flight, 1).status() == 404
    expect refusal(hire("don", "dispatcher").withdraw(flight, 1)) == "409 not_signed"
    for version in [-1, 0, 2, Int.max_value()] {
      expect cal.withdraw(flight, version).status() == 404
    }

    expect cal.withdraw(dee.add_flight(cal), 1).status() == 404
    expect cal.page(flight).json_at("is_released") == "true"
    expect cal.release(flight, 1).json_at("withdrawals") == "[]"
  })
}

test "another dispatcher fills the seat, and the flight can't have left before that" {
  with_own_clock(() => {
    (dee, cal, flight) = flight_at(:released, signed_at: ["10:00", "10:30"])
    don = hire("don", "dispatcher")
    stop_clock("11:00")
    expect dee.withdraw(flight, 1).status() == 201
    stop_clock("11:10")
    expect don.sign(flight, 1).status() == 201
    expect refusal(dee.withdraw(flight, 1)) == "409 not_signed"

    shown = cal.release(flight, 1)
    expect shown.text_at("status") == "released"
    expect shown.json_at("signatures")
      == "[{standing("captain", cal, "10:30")},{standing("dispatcher", don, "11:10")}]"
    expect shown.json_at("withdrawals") == "[{withdrawn("dispatcher", dee, "10:00", "11:00")}]"
    expect cal.page(flight).json_at("is_released") == "true"
    expect flight_ids(hire("sue", "supervisor").board()).is_empty()

    stop_clock("11:20")
    expect refusal(cal.depart_at(flight, 1, at("10:45"))) == "400 bad_departure_time"
    expect cal.depart_at(flight, 1, at("11:15")).status() == 201
  })
}

test "expired weather doesn't stop a withdrawal, which turns its warning into a blocker" {
  with_own_clock(() => {
    (dee, cal, flight) = flight_at(:released, signed_at: ["10:00", "10:30"])
    _ = dee.enter_weather("KOAK", "11:00")
    stop_clock("11:05")
    warned = cal.page(flight)
    expect warned.json_at("is_released") == "true" and warned.int_at("warnings.size") == 1

    expect cal.withdraw(flight, 1).status() == 201
    expect cal.page(flight).json_at("warnings") == "[]"
    expect cal.page(flight).json_at("blockers")
      == `[{"reason":"weather_expired","airport":"KOAK"},{"reason":"unsigned","seat":"captain"}]`

    expect refusal(cal.sign(flight, 1)) == "409 weather_expired"
    _ = dee.enter_weather("KOAK", "13:00")
    expect cal.sign(flight, 1).status() == 201
  })
}

test "a signature can be taken back from a late flight, but not given again" {
  with_own_clock(() => {
    (_, cal, flight) = flight_at(:released, signed_at: ["10:00", "10:30"])
    stop_clock("12:20")
    expect cal.page(flight).text_at("flight.state") == "scheduled"
    expect cal.withdraw(flight, 1).status() == 201
    expect hire("sue", "supervisor").board().json_at("items.0.blockers")
      == `[{"reason":"departure_passed"},{"reason":"unsigned","seat":"captain"}]`
    expect refusal(cal.sign(flight, 1)) == "409 departure_passed"
  })
}

test "withdrawals are listed as they were made, including two that are just alike" {
  with_own_clock(() => {
    (dee, cal, flight) = flight_at(:released, signed_at: ["10:00", "10:30"])
    stop_clock("11:00")
    var made: List<Text> = [cal.withdraw(flight, 1).body]
    for _ in 0..2 {
      expect cal.sign(flight, 1).status() == 201
      made.push(cal.withdraw(flight, 1).body)
    }

    stop_clock("11:10")
    expect cal.sign(flight, 1).status() == 201
    made.push(dee.withdraw(flight, 1).body)
    stop_clock("11:20")
    expect cal.withdraw(flight, 1).status() == 201
    made.push(withdrawn("captain", cal, "11:10", "11:20"))
    expect cal.release(flight, 1).json_at("withdrawals") == "[{made.join(",")}]"
  })
}

test "an old version keeps its signatures and its withdrawals" {
  with_own_clock(() => {
    (dee, cal, flight) = flight_at(:released, signed_at: ["10:00", "10:30"])
    taken_back = dee.withdraw(flight, 1)
    expect dee.reroute(flight).json_at("withdrawals") == "[]"
    all_sign([dee, cal], flight, 2)

    before = cal.page_and_history(flight)
    expect refusal(cal.withdraw(flight, 1)) == "409 superseded"
    expect refusal(dee.withdraw(flight, 1)) == "409 not_signed"
    expect cal.page_and_history(flight) == before

    first = cal.release(flight, 1)
    expect first.json_at("withdrawals") == "[{taken_back.body}]"
    expect cal.withdraw(flight, 2).status() == 201
    expect cal.release(flight, 1).body == first.body
  })
}

test "nothing is taken back from a flight that has departed or been canceled" {
  state = each("departed", "canceled")
  with_own_clock(() => {
    (dee, cal, flight) = flight_at(:released, signed_at: ["10:00", "10:30"])
    ended = if state == "departed" { dee.depart(flight, 1) } else { dee.cancel(flight) }
    expect ended.status() == 201

    before = cal.page_and_history(flight)
    for person in [dee, cal, hire("don", "dispatcher")] {
      expect refusal(person.withdraw(flight, 1)) == "409 {state}"
    }

    expect cal.withdraw(flight, 2).status() == 404
    expect cal.page_and_history(flight) == before
  })
}

test "a signature outlasts its signer's token, and the new token takes it back" {
  with_server(() => {
    (dee, cal, flight) = flight_at(:released, in_days(4))
    renewed = with_new_token(cal)
    expect dee.page(flight).json_at("is_released") == "true"

    expect cal.withdraw(flight, 1).status() == 401
    expect renewed.withdraw(flight, 1).status() == 201
    expect dee.page(flight).json_at("is_released") == "false"
  })
}
