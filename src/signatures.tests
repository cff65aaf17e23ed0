import keys
import server/scenarios { wait }
import ./desk { all_sign, draft, flight_at, hire, refusal, with_server }

with scenarios
with Keys, keys.KeyChecks = desk.fake_keys()

test "a flight is released once a dispatcher and its captain have signed" {
  with_server(() => {
    (dee, cal, flight) = flight_at(:ready_to_sign)
    expect dee.sign(flight, 1).text_at("seat") == "dispatcher"
    expect refusal(hire("don", "dispatcher").sign(flight, 1)) == "409 already_signed"
    expect cal.release(flight, 1).text_at("status") == "awaiting_signatures"

    expect cal.sign(flight, 1).text_at("seat") == "captain"
    expect cal.release(flight, 1).text_at("status") == "released"
  })
}

test "nobody else can sign, and nobody can sign a version that doesn't exist" {
  with_server(() => {
    (dee, cal, flight) = flight_at(:ready_to_sign)
    expect hire("kim", "captain").sign(flight, 1).status() == 404
    expect refusal(hire("sue", "supervisor").sign(flight, 1)) == "403 wrong_role"
    expect refusal(hire("ada", "admin").sign(flight, 1)) == "403 wrong_role"
    expect cal.sign(flight, 0).status() == 404 and cal.sign(flight, 2).status() == 404
    expect cal.sign(dee.add_flight(cal), 1).status() == 404
    expect cal.release(flight, 1).int_at("signatures.size") == 0
  })
}

test "nobody can sign while one airport's weather is missing or expired" {
  late = each("KSEA", "KSFO", "KOAK")
  with_server(() => {
    (dee, cal, flight) = flight_at(:drafted)
    for airport in ["KSEA", "KSFO", "KOAK"] {
      if airport != late { _ = dee.enter_weather(airport, "13:00") }
    }

    for signer in [dee, cal] {
      expect refusal(signer.sign(flight, 1)) == "409 weather_missing"
    }

    expect cal.sign(flight, 1).text_at("error") == "{late}: weather is missing"

    _ = dee.enter_weather(late, "09:10")
    wait(10m)
    for signer in [dee, cal] {
      expect refusal(signer.sign(flight, 1)) == "409 weather_expired"
    }

    _ = dee.enter_weather(late, "13:00")
    all_sign([dee, cal], flight, 1)
  })
}

test "a report that has expired replaces a longer one that was entered before it" {
  with_server(() => {
    (dee, cal, flight) = flight_at(:ready_to_sign)
    _ = dee.enter_weather("KOAK", "08:00")
    expect refusal(cal.sign(flight, 1)) == "409 weather_expired"
  })
}

test "a change voids both signatures, and changing back doesn't restore them" {
  (before, after) = each(("OED", "LMT"), ("KOAK", "KSEA"))
  with_server(() => {
    (dee, cal, flight) = flight_at(:released)

    expect dee.post_draft(flight, draft(1).replace(before, after)).int_at("signatures.size") == 0
    expect refusal(cal.sign(flight, 1)) == "409 superseded"
    expect dee.post_draft(flight, draft(2)).text_at("status") == "awaiting_signatures"

    first = cal.release(flight, 1)
    expect first.text_at("status") == "superseded"
    expect first.json_at("signatures.0.is_void") == "true"
    expect first.json_at("signatures.1.is_void") == "true"

    expect cal.sign(flight, 3).status() == 201
    expect cal.release(flight, 3).json_at("signatures.0.is_void") == "false"
  })
}

test "nobody can sign after the departure time" {
  with_server(() => {
    (dee, cal, flight) = flight_at(:ready_to_sign)
    wait(3h)
    expect refusal(cal.sign(flight, 1)) == "409 departure_passed"
  })
}
