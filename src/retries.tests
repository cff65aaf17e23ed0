import keys
import server/scenarios { Reply, kill, start, wait }
import ./desk { draft, flight_at, in_days, refusal, with_key, with_new_token, with_server }
import ./writes { Write, all_rows }

with scenarios
with Keys, keys.KeyChecks = desk.fake_keys()

fn is_same(retried: Reply, first: Reply) -> Bool {
  retried.status() == first.status() and retried.body == first.body
}

test "neither tap of a captain who has since withdrawn signs again, however late it's retried" {
  with_server(() => {
    (_, cal, flight) = flight_at(:half_signed, in_days(4))
    (k1, k2) = (with_key(cal, "k1"), with_key(cal, "k2"))
    (signed, refused) = (k1.sign(flight, 1), k2.sign(flight, 1))
    expect signed.status() == 201 and refusal(refused) == "409 already_signed"
    expect cal.withdraw(flight, 1).status() == 201

    for pause in [0s, 25h, 24h * 400] {
      wait(pause)
      if pause == 25h {
        kill()
        start([])
      }

      expect is_same(k2.sign(flight, 1), refused) and is_same(k1.sign(flight, 1), signed)
      expect cal.page(flight).json_at("is_released") == "false"
      shown = cal.release(flight, 1)
      expect shown.int_at("signatures.size") == 1 and shown.int_at("withdrawals.size") == 1
    }
  })
}

test "a retried withdrawal gets its first reply, and leaves a later signature standing" {
  with_server(() => {
    (_, cal, flight) = flight_at(:released)
    k1 = with_key(cal, "k1")
    withdrawn = k1.withdraw(flight, 1)
    expect withdrawn.status() == 201 and cal.sign(flight, 1).status() == 201

    expect is_same(k1.withdraw(flight, 1), withdrawn)
    expect cal.page(flight).json_at("is_released") == "true"
    expect cal.release(flight, 1).json_at("withdrawals") == "[{withdrawn.body}]"
  })
}

test "a withdrawal and a departure that came too early stay refused, and use up their keys" {
  with_server(() => {
    (dee, cal, flight) = flight_at(:half_signed, in_days(4))
    (k1, k2) = (with_key(cal, "k1"), with_key(dee, "k2"))
    (withdrawn, departed) = (k1.withdraw(flight, 1), k2.depart(flight, 1))
    expect refusal(withdrawn) == "409 not_signed" and refusal(departed) == "409 not_released"
    expect cal.sign(flight, 1).status() == 201

    expect is_same(k1.withdraw(flight, 1), withdrawn) and is_same(k2.depart(flight, 1), departed)
    page = cal.page(flight)
    expect page.json_at("is_released") == "true" and page.text_at("flight.state") == "scheduled"

    expect refusal(k1.sign(flight, 1)) == "409 key_reused"
    expect with_key(cal, "k3").withdraw(flight, 1).status() == 201
  })
}

test "a signing stays refused once there's fresh weather, or the version that it named" {
  with_server(() => {
    (dee, cal, flight) = flight_at(:half_signed, in_days(4))
    (k1, k2) = (with_key(cal, "k1"), with_key(cal, "k2"))
    expect dee.enter_weather("KSFO", "09:00").status() == 201
    expired = k1.sign(flight, 1)
    expect refusal(expired) == "409 weather_expired" and expired.text_at("field") == "KSFO"
    expect dee.enter_weather("KSFO", in_days(5)).status() == 201
    expect is_same(k1.sign(flight, 1), expired)
    expect cal.page(flight).json_at("is_released") == "false"

    missing = k2.sign(flight, 2)
    expect missing.status() == 404
    expect dee.reroute(flight).status() == 201
    expect is_same(k2.sign(flight, 2), missing)
    expect cal.release(flight, 2).json_at("signatures") == "[]"
    expect with_key(cal, "k3").sign(flight, 2).status() == 201
  })
}

test "a report that's retried a day later doesn't take the place of a later, expired one" {
  with_server(() => {
    (dee, cal, flight) = flight_at(:half_signed, in_days(4))
    k1 = with_key(dee, "k1")
    (entered, expired) = (k1.enter_weather("KOAK", in_days(2)), dee.enter_weather("KOAK", "09:00"))
    expect entered.status() == 201

    wait(25h)
    expect is_same(k1.enter_weather("KOAK", in_days(2)), entered)
    expect cal.client.get("/weather/KOAK").body == expired.body
    expect refusal(cal.sign(flight, 1)) == "409 weather_expired"
  })
}

test "a departure that was refused while the clock was wrong stays refused once it's right" {
  desk.with_own_clock(() => {
    (dee, cal, flight) = flight_at(:half_signed, in_days(4))
    expect cal.sign(flight, 1).status() == 201
    k1 = with_key(dee, "k1")
    desk.set_clock_ahead(-1h)
    refused = k1.depart(flight, 1)
    expect refusal(refused) == "400 bad_departure_time"

    desk.set_clock_ahead(0s)
    expect is_same(k1.depart(flight, 1), refused)
    expect with_key(dee, "k2").depart(flight, 1).status() == 201
  })
}

test "no accepted write is done again years later, except for replacing a token" {
  set_time_limit(120s)
  write = each(Write.all)
  with_server(() => {
    client = with_key(write.set_up(), "once").client
    first = write.send(client)
    expect first.status() == write.success()

    wait(24h * 365 * 40)
    before = all_rows()
    retried = write.send(client)
    match write {
      :replace_token => expect retried.status() == 201 and retried.body != first.body
      :first_hire | :hire => expect refusal(retried) == "409 already_done"
      else => expect is_same(retried, first)
    }

    expect (all_rows() == before) == (write != :replace_token)
  })
}

test "a key is its sender's own, and outlasts their token" {
  with_server(() => {
    (dee, cal, flight) = flight_at(:half_signed, in_days(4))
    refused = with_key(cal, "k1").withdraw(flight, 1)
    expect refusal(refused) == "409 not_signed"
    expect with_key(dee, "k1").withdraw(flight, 1).status() == 201
    expect cal.sign(flight, 1).status() == 201

    renewed = with_new_token(cal)
    expect with_key(cal, "k1").withdraw(flight, 1).status() == 401
    expect is_same(with_key(renewed, "k1").withdraw(flight, 1), refused)
  })
}

test "a 403 or a malformed request leaves its key free, but can't take one that's been used" {
  with_server(() => {
    (dee, cal, flight) = flight_at(:half_signed, in_days(4))
    (signer, planner) = (with_key(cal, "k1"), with_key(dee, "k1"))
    expect refusal(signer.cancel(flight)) == "403 wrong_role"
    expect signer.depart_at(flight, 1, "noon").status() == 400
    expect signer.sign(flight, 1).status() == 201

    // It's the database that refuses a NUL.
    for reason in ["", "\u{0}"] { expect planner.cancel(flight, reason).status() == 400 }
    expect refusal(planner.sign(flight, 1)) == "409 already_signed"
    for reason in ["", "Fog"] {
      expect refusal(planner.cancel(flight, reason)) == "409 key_reused"
    }
  })
}

test "a draft that's refused for its fuel or its alternate uses up its key" {
  with_server(() => {
    (dee, _, flight) = flight_at(:ready_to_sign, in_days(4))
    for (key, wrong, expected) in [
      ("k1", draft(1).replace("6500", "6501"), "400 fuel_mismatch"),
      ("k2", draft(1).replace("KOAK", "KSFO"), "400 bad_alternate"),
    ] {
      drafter = with_key(dee, key)
      refused = drafter.post_draft(flight, wrong)
      expect refusal(refused) == expected and is_same(drafter.post_draft(flight, wrong), refused)
      expect refusal(drafter.reroute(flight)) == "409 key_reused"
    }

    accepted = with_key(dee, "k3").reroute(flight)
    expect accepted.status() == 201 and accepted.int_at("version") == 2
  })
}
