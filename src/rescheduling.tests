import keys
import server/scenarios { wait }
import ./desk { all_sign, at, flight_at, hire, in_days, refusal, with_key, with_server }

with scenarios
with Keys, keys.KeyChecks = desk.fake_keys()

test "another captain means a new version, which only they can sign as captain" {
  with_server(() => {
    (dee, cal, flight) = flight_at(:released)
    kim = hire("kim", "captain")

    expect dee.assign(flight, kim).int_at("version") == 2
    second = kim.release(flight, 2)
    expect second.int_at("captain_id") == kim.id and second.int_at("signatures.size") == 0
    expect second.json_at("fuel") == kim.release(flight, 1).json_at("fuel")
    expect cal.sign(flight, 2).status() == 404 and kim.sign(flight, 2).status() == 201
  })
}

test "a captain who's taken off a flight only gets their retry's reply, until it's given back" {
  with_server(() => {
    (dee, cal, flight) = flight_at(:half_signed, in_days(4))
    k1 = with_key(cal, "k1")
    signed = k1.sign(flight, 1)
    expect signed.status() == 201

    expect dee.assign(flight, hire("kim", "captain")).status() == 200
    expect cal.release(flight, 1).status() == 404
    retried = k1.sign(flight, 1)
    expect retried.status() == 201 and retried.body == signed.body

    expect dee.assign(flight, cal).int_at("version") == 3
    expect cal.page(flight).json_at("blockers")
      == `[{"reason":"unsigned","seat":"dispatcher"},{"reason":"unsigned","seat":"captain"}]`

    first = cal.release(flight, 1)
    expect first.int_at("signatures.size") == 2
    for i in 0..2 { expect first.json_at("signatures.{i}.is_void") == "true" }
  })
}

test "a late flight can be signed again once it has a new time" {
  with_server(() => {
    (dee, cal, flight) = flight_at(:half_signed)
    wait(3h)
    expect refusal(dee.assign(flight, hire("kim", "captain"))) == "400 in_the_past"

    expect dee.move(flight, "12:45").text_at("departs_at") == at("12:45")
    expect cal.release(flight, 1).text_at("departs_at") == at("12:00")
    all_sign([dee, cal], flight, 2)
  })
}

test "no version is made if nothing changes, or if there's no release yet" {
  with_server(() => {
    (dee, cal, flight) = flight_at(:drafted)
    expect dee.assign(flight, cal).int_at("version") == 1
    expect dee.move(dee.add_flight(cal), "14:00").int_at("version") == 0
    expect refusal(dee.assign(flight, dee)) == "400 not_a_captain"
    expect refusal(cal.move(flight, "14:00")) == "403 wrong_role"
  })
}
