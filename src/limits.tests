// The limits on what a request may hold. test/largest_inputs.py sends the largest that fit.
import json
import keys
import server/scenarios
import ./desk { draft, flight_at, hire, in_days, post_account, refuses, with_server }

with scenarios
with Keys, keys.KeyChecks = desk.fake_keys()

test "a name and a flight's number are limited in characters, and a report in bytes" {
  with_server(() => {
    (dee, cal) = (hire("dee", "dispatcher"), hire("cal", "captain"))
    two_bytes = "\u{e9}"
    expect post_account(two_bytes.repeat(100), "captain").status() == 201
    expect refuses(post_account(two_bytes.repeat(101), "captain"), "name")

    expect dee.post_flight(cal, in_days(4), number: two_bytes.repeat(40)).status() == 201
    expect refuses(dee.post_flight(cal, in_days(4), number: two_bytes.repeat(41)), "number")

    longest = two_bytes.repeat(5_000)
    expect dee.enter_weather("KSEA", in_days(5), report: longest).status() == 201
    expect refuses(dee.enter_weather("KSEA", in_days(5), report: longest + "x"), "report")
  })
}

fn with_waypoints(via: [Text]) -> Text { draft(1).replace(`["OED","BDEGA4"]`, json.encode(via)) }

fn with_fuel(total_kg: Int, components: [(Text, Int)]) -> Text {
  fuel = json.object().put("total_kg", total_kg).put("components", Map.of_pairs(components))
  usual = `{"total_kg":6500,"components":{"taxi":200,"trip":5000,"reserve":1300}}`
  draft(1).replace(usual, fuel.finish())
}

test "a draft whose waypoints or fuel don't fit is refused, with the field at fault" {
  with_server(() => {
    (dee, _, flight) = flight_at(:ready_to_sign, in_days(4))
    for (body, field) in [
      (with_waypoints(List.filled(501, "OED")), "route.via"),
      (with_waypoints(["oed"]), "route.via[0]"),
      (with_fuel(51, List.filled_by(51, i => ("part_{i}", 1))), "fuel.components"),
      (with_fuel(6_500, [("Trip", 6_500)]), "fuel.components.Trip"),
      (with_fuel(0, [("trip", 0)]), "fuel.total_kg"),
      (with_fuel(1_000_001, [("trip", 1_000_000), ("taxi", 1)]), "fuel.total_kg"),
    ] {
      expect refuses(dee.post_draft(flight, body), field)
      expect dee.page(flight).int_at("flight.version") == 1
    }
  })
}
