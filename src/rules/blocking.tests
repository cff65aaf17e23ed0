import ./samples { captain_id, good_weather, noon, signed_by }
import ./signing { Signer }

expect blockers(:scheduled, noon + 2h, none, Map(), noon) == [:no_release]
expect blockers(:scheduled, noon, none, Map(), noon) == [:departure_passed, :no_release]

expect blockers(:scheduled, noon + 2h, signed_by([:dispatcher, :captain]), Map(), noon + 3h)
  .is_empty()

test "everything that blocks a flight is listed together" {
  expiries: Expiries = Map.of_pairs([("KSEA", noon + 1h), ("KOAK", noon)])
  expect blockers(:scheduled, noon + 2h, signed_by([:dispatcher]), expiries, noon) == [
    :weather_missing(At { airport: "KSFO" }),
    :weather_expired(At { airport: "KOAK" }),
    :unsigned(For { seat: :captain }),
  ]
}

test "the captain can sign just when nothing but their signature is listed" {
  current = signed_by([:dispatcher])
  now = noon + each(0s, 1h - 1us, 1h, 2h)
  var expiries = good_weather()
  _ = expiries.swap_remove(each("KSEA", "KSFO", "KOAK", "KJFK"))

  signer = Signer { id: captain_id, seat: :captain }
  can_sign = {
    _ = signing.sign(current, 3, signer, expiries, now)
    true
  } catch _ {
    false
  }

  listed = blockers(:scheduled, current.terms.departs_at, current, expiries, now)
  expect can_sign == (listed == [:unsigned(For { seat: :captain })])
}

test "each airport is warned of once, in the order origin, destination, alternate" {
  (destination, alternate, expected) = each(
    ("KSFO", "KOAK", "KSEA KSFO KOAK"),
    ("KOAK", "KSFO", "KSEA KOAK KSFO"),
    ("KSFO", "KSEA", "KSEA KSFO"),
    ("KSEA", "KOAK", "KSEA KOAK"),
  )

  var current = signed_by([:captain, :dispatcher])
  current.terms.route.destination = destination
  current.terms.alternate = alternate
  expect warnings(:scheduled, current, good_weather(), noon + 1h)
    == expected.words().map(airport => Warning.weather_expired(At { airport }))
}
