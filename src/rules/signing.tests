import ./samples { captain_id, good_weather, noon, signed_by }

const captain = Signer { id: captain_id, seat: :captain }
const dispatcher = Signer { id: 2, seat: :dispatcher }

test "either may sign first" {
  expect sign(signed_by([]), 3, each(captain, dispatcher), good_weather(), noon).signed_at == noon
}

expect sign(signed_by([:captain]), 3, dispatcher, good_weather(), noon)
  == Signature { seat: :dispatcher, signer_id: 2, signed_at: noon }

expect sign(
  signed_by([]),
  3,
  Signer { id: 8, seat: :captain },
  good_weather(),
  noon,
) fails :not_their_flight

expect sign(signed_by([]), 2, captain, good_weather(), noon) fails :superseded
expect sign(signed_by([]), 3, captain, good_weather(), noon + 2h) fails :departure_passed
expect sign(signed_by([:captain]), 3, captain, good_weather(), noon) fails :already_signed

test "one airport's weather stops both signers" {
  airport: Airport = each("KSEA", "KSFO", "KOAK")
  signer = each(captain, dispatcher)
  var expiries = good_weather()
  expiries[airport] = noon
  expect sign(signed_by([]), 3, signer, expiries, noon) fails Refusal.weather_expired(_)

  _ = expiries.swap_remove(airport)
  expect sign(signed_by([]), 3, signer, expiries, noon) fails Refusal.weather_missing(_)
}
