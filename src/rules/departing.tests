import ./samples { noon, signed_by }

expect depart(signed_by([:dispatcher, :captain]), 3, none, noon + 1h) == noon + 1h

test "the version and its signatures are judged before the time" {
  stated = each(noon - 1h, noon, noon + 9h)
  seats: List<Seat> = each([], [:dispatcher], [:captain])
  expect depart(signed_by(seats), 2, stated, noon) fails :superseded
  expect depart(signed_by(seats), 3, stated, noon) fails :not_released
  expect depart(signed_by([:dispatcher, :captain]), 2, stated, noon) fails :superseded
}

test "a flight leaves between its later signature and now, whenever it was due" {
  var current = signed_by([:dispatcher, :captain])
  current.signatures[each(0, 1)].signed_at = noon + 30m
  now = noon + 50h
  for stated in [noon + 30m, current.terms.departs_at, now] {
    expect depart(current, 3, stated, now) == stated
  }

  expect depart(current, 3, noon + 30m - 1us, now) fails :before_a_signature
  expect depart(current, 3, now + 1us, now) fails :in_the_future
}
