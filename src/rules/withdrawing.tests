import ./release { Seat }
import ./samples { captain_id, noon, signed_by }

test "a signer takes back their own signature, however late it is" {
  var signed = signed_by([:dispatcher, :captain])
  signed.signatures[0].signer_id = 2
  now = noon + each(0s, 2h, 50h)
  for (seat, signer_id) in [(Seat.dispatcher, 2), (Seat.captain, captain_id)] {
    expect withdraw(signed, 3, signer_id, now)
      == Withdrawal { seat, signer_id, signed_at: noon, withdrawn_at: now }
  }
}

test "a clock that has gone back doesn't hold anyone to their signature" {
  expect withdraw(signed_by([:captain]), 3, captain_id, noon - 1h).withdrawn_at == noon - 1h
}

test "someone who hasn't signed is told so, on any version" {
  seats: List<Seat> = each([], [:captain], [:dispatcher, :captain])
  expect withdraw(signed_by(seats), each(3, 4), captain_id + 1, noon) fails :not_signed
}

expect withdraw(signed_by([:captain]), 4, captain_id, noon) fails :superseded
