import ./samples { noon, signed_by, terms }

expect next_version(none, terms()) == Release { version: 1, terms: terms(), signatures: [] }
expect next_version(signed_by([:captain]), terms()) is none

test "any change makes a new version that nobody has signed" {
  var changed = terms()
  match each(0..7) {
    0 => changed.route.origin = "KBFI"
    1 => changed.route.via = ["BDEGA4", "OED"]
    2 => changed.route.destination = "KSJC"
    3 => changed.alternate = "KSJC"
    4 => changed.fuel = Fuel(5_200, Map.of_pairs([("taxi", 300), ("trip", 4_900)]))
    5 => changed.captain_id = 8
    else => changed.departs_at = noon + 3h
  }

  expect next_version(signed_by([:dispatcher, :captain]), changed)
    == Release { version: 4, terms: changed, signatures: [] }
}

expect terms().airports() == ["KSEA", "KSFO", "KOAK"]
expect Terms { ..terms(), alternate: "KSEA" }.airports() == ["KSEA", "KSFO"]

expect signed_by([:captain, :dispatcher]).is_fully_signed()
expect not signed_by([:captain, :captain]).is_fully_signed()
