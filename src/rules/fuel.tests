fn usual() -> Components {
  Map.of_pairs([("taxi", 200), ("trip", 5_000), ("reserve", 1_300)])
}

expect Fuel(6_500, usual()).total_kg == 6_500

test "a total that's one kilogram out is refused" {
  expect Fuel(each(6_499, 6_501), usual()) fails Mismatch { sum_kg: 6_500 }
}

expect Fuel(1, Map()) fails Mismatch { sum_kg: 0 }

test "the order of the components doesn't matter" {
  reordered: Components = Map.of_pairs([("reserve", 1_300), ("taxi", 200), ("trip", 5_000)])
  expect Fuel(6_500, reordered) == Fuel(6_500, usual())
}
