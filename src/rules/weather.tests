test "a report is valid up to the instant that it expires, and not at that instant" {
  expires_at = Moment.from_seconds(1_000)
  expiries: Expiries = Map.of_pairs([("KSEA", expires_at)])
  expect status(expiries, "KSEA", expires_at - 1us) == :valid
  expect status(expiries, "KSEA", expires_at) == :expired
  expect status(expiries, "KSFO", expires_at - 1h) == :missing
}
