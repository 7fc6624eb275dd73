// Counts all but one of a storm's duplicates at once, and says whether a later one completes it.
fn is_storm_after(delay: Duration) -> Bool {
  var storms = Storms.new()
  began = Clock.monotonic()
  for _ in 0..99 { expect not storms.count_duplicate("U1", began) }
  storms.count_duplicate("U1", began + delay)
}

test "a storm's duplicates all come within a minute of the first" {
  expect is_storm_after(59_999ms) and not is_storm_after(1m)
}
