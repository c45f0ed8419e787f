type Small = Int where 0 <= it <= 40

test "a total is the number of minutes that are in any of its parts" (drawn: List<(Small, Small)>) {
  parts = drawn.map(((start, more)) => Span { start, end: start + more + 1 })
  var minutes = Set<Int>()
  for part in parts {
    for minute in part.start..part.end { minutes.add(minute) }
  }

  expect total(parts) == length(minutes.size)
}
