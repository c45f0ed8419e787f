type Small = Int where 0 <= it <= 40

test "a total is the number of minutes that are in any of its stretches" (
  drawn: List<(Small, Small)>,
) {
  stretches = drawn.map(((start, more)) => Span { start, end: start + more + 1 })
  var minutes = Set<Int>()
  for span in stretches {
    for minute in span.start..span.end { minutes.add(minute) }
  }

  expect total(stretches) == length(minutes.size)
}
