import tzdata

fn in_berlin(day: Str, starts: Str, ends: Str) -> Span {
  span_of(
    tzdata.load("Europe/Berlin") else never,
    Date.parse(day) else never,
    TimeOfDay.parse(starts) else never,
    TimeOfDay.parse(ends) else never,
  )
}

test "hours are read on the workplace's clock" {
  span = in_berlin("2027-03-02", "09:10", "17:25")
  expect spans.moment_of(span.start) == time.parse("2027-03-02T08:10:00Z")
  expect span.length() == 8 * 60 + 15
}

test "a shift may run overnight, for up to 24 hours" {
  expect in_berlin("2027-03-02", "22:00", "06:00").length() == 8 * 60
  expect in_berlin("2027-03-02", "08:00", "08:00").length() == 24 * 60
}

test "a night has its true length when the clocks change" {
  expect in_berlin("2027-03-27", "22:00", "06:00").length() == 7 * 60
  expect in_berlin("2027-10-30", "22:00", "06:00").length() == 9 * 60
  expect in_berlin("2027-10-30", "22:00", "02:30").length() == 4 * 60 + 30
  expect in_berlin("2027-03-27", "22:00", "02:30") fails e and e.message.contains("skip")
  expect in_berlin("2027-10-30", "08:00", "08:00") fails e and e.message.contains("24 hours")
}

test "the ends of the calendar, and a shift of under a minute, are refused" {
  expect in_berlin(each("0000-01-01", "9999-12-31"), "22:00", "06:00") fails _
  expect in_berlin("2027-03-02", "09:00:10", "09:00:20") fails _
}

test "in every zone, a shift's clock agrees with the zone's rules around each change" {
  new_year = time.parse("2027-01-01T00:00:00Z") else never
  for name in tzdata.names() {
    place = tzdata.load(name) else never
    spring = place.next_change(new_year) else new_year
    for change in [spring, place.next_change(spring) else spring].map(minute_of) {
      for start in [-longest_shift, -61, -1, 0, 1, 59, 119].map(later => change + later) {
        clock = clock_for(place, Span { start, end: start + longest_shift })
        for minute in [start, start + 1, start + longest_shift - 1, start + longest_shift] {
          expect LocalTime { date: clock.day_at(minute), time: clock.time_at(minute) }
            == place.to_local(moment_of(minute))
          expect clock.suffix_at(minute)
            == match place.to_moment(place.to_local(moment_of(minute))) {
              :ambiguous(first, _) if first == moment_of(minute) => " (old time)"
              :ambiguous(_, _) => " (new time)"
              else => ""
            }
        }
      }
    }
  }
}
