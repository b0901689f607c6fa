test "minutes in a row make one period, and all the periods are added up" {
  var gaps = Gaps.new()
  for now, is_uncovered in [true, true, false, true, false, false, true] {
    gaps.record(now, is_uncovered)
  }

  expect gaps.periods.map(period => (period.start, period.end)) == [(0, 2), (3, 4), (6, 7)]
  expect gaps.minutes() == 4
}
