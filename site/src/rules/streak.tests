test "the streaks are those that can be read off any ten days of a calendar" {
  pattern = each(0..1 << 10)
  calendar = List.filled_by(10, day => if (pattern >> day) & 1 == 1 { "W" } else { "." }).join("")
  won = Set.of([3, 9, 0, 6, 1, 8, 4, 7, 2, 5].filter(day => calendar[day] == 'W'))
  expect calendar.split('.').list().map(run => run.size).max() == longest(won)

  // A clock that has been put back leaves wins after today.
  for today in 0..10 {
    so_far = calendar[..today + Int(calendar[today] == 'W')]
    expect so_far.split('.').list().last()?.size == current(won, today)
  }
}
