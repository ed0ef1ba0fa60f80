// Runs of days whose matches were won on their own dates. A day here is a date's number.

// `length` days in a row were won, ending with `last`, and the one before them wasn't.
spec fn is_run(won: Set<Int>, last: Int, length: Int) -> Bool {
  length >= 0
    and not won.has(last - length)
    and every day in last - length + 1..=last { won.has(day) }
}

fn run_ending(won: Set<Int>, last: Int) -> Int {
  claim is_run(won, last, result)

  var length = 0
  while won.has(last - length) { length += 1 }
  length
}

// Today's match may be still to come, so a run that ended yesterday counts.
pub fn current(won: Set<Int>, today: Int) -> Int {
  claim is_run(won, if won.has(today) { today } else { today - 1 }, result)

  max(run_ending(won, today), run_ending(won, today - 1))
}

pub fn longest(won: Set<Int>) -> Int {
  var length = 0
  for day in won {
    if not won.has(day + 1) { length = max(length, run_ending(won, day)) }
  }

  length
}
