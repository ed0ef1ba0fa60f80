import ./fixtures { Fixture }
import ./helpers { january }
import ./kick_off { listed_par }
import ./model { listed }

expect recent_days(january(11)) == [11, 10, 9, 8, 7, 6, 5].map(january)
expect recent_days(january(2)).map(day_name)[1..3] == ["Friday 1 January", "Thursday 31 December"]

// If this fails after a change to the word list, replace just the words that it names.
test "every day's word is an everyday one that can kick off, and is no cup's" {
  (everyday, cups) = (listed(:everyday), Fixture.all.map(it => it.kick_off()))
  expect rota.filter(it => not everyday.has(it) or listed_par(it) is none or cups.has(it)) == []
}

test "for three years from any start, each day has its size and no word comes twice in 365 days" {
  start =
    each(january(11), Date { year: 1969, month: 6, day: 1 }, Date { year: 9990, month: 2, day: 28 })
  days = List.filled_by(1096, i => Date.from_day_number(start.day_number() + i))
  words = days.map(word_of_the_day)
  expect rota.size % 7 == 0 and rota.size + 365 <= days.size  // So these stand for every date.
  for i, day in days {
    expect words[i].size == [5, 5, 6, 6, 6, 7, 7][day.weekday() - 1]
    expect not words[max(0, i - 365)..i].has(words[i])
  }
}
