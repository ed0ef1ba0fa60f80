// The match of the day.
import time { Date }

// The file has a line for each week, and goes round again after its last. It's written out so that
// a change to the word list needn't move any other day's word. days.tests checks every one.
const rota_text: Str = embed "days.txt"
const rota = rota_text.words().list()
const first_monday = Date { year: 2027, month: 1, day: 4 }

const days_on_offer = 7
const weekdays = ["Monday", "Tuesday", "Wednesday", "Thursday", "Friday", "Saturday", "Sunday"]

pub fn word_of_the_day(day: Date) -> Text {
  rota[time.days_between(first_monday, day).floor_mod(rota.size)]
}

// Today, and then the six days before.
pub fn recent_days(today: Date) -> List<Date> {
  List.filled_by(days_on_offer, age => age).filter_map(age => today.plus_days(-age))
}

// As in "Monday 11 January".
pub fn day_name(day: Date) -> Text {
  "{weekdays[day.weekday() - 1]} {day.day} {time.month_names[day.month - 1]}"
}
