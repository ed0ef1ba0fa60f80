// What follows the # in a link to a match, as in PLAYER or 2027-01-11/ORBIT.
import time { Date }
import ./days { recent_days, word_of_the_day }
import ./kick_off { tidy }
import ./occasion { Billing, Occasion }
import ./season { Season }

pub fn link_to(billing: Billing) -> Text {
  if billing.occasion is :day(date) { "{date}/{billing.word}" } else { billing.word }
}

// The match that the link stands for in the reader's season, or none if it's damaged.
pub fn read_link(link: Str, season: Season, today: Date) -> Occasion? {
  (first, rest) = link.cut('/')
  word = tidy(rest else first)
  if not word.bytes.all(byte => byte is 'A'..='Z') { return none }
  if rest is not none {
    day = try Date.parse(first)
    if word.size != word_of_the_day(day).size { return none }

    // If the list has changed, the reader's day may have another word than the sender's had.
    if recent_days(today).has(day) and season.word(:day(day)) == word { return :day(day) }
  }

  Occasion.for_word(word)
}
