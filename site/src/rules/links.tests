import ./fixtures { Fixture }
import ./helpers { january }

fn read_on(day: Int, link: Str) -> Occasion? { read_link(link, Season {}, january(day)) }

expect [11, 17].all(day => read_on(day, "2027-01-11/ORBIT") == :day(january(11)))
expect [10, 18].all(day => read_on(day, "2027-01-11/ORBIT") == :friendly("ORBIT"))
expect read_on(11, "2027-01-11/TENOR") == :friendly("TENOR")
expect read_on(11, "player") == :friendly("PLAYER")

expect ["2027-02-30/ORBIT", "/ORBIT", "2027-01-11/ORBIT/", "PLAY ER", "<b>"].all(
  link => read_on(11, link) is none
)

test "a link reads back as its match" {
  season = Season {}
  cups = Fixture.all.map(it => Occasion.cup(it))
  for occasion in cups
      + recent_days(january(11)).map(it => Occasion.day(it))
      + [:friendly("TENOR")] {
    expect read_on(11, link_to(season.bill(occasion))) == occasion
  }
}

test "a day's link that's cut short anywhere is damaged, even if it still ends in a word" {
  link = "2027-01-17/TENANTS"
  expect read_on(17, link) == :day(january(17))
  for end in 1..link.size { expect read_on(17, link[..end]) is none }
}
