import ./team { Letter }
import ./words { Vocabulary }

fn run_on(before: Team, word: Str, ball: Int) -> Team { line_up(before, cast(before, word, ball)) }

test "a team runs on with one bystander, or with none" {
  expect run_on(Team("FRIEND"), "REFINE", 2).ball == 2
  expect run_on(Team("HEART"), "SHARE", 1).ball == 1
  expect run_on(Team("FRIEND"), "FINDER", 0).word() == "FINDER"
}

expect run_on(Team("FRIEND"), "DEFEAT", 2) fails Foul.two_swaps
expect run_on(Team("FRIEND"), "DINNER", 0) fails Foul.ball_left_behind
expect run_on(Team("FRIEND"), "RIFEND", 2) fails Foul.not_a_word
expect run_on(Team("FRIEND"), "FRIEND", 0) fails Foul.same_word
expect run_on(Team("FRIEND"), "FRIED", 0) fails Miscounted {}

test "the ball moves two places at most, either way" {
  expect run_on(Team("HEART"), "LATHE", 3) fails Foul.out_of_reach
  lathe = Team { ..Team("LATHE"), ball: 3 }
  expect run_on(lathe, "WHALE", 1).ball == 1
  expect run_on(lathe, "HEART", 0) fails Foul.out_of_reach
}

test "the ball can't be slipped to a child with the same letter" {
  [s, h, a, m, e] = Team("SHAME").row else panic("SHAME has five letters")
  twin = newcomer('S', [s])
  expect line_up(Team("SHAME"), [m, a, s, h, e]) fails Foul.not_a_word
  expect line_up(Team("SHAME"), [h, a, m, e, twin]) fails Foul.ball_left_behind
  ashes = line_up(Team("SHAME"), [a, s, h, e, twin])
  expect ashes.ball == 1 and not ashes.has_scored()
  expect line_up(Team("SHAME"), [a, s, h, e, s]) fails Miscounted {}
}

test "a cast spells its word with as few bystanders as it can" (from: u16, to: u16) {
  words = Vocabulary.everyday.words_of_length(4)
  team = Team(words[Int(from) % words.size])
  word = words[Int(to) % words.size]
  row = cast(team, word, word.bytes.find(team.carrier().letter) else 0)
  expect spell(row) == word

  var missing: List<Letter> = letters_of(word)
  for child in team.row {
    if missing.find(child.letter) is some(at) { _ = missing.remove(at) }
  }

  expect row.count(child => not team.row.has(child)) == missing.size
}
