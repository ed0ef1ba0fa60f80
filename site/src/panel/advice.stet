// The sentence that says how a move is coming along.
import ../drafts/huddle { Huddle }
import ../drafts/jumps { Jumps }
import ../rules/game { Game }
import ../rules/lineup { Foul, foul_in, is_in_reach }
import ../rules/parting { can_part }
import ../rules/team { Team }
import ../rules/words { is_word }

pub fn for_parting(jumps: Jumps) -> Text {
  if not jumps.is_started() {
    return "Send each child up or down. They keep their order, and both pavements must spell a word."
  }

  if jumps.in_road() > 0 {
    return "{jumps.in_road().with_noun("child is", "children are")} still in the road."
  }

  (far, near) = (jumps.letters_on(:far), jumps.letters_on(:near))
  if far.is_empty() or near.is_empty() { return "Each pavement needs a word of its own." }
  match (is_word(far), is_word(near)) {
    (true, true) => "Two good words, and the road is clear."
    (false, true) => "{far} isn't in the word list."
    (true, false) => "{near} isn't in the word list."
    (false, false) => "Neither {far} nor {near} is in the word list."
  }
}

pub fn for_running_on(game: Game, huddle: Huddle) -> Text {
  before = game.team()
  row = huddle.finished() else return "Tap or type a new word, with one bystander if you like."

  // The reason is the word's and not the row's, since a typist doesn't choose who wears a letter.
  if foul_in(before, row) is some(foul) { return explain(foul, huddle.pattern(), before) }

  ball = row.find(before.carrier()) else panic("a huddle is fair whenever its word can be")
  after = Team { row, ball }
  if after.has_scored() { return "That puts the ball at the end of the word. Shoot!" }
  progress = describe_gain(after.ball - before.ball)
  if game.cars_to_come() == 0 {
    "{progress}, but that was the last car, so only a goal will do."
  } else if not can_part(row) {
    "{progress}, but {after.word()} won't split for the next car."
  } else {
    "{progress}."
  }
}

// The places that the ball may reach without gaining ground, and then the forward ones.
pub fn places_in_reach(team: Team) -> (Text, Text) {
  places = List.filled_by(team.row.size, place => place).filter(place => is_in_reach(team, place))
  (any_of(places.filter(it => it <= team.ball)), any_of(places.filter(it => it > team.ball)))
}

// As in "1, 2 or 3".
fn any_of(places: [Int]) -> Text {
  var text = ""
  for i, place in places {
    if i > 0 {
      text.add(if i == places.size - 1 { " or " } else { ", " })
    }

    text.add("{place + 1}")
  }

  text
}

fn describe_gain(places: Int) -> Text {
  if places == 0 { return "The ball stays where it is" }
  verb = if places > 0 { "gains" } else { "drops back" }
  "The ball {verb} {places.abs().with_noun("place", "places")}"
}

fn explain(foul: Foul, word: Str, team: Team) -> Text {
  match foul {
    :ball_left_behind => "{team.carrier().shirt()} has the ball, and can't be swapped."
    :two_swaps => "Only one bystander can come on for each car."
    :not_a_word => "{word} isn't in the word list."
    :same_word => "They were {word} before. It has to be a new word."
    :out_of_reach => "{word} is a word, but the ball can only move two places for each car."
  }
}
