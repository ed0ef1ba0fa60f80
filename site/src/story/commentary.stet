// The voice on the wireless, for whom this is the greatest match ever played.
import ../rules/days { day_name }
import ../rules/game { Game }
import ../rules/occasion { Billing, Occasion }
import ../rules/parting { can_part }
import ../rules/team { Team }
import ./streets { street_of }
import ./traffic { vehicle }

// The choice goes by a word, so a move that's played again gets the same line. Each turn
// moves on to the next.
fn one_of(lines: [Text], word: Str, turn: Int = 0) -> Text {
  lines[(word.bytes.sum(byte => Int(byte)) + turn) % lines.size]
}

pub fn remark(billing: Billing, game: Game) -> Text {
  team = game.team()
  match game.phase() {
    :parting if game.cars_passed() == 0 =>
      announce(billing.occasion) + on_kick_off(street_of(billing.occasion, billing.word), team)
    :parting if not can_part(team.row) =>
      "{team.word()}! Magnificent, indivisible, and blocking the road."
    :parting => on_new_word(game)
    :running_on => on_parting(billing, game)
    :won => on_goal(billing, team)
    :dusk => "And from every doorstep, the final whistle. History will be kind to {team.word()}."
  }
}

fn announce(occasion: Occasion) -> Text {
  match occasion {
    :cup(_) => ""
    :day(date) => "{day_name(date)}! "
    :friendly(_) => "A friendly, in name only. "
  }
}

fn on_kick_off(street: Str, team: Team) -> Text {
  (word, star) = (team.word(), team.carrier().shirt())
  one_of(
    [
      "Welcome to {street}, where {word} line up and young {star} carries the hopes of a nation.",
      "They have come from as far as the next street to see {word}. The ball is with {star}.",
      "{street}. The very name is a hymn. {star} puts a foot on the ball, and the world holds still.",
    ],
    word,
  )
}

fn on_parting(billing: Billing, game: Game) -> Text {
  car = game.cars_passed() - 1
  (far, near) = (game.word_on(car, :far), game.word_on(car, :near))
  passer = vehicle(billing, game.evening, car)
  opening = one_of(
    [
      "{far} one way, {near} the other! Moses himself never did it neater,",
      "{far} and {near}! You simply cannot teach that,",
      "They open like a theatre curtain, {far} and {near},",
      "Oh, {far}! Oh, {near}! Grown men are weeping at the bus stop,",
      "It's {far}, it's {near}, it's poetry on a kerbstone,",
      "{far} to the shops, {near} to the wall, a guard of honour,",
    ],
    billing.occasion.key(),
    turn: car,
  )

  "{opening} and {passer.title} {passer.manner}."
}

fn on_new_word(game: Game) -> Text {
  (before, after) = (game.teams[game.teams.size - 2], game.team())
  run = on_run(after, after.ball - before.ball)
  if game.cars_to_come() == 1 { return "{run} It is now or it is bath time." }
  (off, on) = before.substitution(after) else return run
  farewell = one_of(
    [
      "who leaves to a standing ovation",
      "who has a stitch",
      "whose mum wants a word",
      "who retires to write a memoir",
      "who has seen an interesting dog",
    ],
    before.word(),
  )

  "{run} {on.shirt()} is on for {off.shirt()}, {farewell}."
}

fn on_run(team: Team, gain: Int) -> Text {
  (word, star) = (team.word(), team.carrier().shirt())
  if gain < 0 {
    return "{word}, and {star} goes backwards, as the tide does before the flood."
  }

  if gain == 0 {
    return "{word}, and {star} holds it up with the patience of a cathedral."
  }

  if gain == 1 {
    return "{word}! {star} gains a yard, and empires have been built on less."
  }

  one_of(
    [
      "{word}! {star} goes past two of them like a rumour!",
      "{word}! {star} surges on, socks down, immortal!",
      "{word}! Two places for {star}, and the drain cover never saw it coming!",
    ],
    word,
  )
}

fn on_goal(billing: Billing, team: Team) -> Text {
  (street, word, star) =
    (street_of(billing.occasion, billing.word), team.word(), team.carrier().shirt())
  prize = if billing.occasion is :cup(_) { "the cup" } else { "the glory" }
  one_of(
    [
      "{word}! {star} has done it! They will speak of this in {street} until at least Thursday!",
      "{word}! Between the jumpers and into legend! Somebody give {star} a knighthood, or a biscuit!",
      "{word}! Ring the bells! Wake the baby! {star} has brought {prize} home to {street}!",
    ],
    word,
  )
}
