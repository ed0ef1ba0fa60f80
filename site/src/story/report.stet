// A won match as plain text, to send to a friend.
import ../rules/days { day_name }
import ../rules/game { Game }
import ../rules/links { link_to }
import ../rules/occasion { Billing, against_par }
import ./signs { signs_of }
import ./streets { street_of }

pub fn words_played(game: Game) -> Text { game.teams.map(team => team.word()).join(" → ") }

// As in "2 cars, on par, on a winter evening".
pub fn score(billing: Billing, won: Game) -> Text {
  cars = won.cars_passed()
  winter = if won.evening == :winter { ", on a winter evening" } else { "" }
  "{cars} cars, {against_par(cars, billing.par)}{winter}"
}

// `address` is the page's own.
pub fn match_report(billing: Billing, game: Game, streak: Int, address: Str) -> Text {
  outcome = "Won in {score(billing, game)}."
  link = "{address}#{link_to(billing)}"

  // The friend has the same match to play, so this gives none of its moves away.
  if billing.occasion is :day(date) {
    return """
      Car Coming Through: {day_name(date)} {date.year}
      {billing.word}
      {outcome} Streak: {streak}.
      {link}
      """
  }

  """
    Car Coming Through: {street_of(billing.occasion, billing.word)}
    {words_played(game)}
    {outcome} Now open:
    {signs_of(game).map(sign => sign.wording()).join("\n")}
    {link}
    """
}
