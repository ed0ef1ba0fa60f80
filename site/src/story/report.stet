// A won match as plain text, to send to a friend.
import ../rules/game { Game }
import ../rules/occasion { Billing, against_par }
import ./signs { signs_of }
import ./streets { street_of }

pub fn words_played(game: Game) -> Text { game.teams.map(team => team.word()).join(" → ") }

pub fn match_report(billing: Billing, game: Game) -> Text {
  cars = game.cars_passed()
  """
    Car Coming Through: {street_of(billing.occasion, billing.word)}
    {words_played(game)}
    Won in {cars} cars, {against_par(cars, billing.par)}. Now open:
    {signs_of(game).map(sign => sign.wording()).join("\n")}
    """
}
