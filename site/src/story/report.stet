// A won match as plain text, to send to a friend.
import ../rules/fixtures { Fixture }
import ../rules/game { Game }
import ./signs { signs_of }

pub fn words_played(game: Game) -> Text { game.teams.map(team => team.word()).join(" → ") }

pub fn match_report(fixture: Fixture, game: Game) -> Text {
  cars = game.cars_passed()
  """
    Car Coming Through: {fixture.street}
    {words_played(game)}
    Won in {cars} cars, {fixture.against_par(cars)}. Now open:
    {signs_of(game).map(sign => sign.wording()).join("\n")}
    """
}
