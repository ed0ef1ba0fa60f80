import ./helpers { having_won, january, played, wander }
import ./model { listed }

expect having_won([:heart, :groan]).next_to_win(:heart) == :meant
expect having_won([:heart, :eardrum]).next_to_win(:eardrum) == :groan
expect having_won(Fixture.all).next_to_win(:heart) is none
expect Cup.all.map(cup => having_won(Fixture.all[..11]).has_won(cup)) == [true, false, false]

test "a match that ends at dusk isn't a win, and a goal after the last car is" {
  six_cars = "HEART HE+ART OTHER OR+THE THERE THE+RE OTHER OR+THE THERE THE+RE OTHER OR+THE"
  var season = Season {}
  season.record(:cup(:heart), played("{six_cars} HEART"), january(11))
  expect season.game(:cup(:heart)).phase() == :dusk and season.best(:cup(:heart)) is none
  season.record(:cup(:heart), played("{six_cars} EARTH"), january(11))
  expect season.best(:cup(:heart)) == 6
}

test "a season's matches come back from its saved text" (seed: u64, evenings: [Evening; 3]) {
  words = listed(:everyday)
  left = [Fixture.shame, :heater, :nearest].map(fixture => {
    stages = wander(fixture, seed, words, evening: evenings[Int(fixture.cup)])
    (fixture, copy stages[Int(seed % 13) % stages.size])
  })

  var season = Season {}
  for (fixture, game) in left { season.record(:cup(fixture), game, january(11)) }
  loaded = json.decode<Season>(json.encode(season))
  expect loaded == season
  for (fixture, game) in left { expect loaded.game(:cup(fixture)) == game }
}
