part of game

// A row says where the ball is, since its child only stands in one place.
proof fn the_same_moves_make_the_same_teams(game: Game, again: Game) {
  require again.teams[0] == game.teams[0] and again.moves().is_prefix_of(game.moves())
  claim again.partings.is_prefix_of(game.partings) and again.teams.is_prefix_of(game.teams)

  prove again.teams.size <= game.teams.size and again.partings.size <= game.partings.size
  prove every car, sides in again.partings { sides == game.partings[car] }
  prove every car, team in again.teams { team.row == game.teams[car].row }
}

// The match's next move was legal when it was played, so a replay can't stop at it.
proof fn a_replay_goes_all_the_way(game: Game, again: Game) {
  require again.evening == game.evening
  require again.teams[0] == game.teams[0] and again.moves().is_prefix_of(game.moves())
  require if game.moves().get(again.moves().size) is some(next) { not again.is_legal(next) }
  claim again == game

  the_same_moves_make_the_same_teams(game, again)
}
