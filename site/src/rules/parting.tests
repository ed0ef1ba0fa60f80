import ./team { Team }

const friend = Team("FRIEND").row

fn signs(word: Str, vocabulary: Vocabulary) -> List<Text> {
  row = Team(word).row
  partings(row, vocabulary).map(sides => "{word_on(row, sides, :far)} {word_on(row, sides, :near)}")
}

expect is_parting(friend, [:far, :near, :far, :near, :far, :near])
expect is_parting(friend, [:near, :far, :near, :far, :near, :far])

test "both pavements have to spell something" {
  // FIEND is a word, but R isn't.
  expect not is_parting(friend, [:far, :near, :far, :far, :far, :far])
  expect not is_parting(friend, [:near, :far, :near, :near, :near, :near])
  expect not is_parting(friend, List.filled(6, each(Side.far, Side.near)))
}

test "everyone has to jump" {
  // FIN and RE would leave the D behind.
  expect not is_parting(friend, [:far, :near, :far, :near, :far])
}

expect signs("FRIEND", :everyday) == ["FIN RED"]
expect signs("FRIEND", :generous) == ["FIND RE", "FIN RED", "FEN RID"]
expect signs("JUMPY", :generous).is_empty()
