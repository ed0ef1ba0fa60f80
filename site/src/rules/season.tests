fn having_won(fixtures: [Fixture]) -> Season {
  Season { records: Map.of(fixtures, fixture => (Text(fixture.name), Record { best: 5 })) }
}

expect having_won([:heart, :groan]).next_to_win(:heart) == :meant
expect having_won([:heart, :eardrum]).next_to_win(:eardrum) == :groan
expect having_won(Fixture.all).next_to_win(:heart) is none
expect Cup.all.map(cup => having_won(Fixture.all[..11]).has_won(cup)) == [true, false, false]
