import ../rules/team { letters_of }

fn typed(team: Team, letters: Str) -> Huddle {
  var huddle = Huddle(team)
  for letter in letters_of(letters) { huddle.type_letter(letter) }
  huddle
}

test "typing calls on the team first, and then on the crowd" {
  huddle = typed(Team("HEART"), "THEREX")
  expect huddle.pattern() == "THERE"
  expect huddle.bystanders() == [Child { letter: 'E', number: 2 }]
}

test "a typed word has the ball as far forward as it may go" {
  shame = Team("SHAME")
  expect typed(shame, "ASHES").place_of(shame.carrier()) == 1
  based = Team { ..Team("BASED"), ball: 2 }
  expect typed(based, "BASES").place_of(based.carrier()) == 4
}

test "a fair row that was picked by hand is left as it is" {
  based = Team { ..Team("BASED"), ball: 2 }
  var huddle = Huddle(based)
  for child in based.row[..4] { huddle.add(child) }
  huddle.add(huddle.bystander('S'))
  expect huddle.place_of(based.carrier()) == 2
}

test "a drag may hold the ball back, but can't take it out of reach" {
  based = Team { ..Team("BASED"), ball: 2 }
  var bases = typed(based, "BASES")
  bases.put(based.carrier(), 2)
  expect bases.place_of(based.carrier()) == 2

  shame = Team("SHAME")
  var ashes = typed(shame, "ASHES")
  ashes.put(shame.carrier(), 4)
  expect ashes.pattern() == "ASHES" and ashes.place_of(shame.carrier()) == 1
}

test "a bystander who wasn't needed doesn't spoil a good word" {
  var huddle = Huddle(Team("HEART"))
  for letter in letters_of("OTHER") { huddle.add(huddle.bystander(letter)) }
  expect spell(huddle.bystanders()) == "O"
}

test "a word can be filled in round a child who was placed first" {
  var huddle = Huddle(Team("HEART"))
  huddle.choose(2)
  for letter in letters_of("HO") { huddle.type_letter(letter) }
  expect huddle.pattern() == "O_H__"
  huddle.recall_last()
  expect huddle.pattern() == "__H__"
  huddle.recall_last()
  expect not huddle.is_started()
}

type Place = Int where 0 <= it < 5
type Step = type_letter(Letter) | add(Place) | put(Place, Place) | choose(Place) | recall

test "no child is ever on two spots, and the cursor is on an empty one" (steps: List<Step>) {
  team = Team("GEESE")
  var huddle = Huddle(team)
  for step in steps {
    match step {
      :type_letter(letter) => huddle.type_letter(letter)
      :add(from) => huddle.add(team.row[from])
      :put(from, to) => huddle.put(team.row[from], to)
      :choose(place) => huddle.choose(place)
      :recall => huddle.recall_last()
    }

    expect Set.of(huddle.children()).size == huddle.children().size
    if huddle.cursor() is some(place) { expect huddle.spots[place] is none }
  }
}
