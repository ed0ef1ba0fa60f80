import ../rules/team { Team }

test "children keep their order, whatever order they jump in" {
  var jumps = Jumps(Team("HEART").row)
  for place in [4, 2, 3] { jumps.send(place, :near) }
  expect jumps.letters_on(:near) == "ART" and jumps.finished() is none
  for _ in 0..3 { jumps.send_next(:far) }
  expect jumps.letters_on(:far) == "HE"
  expect jumps.finished() is some([:far, :far, :near, :near, :near])
  jumps.recall_last()
  expect jumps.letters_on(:near) == "AR" and jumps.in_road() == 1
}
