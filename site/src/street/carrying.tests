import test_tabs { BrowserTab, css, wait }
import ../steps { advice, heading, open_after, shirts, type_word }

with test_tabs

fn carry(tab: BrowserTab, child: Str, to: Str) {
  tab.drag(child, to)
  wait(1s)
}

test "a child is dragged to a pavement, and the drop isn't taken for a click as well" {
  tab = open_after("")
  carry(tab, "E, in place 2", "E in place 2 to the far pavement")
  carry(tab, "R, in place 4", "H in place 1 to the near pavement")
  expect (shirts(tab, "far"), shirts(tab, "road"), shirts(tab, "near")) == ("E", "HAT", "R")
}

test "children and bystanders are dragged on, past each other and off again" {
  tab = open_after("^^vvv")
  carry(tab, "Bystander O", "Fill place 3 next")
  carry(tab, "H with the ball, on the far pavement", "Fill place 1 next")
  carry(tab, "O, in place 3", "H with the ball, in place 1")
  expect heading(tab) == "Run back on as O_H__"
  carry(tab, "O, in place 1", "Bystander M")
  expect heading(tab) == "Run back on as __H__"
}

test "a good word counts when a drag finishes it, as it does when a tap does" {
  tab = open_after("^^vvv")
  type_word(tab, "OTHE")
  carry(tab, "Bystander R", "Fill place 5 next")
  expect advice(tab) == "The ball gains 2 places." and tab.is_enabled("Play on")
}

test "a drag that's interrupted leaves the child where they were" {
  tab = open_after("")
  tab.finger_down("A, in place 3", 20.0, 40.0)
  tab.finger_move(css("#pitch"), 200.0, 5.0)
  expect tab.count(css(".held")) == 1
  tab.cancel_touch()
  expect tab.count(css(".held")) == 0 and shirts(tab, "road") == "HEART"
}

test "a finger that doesn't move is a tap" {
  tab = open_after("^^vvv")
  tab.tap("Bystander O")
  tab.tap("T, on the near pavement")
  expect heading(tab) == "Run back on as OT___"
}
