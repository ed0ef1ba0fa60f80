import test_tabs { css }
import ../steps { heading, open_after, shirts, six_partings, type_word }

with test_tabs

test "Nan gives a clue, then lines the children up, and leaves the move to be played" {
  tab = open_after("")
  tab.click("Ask Nan")
  tab.click("Show me")
  tab.click("Wave it through")
  tab.click("Ask Nan")
  type_word(tab, "RHX")
  expect tab.texts(css(".nan p")) == ["Swap A for O, and try O _ H _ _."]
  tab.click("Show me")
  expect shirts(tab, "road") == "OTHER" and tab.is_focused("Play on")
}

test "a hint doesn't outlive the position that it was for" {
  tab = open_after("^^vvv")
  tab.click("Ask Nan")
  expect tab.is_visible("Show me")
  buttons: List<Text> = each(["Take back"], ["Start again", "Back to kick-off"])
  for button in buttons { tab.click(button) }
  expect not tab.is_visible("Show me")
}

test "after dusk, Nan winds back to where a goal was still on" {
  tab = open_after("{six_partings} THERE")
  tab.click("Ask Nan")
  tab.click("Take me back")
  expect heading(tab) == "Run back on as _____" and tab.count(css(".gold")) == 6
}

test "Enter still plays a move that was ready before Nan showed it" {
  tab = open_after("^^vvv")
  type_word(tab, "OTHER")
  tab.click("Ask Nan")
  tab.click("Show me")
  tab.press("enter")
  expect tab.is_visible("Car!")
}
