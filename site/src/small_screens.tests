// What a small phone shows without scrolling, whichever way up it's held.
import test_tabs { BrowserTab, css }
import ./steps { choose, open_after, play_moves }

with test_tabs

type Phone { tab: BrowserTab, width: Int, height: Int }

// Animations are off, so that everything is measured where it comes to rest.
fn open_eardrum(width: Int, height: Int) -> Phone {
  tab = open_after("")
  tab.set_reduced_motion(true)
  choose(tab, "EARDRUM")
  tab.resize(width, height)
  Phone { tab, width, height }
}

fn Phone.count_in_view(self, target: Str) -> Int {
  @tab.bounding_boxes(target).count(box => {
    min(box.x, box.y) >= 0.0
      and box.x + box.width <= F64(@width)
      and box.y + box.height <= F64(@height)
  })
}

fn Phone.covers(self, front: Str, back: Str) -> Bool {
  behind = @tab.bounding_boxes(css(back))
  @tab.bounding_boxes(css(front)).any(box => behind.any(other => box.overlaps(other)))
}

test "EAR & DRUM can run back on without scrolling" {
  (width, height) = each((360, 640), (800, 360))
  phone = open_eardrum(width, height)
  play_moves(phone.tab, "^^^vvvv")
  for button in ["Ask Nan", "Take back", "Play on"] { expect phone.count_in_view(button) == 1 }
  expect phone.count_in_view(css(".player")) == 7 and phone.count_in_view(css(".spot")) == 7
  expect phone.count_in_view(css(".crowd button")) == 26
  expect phone.count_in_view(css(".gold", text: "EAR & DRUM")) == 1
  expect phone.count_in_view(css(".goal text", text: "GOAL")) == 1
  expect not phone.covers(".player", ".goal text")
}
