// A parting that's still being made.
import ../rules/parting { Side }
import ../rules/team { Child }

// A child whose side is none is still in the road.
pub type Jumps { pub readonly row: List<Child>, pub readonly sides: List<Side?> }

pub fn Jumps.new(row: [Child]) -> Jumps { Jumps { row, sides: List.filled(row.size, none) } }

pub fn Jumps.in_road(self) -> Int { @sides.count(side => side is none) }

pub fn Jumps.is_started(self) -> Bool { @in_road() < @sides.size }

pub fn Jumps.send(edit self, place: Int, side: Side?) { @sides[place] = side }

pub fn Jumps.cross(edit self, place: Int) {
  @send(place, if @sides[place] == :far { :near } else { :far })
}

pub fn Jumps.send_next(edit self, side: Side) {
  if @sides.find_where(it => it is none) is some(place) { @send(place, side) }
}

pub fn Jumps.recall_last(edit self) {
  if @sides.find_last_where(it => it is not none) is some(place) { @send(place, none) }
}

pub fn Jumps.letters_on(self, side: Side) -> Text {
  var letters = ""
  for place, child in @row {
    if @sides[place] == side { letters.add(child.shirt()) }
  }

  letters
}

// The parting, once the road is clear.
pub fn Jumps.finished(self) -> List<Side>? {
  claim (result is none) == any side in @sides { side is none }
  claim if result is some(sides) {
    sides.size == @sides.size and every i, side in sides { @sides[i] == side }
  }

  if @in_road() > 0 { none } else { @sides.filter_map(side => side) }
}
