// What comes down the road, and in what order.
import ../rules/game { Evening }
import ../rules/occasion { Billing }

pub table Vehicle | title: Str          | manner: Str {
  van             | "the baker's van"   | "passes like royalty"
  milk_float      | "the milk float"    | "thunders by at four miles an hour"
  learner         | "a learner driver"  | "gets through in a series of brave hops"
  ice_cream       | "the ice cream van" | "sails past, and not one head turns. What discipline"
  bubble_car      | "a bubble car"      | "goes by like a thought"
  coal_lorry      | "the coal lorry"    | "rolls through like the end of an empire"
  steamroller     | "a steamroller"     | "leaves the pitch better than it found it"
  bus             | "the last bus"      | "glides home, lit up like a liner"
}

// The bus always comes last.
pub fn vehicle(billing: Billing, evening: Evening, car: Int) -> Vehicle {
  if car == evening.cars - 1 { return :bus }
  others = Vehicle.all.filter(it => it != :bus)
  first = match billing.occasion {
    :cup(fixture) => 2 * Int(fixture)
    else => billing.word.bytes.sum(byte => Int(byte))
  }

  others[(first + car) % others.size]
}
