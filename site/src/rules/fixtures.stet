// The matches that can be played. fixtures.tests has a way to win each one.

pub table Cup | title: Str               | size: Str {
  fives       | "The Milk Bottle Cup"    | "Five-a-side"
  sixes       | "The Dustbin Lid Shield" | "Six-a-side"
  sevens      | "The Biscuit Tin Trophy" | "Seven-a-side"
}

// `par` is the fewest cars in which everyday words can win it.
pub table Fixture | cup: Cup | street: Str       | par: Int {
  heart           | :fives   | "Jubilee Street"  | 2
  groan           | :fives   | "Gasworks Lane"   | 2
  meant           | :fives   | "Albion Terrace"  | 2
  shame           | :fives   | "Chapel Row"      | 3
  roast           | :fives   | "Pudding Hill"    | 3
  today           | :fives   | "Station Road"    | 4
  spread          | :sixes   | "Canal Street"    | 3
  heater          | :sixes   | "Foundry Lane"    | 3
  tailor          | :sixes   | "Bobbin Row"      | 3
  nectar          | :sixes   | "Paradise Place"  | 3
  dampen          | :sixes   | "Bath Street"     | 4
  pirate          | :sixes   | "Harbour View"    | 5
  learned         | :sevens  | "School Lane"     | 3
  reached         | :sevens  | "Prospect Road"   | 4
  tearing         | :sevens  | "Paper Mill Way"  | 4
  nearest         | :sevens  | "Victoria Parade" | 3
  parting         | :sevens  | "Barber's Walk"   | 4
  eardrum         | :sevens  | "Wembley Terrace" | 4
}

pub fn Fixture.kick_off(self) -> Text { @name.upper_ascii() }
