// Which match is meant, and how it's billed once it may kick off.
import time { Date }
import ./fixtures { Fixture }

// Each of these has its own moves and result.
pub type Occasion = cup(Fixture) | day(Date) | friendly(Text)

pub data Billing { occasion: Occasion, word: Text, par: Int }

// A cup's word stands for its cup match, and any other for a friendly.
pub fn Occasion.for_word(word: Str) -> Occasion {
  :cup(Fixture.all.first_where(it => it.kick_off() == word) else return :friendly(word))
}

// What the match is saved under.
pub fn Occasion.key(self) -> Text {
  match self {
    :cup(fixture) => fixture.name
    :day(date) => "day {date}"
    :friendly(word) => "friendly {word}"
  }
}

pub fn Occasion.from_key(key: Str) -> Occasion? {
  if key.strip_prefix("day ") is some(date) { return :day(try Date.parse(date)) }
  if key.strip_prefix("friendly ") is some(word) { return :friendly(word) }
  :cup(try Fixture.from_name(key))
}

// So no two matches are saved under one key.
pub proof fn a_key_reads_back(occasion: Occasion) {
  claim Occasion.from_key(occasion.key()) == occasion
}

pub fn against_par(cars: Int, par: Int) -> Text {
  if cars == par {
    "on par"
  } else if cars < par {
    "{par - cars} under par"
  } else {
    "{cars - par} over par"
  }
}
