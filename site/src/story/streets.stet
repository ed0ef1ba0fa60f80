// Where a match is played.
import ../rules/occasion { Occasion }

// These are short, so that the scoreboard keeps to one line on a phone.
const names = [
  "Acacia", "Balaclava", "Bellows", "Brewery", "Candle", "Cinder", "Cobden", "Cowslip",
  "Dairy", "Ferry", "Gosling", "Kipper", "Laburnum", "Lantern", "Mangle",
  "Mustard", "Nelson", "Pigeon", "Rhubarb", "Tannery", "Tramway", "Treacle", "Viaduct",
]

const kinds = ["Avenue", "Close", "Court", "Gardens", "Lane", "Road", "Row", "Street", "Terrace"]

// Outside the cups the choice goes by the word, so everyone plays it in the same street.
pub fn street_of(occasion: Occasion, word: Str) -> Text {
  if occasion is :cup(fixture) { return fixture.street }
  var number = 0
  for letter in word.bytes { number = (31 * number + letter) % (names.size * kinds.size) }
  "{names[number % names.size]} {kinds[number % kinds.size]}"
}
