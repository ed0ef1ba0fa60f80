// Where a match is played.
import ../rules/occasion { Billing }

const names = [
  "Acacia", "Balaclava", "Bellows", "Brewery", "Candle", "Cinder", "Coronation", "Cowslip",
  "Dispensary", "Gladstone", "Gooseberry", "Kipper", "Laburnum", "Lamplighter", "Mangle",
  "Marmalade", "Nelson", "Pigeon", "Rhubarb", "Tannery", "Tramway", "Treacle", "Viaduct",
]

const kinds = ["Avenue", "Close", "Crescent", "Gardens", "Lane", "Road", "Row", "Street", "Terrace"]

// Outside the cups the choice goes by the word, so everyone plays it in the same street.
pub fn street_of(billing: Billing) -> Text {
  if billing.occasion is :cup(fixture) { return fixture.street }
  var number = 0
  for letter in billing.word.bytes { number = 31 * number + letter }
  "{names[number % names.size]} {kinds[number % kinds.size]}"
}
