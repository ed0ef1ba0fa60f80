// What gets painted on the shops.
import ../rules/game { Game }
import ../rules/parting { word_on }

// A firm goes into the trade that one of its names suggests, if it can.
pub table Trade | title: Str        | paint: Literal | names: Str {
  fish          | "FISHMONGERS"     | "#1d4f75"      | "FIN FINS COD EEL EELS NET SEA RAY REEL ROD TAIL"
  frames        | "PICTURE FRAMERS" | "#1f5a43"      | "ART ARTS HANG OIL TINT"
  tea           | "TEA MERCHANTS"   | "#6e2431"      | "TEA TEAS CUP POT URN TIN TINS CHAT"
  bread         | "FAMILY BAKERS"   | "#8a4420"      | "PIE BUN ATE EAT EATS RISE BRED OAT RYE"
  meat          | "PORK BUTCHERS"   | "#8f2727"      | "HAM HAMS RIB FAT LEAN RAM RAW HOG"
  pets          | "PET SUPPLIES"    | "#56601f"      | "CAT CATS DOG RAT RATS WAG APE ANT ANTS PET PAW NEST DEER"
  flowers       | "FLORISTS"        | "#7a2d5a"      | "ROSE BED BUD HOE REED SOD SEED"
  music         | "PIANO TUNERS"    | "#2c2f5e"      | "SING EAR DRUM HEAR HUM DIN TONE"
  jewels        | "JEWELLERS"       | "#4a2a6b"      | "RING RINGS GEM ORE PIN WED"
  law           | "SOLICITORS"      | "#28353a"      | "SUE SIN SLY SIR LAW ACT CON"
  cloth         | "BESPOKE TAILORS" | "#5a3a2a"      | "HEM TIE TIED RAG HAT HATS SEW SPIN MEN"
  pills         | "CHEMISTS"        | "#17616a"      | "ACHE PAIN AID CARE ILL SPA SORE"
  cycles        | "CYCLE REPAIRS"   | "#a04a14"      | "GO RAN RIDE AIR TAR"
  books         | "BOOKSELLERS"     | "#3d5530"      | "PEN PENS READ TALE INK"
  clocks        | "CLOCKMAKERS"     | "#393f73"      | "DAY AM LATE ERA AGE TEN"
  locks         | "LOCKSMITHS"      | "#633046"      | "KEY HID SAFE BAR"
  umbrellas     | "UMBRELLA MAKERS" | "#26536b"      | "RAIN WET DAM DEW"
  inn           | "FREE HOUSE"      | "#7c1f2a"      | ""
}

pub data Sign { name: Text, trade: Trade }

fn Trade.suits(self, names: [Text]) -> Bool {
  @names.words().list().any(word => names.any(name => name == word))
}

spec fn is_painted(game: Game, car: Int, sign: Sign) -> Bool {
  require 0 <= car < game.partings.size

  (row, sides) = (game.teams[car].row, game.partings[car])
  sign.name == "{word_on(row, sides, :far)} & {word_on(row, sides, :near)}"
}

// One sign for each parting, and then an inn that's named after the winning word. The street never
// gets two of a trade.
pub fn signs_of(game: Game) -> List<Sign> {
  spec is_goal = game.team().ball == game.team().row.size - 1
  claim result.size == game.partings.size + Int(is_goal)
  claim every car in 0..game.partings.size { is_painted(game, car, result[car]) }
  claim if is_goal {
    result[game.partings.size].name == "THE {game.team().word()}"
      and result[game.partings.size].trade == :inn
  }

  claim every later in 0..result.size {
    every earlier in 0..later { result[earlier].trade != result[later].trade }
  }

  var signs = List<Sign>()
  for car in 0..game.cars_passed() {
    invariant signs.size == car
      and every earlier in 0..car { is_painted(game, earlier, signs[earlier]) }

    names = [game.word_on(car, :far), game.word_on(car, :near)]
    name = names.join(" & ")
    prove name == "{names[0]} & {names[1]}"
    open = Trade.all.filter(trade => trade != :inn and signs.all(sign => sign.trade != trade))
    by_chance = open[name.bytes.sum(byte => Int(byte)) % open.size]
    signs.push(Sign { name, trade: open.first_where(trade => trade.suits(names)) else by_chance })
  }

  if game.phase() == :won {
    signs.push(Sign { name: "THE {game.team().word()}", trade: :inn })
  }

  signs
}

pub fn Sign.wording(self) -> Text { "{@name}, {@trade.title}" }
