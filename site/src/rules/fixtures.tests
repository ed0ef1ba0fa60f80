import ./coach { quickest_win }
import ./game { Evening, Game }
import ./helpers { fewest_cars_for, played }
import ./model { listed }
import ./words { Vocabulary }

// A table has to cover every case, so a fixture can't be added without its solution.
pub table solution(fixture: Fixture) -> Str {
  :heart   => "HE+ART OTHER OR+THE EARTH"
  :groan   => "GO+RAN WAGON WAG+ON WRONG"
  :meant   => "ME+ANT TAMER TAR+ME DREAM"
  :shame   => "SHE+AM SHADE SAD+HE BASED BED+AS BEADS"
  :roast   => "ROT+AS AROSE A+ROSE SHORE SHE+OR OTHER"
  :today   => "TO+DAY TOADS TO+ADS STOAT SAT+TO GOATS GOT+AS TOAST"
  :spread  => "SPA+RED ASPIRE APE+SIR RAISES RISE+AS SWEARS"
  :heater  => "HER+ATE THREAT THE+RAT FATHER FAR+THE BREATH"
  :tailor  => "TAIL+OR RATION RAIN+TO CARTON CAR+TON CARROT"
  :nectar  => "NET+CAR RANTED RED+ANT RODENT ROT+DEN ROTTEN"
  :dampen  => "DAM+PEN DEMAND DEN+MAD SADDEN SAD+DEN SHADED SHE+ADD WASHED"
  :pirate  => "PIE+RAT PARTED PAT+RED SPREAD SPA+RED REAPED RED+APE LEAPED LED+APE ASLEEP"
  :learned => "LEAN+RED RELATED RED+LATE TRAILED TAIL+RED LITERAL"
  :reached => "RED+ACHE CREATED CAT+REED CHARTED CHAT+RED CHAIRED CARE+HID CASHIER"
  :tearing => "TEA+RING STARING SING+TAR SEATING SING+EAT MAGNETS MAN+GETS GARMENT"
  :nearest => "NET+EARS SENATOR SEAT+NOR PARENTS PA+RENTS EASTERN"
  :parting => "PAT+RING SPARING SPA+RING ASPIRIN AIR+SPIN HAIRPIN HAIR+PIN AIRSHIP"
  :eardrum => "EAR+DRUM DREAMER DEER+RAM REREADS RED+ERAS SMEARED SAD+MERE MEASURE"
}

test "every match can be won with everyday words before the last car" {
  for fixture in Fixture.all {
    game = played("{fixture.kick_off()} {solution(fixture)}")
    expect game.phase() == :won
    expect game.cars_passed() == fixture.par and fixture.par < Evening.usual.cars
    for word in solution(fixture).replace("+", " ").words() { expect Vocabulary.everyday.has(word) }
  }
}

test "everyday words can't beat par" {
  for fixture in Fixture.all {
    expect quickest_win(Game(fixture.kick_off()), :everyday)?.cars_passed() == fixture.par
    expect fewest_cars_for(Game(fixture.kick_off()), listed(:everyday)) == fixture.par
  }
}

expect Fixture.all.all(fixture => Vocabulary.everyday.has(fixture.kick_off()))
expect Fixture.all.all(fixture => fixture.kick_off().size == 5 + Int(fixture.cup))
