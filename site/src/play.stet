// The match that's being played, and everything that a player can do to it.
import router
import storage
import widgets/toasts
import ./drafts/huddle { Huddle }
import ./drafts/jumps { Jumps }
import ./rules/game { Evening, Game, Move }
import ./rules/kick_off { Refusal }
import ./rules/links { read_link }
import ./rules/occasion { Billing, Occasion }
import ./rules/parting { Side, can_part }
import ./rules/season { Season, first_match }
import ./rules/team { Child, Letter, Team }
import ./sound
import ./story/hint { Hint, hint_for }
import ./today

live saved = storage.slot("season", Season {}, on.outside_change: follow_other_tabs())
pub live season = @saved.value

// The records that are still as the page found them, which are the only ones that it may mend.
var loaded = @season.records

// The matches that another tab has played with another word list. Until it's reloaded, this page
// only watches them.
var watched = Set<Occasion>()

pub var billing = @season.bill(@season.latest_occasion()) catch _ { first_match }
pub live occasion = @billing.occasion
pub var game = @season.game(@occasion)

pub var jumps = Jumps(@game.team().row)
pub var huddle = Huddle(@game.team())

pub var is_car_passing = false
pub var offered_hint: Hint? = none

pub live phase = @game.phase()
pub live team = @game.team()
pub live is_winter = @game.evening == :winter
pub live is_stuck = @phase == :parting and not can_part(@team.row)
pub live is_ready = drafted_move() is some(move) and @game.allows(move)
pub live has_draft = @jumps.is_started() or @huddle.is_started()
pub live can_take_back = @has_draft or @game.cars_passed() > 0

// The match is the one that's billed, which a save relies on, and the drafts are for its latest
// team.
tested claim @game.teams[0] == Team(@billing.word)
tested claim @jumps.row == @team.row and @huddle.team == @team

// The match on the screen is the one that's saved, whichever tab saved it.
tested claim @game == @season.game(@occasion)

// If it can be played here, everyday words can win it from the kick-off before its last car.
tested claim @billing.par < @game.evening.cars or @watched.has(@occasion)

// Only the draft for the current phase ever has anything in it.
tested claim if @jumps.is_started() { @phase == :parting }
tested claim if @huddle.is_started() { @phase == :running_on }

// The link is taken out of the address, or a reload would follow it again.
task follow_a_link {
  restart on router.fragment()

  link = router.fragment()
  if link.is_empty() { return }
  router.replace("/")
  open(read_link(link, @season, today.catch_up()) else return tell("That link is damaged."))
}

// The page began with the first match if the last one that was open can no longer kick off.
task explain_the_first_match {
  latest = @season.latest_occasion()
  if latest != @occasion { resume(latest) }
}

task check_the_save {
  restart on @saved.is_unreadable

  report_lost_play()
}

// A car takes its time, unless the player is ready to get on.
task see_the_car_off {
  run while @is_car_passing
  restart on @has_draft

  if not @has_draft { await sleep(3.4s) }
  @is_car_passing = false
}

fn drafted_move() -> Move? {
  if @jumps.finished() is some(sides) { :part(sides) } else { :run_on(try @huddle.finished()) }
}

pub fn clear_draft() {
  @jumps = Jumps(@team.row)
  @huddle = Huddle(@team)
}

pub fn jump(place: Int, side: Side) {
  if @phase == :parting { @jumps.send(place, side) }
}

pub fn jump_next(side: Side) {
  if @phase == :parting { @jumps.send_next(side) }
}

pub fn type_letter(letter: Letter) {
  if @phase == :running_on { @huddle.type_letter(letter) }
  heed_nan()
}

fn heed_nan() {
  if @offered_hint is some(:run_on(next, _)) { @huddle.heed(next) }
}

pub fn choose_spot(place: Int) { @huddle.choose(place) }

pub fn tap(child: Child) {
  match @phase {
    :parting => @jumps.cross(@team.row.find(child) else return)
    :running_on if @huddle.place_of(child) is none => @huddle.add(child)
    :running_on => @huddle.send_back(child)
    :won | :dusk => return
  }

  heed_nan()
}

// Puts a child down on a pavement, or else at a place in the road.
pub fn drop(child: Child, side: Side?, place: Int) {
  match @phase {
    :parting => @jumps.send(@team.row.find(child) else return, side)
    :running_on if side is none => @huddle.put(child, place)
    :running_on => @huddle.send_back(child)
    :won | :dusk => return
  }

  heed_nan()
}

pub fn recall_last() {
  @jumps.recall_last()
  @huddle.recall_last()
}

fn show_saved_match() {
  @game = @season.game(@occasion)
  clear_draft()
  @is_car_passing = false
  @offered_hint = none
}

// Each loss is saved as it's reported, so that it isn't reported again.
fn report_lost_play() {
  @saved.read_again()  // A tab that slept mustn't save over a loss that it hasn't seen.
  records = @season.records
  @loaded.retain((key, record) => records.get(key) == record)

  // A tab with another word list may have played this day first, and those moves aren't lost.
  if @season.word(@occasion) != @billing.word { resume(@occasion) }

  // With no room to save, the text stays unreadable after the new season has begun.
  if @saved.is_unreadable and @saved.found is none {
    @saved.set(Season { latest: @occasion.key() })
    tell("Your saved season couldn't be read, so a new one has begun.")
  } else if not @season.can_follow(@billing) {
    if is_saved_since_loading(@occasion) { ask_for_a_reload(@occasion) } else { mend_the_match() }
    show_saved_match()
  }
}

fn is_saved_since_loading(played: Occasion) -> Bool {
  @season.records.get(played.key()) != @loaded.get(played.key())
}

fn ask_for_a_reload(played: Occasion) {
  if @watched.has(played) { return }
  @watched.add(played)
  tell(
    "Your {@season.word(played)} match was played with another word list, "
      + "so this page needs reloading."
  )
}

fn mend_the_match() {
  (billed, record) = (@billing, @loaded.swap_remove(@occasion.key()))
  lost = @saved.change(it => it.mend(billed, record))
  if lost.winter {
    tell("Winter is off in your {billed.word} match, since its par is now {billed.par}.")
  }

  if lost.moves {
    tell(
      "Your {billed.word} match used a word that's no longer in the list, "
        + "so its later moves were dropped."
    )
  }
}

// The news only comes once, so it stays until it's dismissed.
fn tell(news: Str) { toasts.show(news, duration: 0s) }

fn follow_other_tabs() {
  report_lost_play()
  if @season.game(@occasion) != @game { show_saved_match() }
}

// Every change to the match is made here. Returns false if another tab got there first.
fn change_match(changed: Game) -> Bool {
  (played, seen, date) = (@occasion, @game, today.catch_up())
  report_lost_play()
  is_changed = played == @occasion
    and not @watched.has(played)
    and @saved.change(it => it.update(played, seen, changed, date))
  show_saved_match()
  is_changed
}

// Plays the move that has been drafted.
pub fn confirm() {
  move = drafted_move() else return
  var later = copy @game
  if not (later.play(move) and change_match(later)) { return }
  @is_car_passing = move is :part(_)
  sound.announce(@phase)
}

// A move that's half made is taken back before any that has been played.
pub fn take_back() {
  if @has_draft { return show_saved_match() }
  var earlier = copy @game
  earlier.take_back()
  _ = change_match(earlier)
}

pub fn start_again() {
  _ = change_match(Game(@billing.word, evening: @game.evening))
}

// This isn't a move, so a parting that's half made stays as it is.
pub fn choose_evening(evening: Evening) {
  var changed = copy @game
  drafted = @jumps
  if changed.choose_evening(evening, @billing.par) and change_match(changed) { @jumps = drafted }
}

// Picks a match up where it was left. One that can't kick off leaves the open match alone.
pub fn kick_off(chosen: Occasion) fails Refusal {
  @saved.read_again()
  @billing = @season.bill(chosen) catch refusal {
    if is_saved_since_loading(chosen) { ask_for_a_reload(chosen) }
    fail refusal
  }

  report_lost_play()
  @saved.change(it => it.latest = chosen.key())
  show_saved_match()
}

pub fn open(chosen: Occasion) {
  kick_off(chosen) catch refusal { tell_refusal(chosen, refusal) }
}

// Here there's no open match to leave alone, so one that can't kick off gives way to the first.
fn resume(left: Occasion) {
  @billing = @season.bill(left) catch refusal {
    if is_saved_since_loading(left) {
      ask_for_a_reload(left)
    } else {
      tell_refusal(left, refusal)
      @saved.change(it => it.latest = first_match.occasion.key())
    }

    first_match
  }

  show_saved_match()
}

fn tell_refusal(refused: Occasion, refusal: Refusal) {
  tell("That match won't open. {refusal.explain(@season.word(refused))}")
}

pub fn toggle_hint() {
  @offered_hint = if @offered_hint is none { hint_for(@game) } else { none }
  heed_nan()
}

// A hinted move is only drafted, so that the player still gets to play it.
pub fn follow_hint() {
  match @offered_hint.take() else return {
    :part(sides) => for place, side in sides { @jumps.send(place, side) }
    :run_on(next, _) => @huddle = Huddle.as_shown(@team, next)
    :go_back(earlier) => _ = change_match(earlier)
  }
}
