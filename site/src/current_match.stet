// Opens matches, and keeps the open one in step with the save.
import router
import ./news { tell }
import ./rules/game { Game }
import ./rules/kick_off { Refusal }
import ./rules/links { read_link }
import ./rules/occasion { Occasion }
import ./rules/season { first_match }
import ./save { guarded_save }
import ./today

// `on.show` runs each time that `game` is taken from the save, even if it hasn't changed.
pub helper current_match(on.show) {
  live save = guarded_save(on.outside_change: follow_other_tabs())
  pub live season = @save.season

  pub var billing = @season.bill(@season.latest_occasion()) catch _ { first_match }
  pub live occasion = @billing.occasion
  pub var game = @season.game(@occasion)
  pub live needs_reloading = @save.watched.has(@occasion)

  // The link is taken out of the address, or a reload would follow it again.
  task follow_a_link {
    restart on router.fragment()

    link = router.fragment()
    if link.is_empty() { return }
    router.replace("/")
    linked = read_link(link, @season, today.catch_up()) else return tell("That link is damaged.")
    open_or_explain(linked)
  }

  // The page began with the first match if the last one that was open can no longer kick off.
  task explain_the_first_match {
    latest = @season.latest_occasion()
    if latest != @occasion { reopen_or_open_first(latest) }
  }

  task check_the_save {
    restart on @save.is_unreadable

    catch_up()
  }

  // Picks a match up where it was left. One that can't kick off leaves the open match alone.
  pub fn open_or_fail(chosen: Occasion) fails Refusal {
    @save.read_again()
    @billing = @save.bill_or_watch(chosen)
    catch_up()
    @save.set_latest(chosen)
    show_as_saved()
  }

  // For a link or a button that has nowhere of its own to say why a match won't open.
  pub fn open_or_explain(chosen: Occasion) {
    open_or_fail(chosen) catch refusal { tell_refusal(chosen, refusal) }
  }

  // Here there's no other match to stay in, so one that can't kick off gives way to the first.
  fn reopen_or_open_first(left: Occasion) {
    @billing = @save.bill_or_watch(left) catch refusal {
      // A watched match stays the latest, for the reload that has been asked for to open.
      if not @save.watched.has(left) {
        tell_refusal(left, refusal)
        @save.set_latest(first_match.occasion)
      }

      first_match
    }

    show_as_saved()
  }

  fn tell_refusal(refused: Occasion, refusal: Refusal) {
    tell("That match won't open. {refusal.explain(@season.word(refused))}")
  }

  // Every change to the match is made here. Returns false if another tab got there first.
  pub fn change_to(changed: Game) -> Bool {
    (played, seen, date) = (@occasion, @game, today.catch_up())
    catch_up()
    is_changed = played == @occasion and @save.record(played, seen, changed, date)
    show_as_saved()
    is_changed
  }

  fn follow_other_tabs() {
    catch_up()
    if @season.game(@occasion) != @game { show_as_saved() }
  }

  // Takes in whatever has happened to the save since the page last looked.
  fn catch_up() {
    @save.read_again()

    // A tab with another word list may have played this day first, and those moves aren't lost.
    if @season.word(@occasion) != @billing.word { reopen_or_open_first(@occasion) }

    @save.replace_if_unreadable(@occasion)
    if not @season.fits_the_word_list(@billing) {
      @save.mend_or_watch(@billing)
      show_as_saved()
    }
  }

  fn show_as_saved() {
    @game = @season.game(@occasion)
    on.show()
  }
}
