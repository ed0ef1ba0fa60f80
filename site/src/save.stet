// The season as the browser keeps it, guarded against damage, other tabs and other word lists.
import storage
import time { Date }
import ./news { tell }
import ./rules/game { Game }
import ./rules/kick_off { Refusal }
import ./rules/occasion { Billing, Occasion }
import ./rules/season { Season }

pub helper guarded_save(on.outside_change) {
  live slot = storage.slot("season", Season {}, on.outside_change: on.outside_change())
  pub live season = @slot.value
  pub live is_unreadable = @slot.is_unreadable

  // The records that are still as the page found them, which are the only ones that it may mend.
  var loaded = @season.records

  // The matches that another tab has played with another word list. Until it's reloaded, this page
  // only watches them.
  pub var watched = Set<Occasion>()

  // This comes before any change, since a tab that slept hasn't heard what the others have saved.
  pub fn read_again() {
    @slot.read_again()
    records = @season.records
    @loaded.retain((key, record) => records.get(key) == record)
  }

  // The match that a reload will open.
  pub fn set_latest(occasion: Occasion) { @slot.change(it => it.latest = occasion.key()) }

  // Returns false if another tab got there first, or if the match is only being watched.
  pub fn record(occasion: Occasion, seen: Game, changed: Game, date: Date) -> Bool {
    not @watched.has(occasion) and @slot.change(it => it.update(occasion, seen, changed, date))
  }

  // The new season is saved as the loss is reported, so that it isn't reported again.
  pub fn replace_if_unreadable(latest: Occasion) {
    // With no room to save, the text stays unreadable after the new season has begun.
    if @slot.is_unreadable and @slot.found is none {
      @slot.set(Season { latest: latest.key() })
      tell("Your saved season couldn't be read, so a new one has begun.")
    }
  }

  // A match that can't kick off here may have done so in a tab with another word list.
  pub fn bill_or_watch(occasion: Occasion) -> Billing fails Refusal {
    @season.bill(occasion) catch refusal {
      watch_if_saved_elsewhere(occasion)
      fail refusal
    }
  }

  // Deals with a match that this word list can't follow as it's saved. A mended match is saved as
  // its loss is reported, so that it isn't reported again.
  pub fn mend_or_watch(billing: Billing) {
    if watch_if_saved_elsewhere(billing.occasion) { return }
    record = @loaded.swap_remove(billing.occasion.key())
    lost = @slot.change(it => it.mend(billing, record))
    if lost.winter {
      tell("Winter is off in your {billing.word} match, since its par is now {billing.par}.")
    }

    if lost.moves {
      tell(
        "Your {billing.word} match used a word that's no longer in the list, "
          + "so its later moves were dropped."
      )
    }
  }

  // Decides whether to ask for a reload, for a match that this word list can't play. If it has been
  // saved since the page loaded, the other tab's list may be the newer one, and this returns true.
  fn watch_if_saved_elsewhere(occasion: Occasion) -> ignorable Bool {
    if @season.records.get(occasion.key()) == @loaded.get(occasion.key()) { return false }
    if not @watched.has(occasion) {
      @watched.add(occasion)
      tell(
        "Your {@season.word(occasion)} match was played with another word list, "
          + "so this page needs reloading."
      )
    }

    true
  }
}
