// The matches that can be played, and how each has gone.
import icons { Icon }
import widgets/dialog { Dialog }
import ./play
import ./rules/days { day_name, recent_days }
import ./rules/fixtures { Cup, Fixture }
import ./rules/kick_off { Refusal, listed_par, offers_for, tidy }
import ./rules/occasion { Occasion, against_par }
import ./story/streets { street_of }
import ./today

pub var is_open = false

pub fn open() {
  today.catch_up()
  @is_open = true
}

fn close() { @is_open = false }

pub view FixtureList() {
  <Dialog class="fixtures" aria-label="Matches" on.close={close()}>
    <header>
      <h2>"Matches"</h2>
      <button class="ghost icon" aria-label="Close" on.click={close()}>
        <Icon name={icons.x}/>
      </button>
    </header>
    <p>"Play them in any order. Par is the fewest cars that everyday words need."</p>
    <h3>
      "Match of the day"
      (streak, longest) = play.season.streaks(today.date)
      <small class="streak">"Streak {streak}, longest {longest}"</small>
    </h3>
    <div class="ties days">
      for day in recent_days(today.date) key day { <Tie occasion={:day(day)}/> }
    </div>
    <h3>"Play a friendly"</h3>
    <FriendlyForm/>
    for cup in Cup.all {
      <h3>
        {cup.title}
        <small>{cup.size}</small>
        if play.season.has_won(cup) {
          <span class="lifted"><Icon name={icons.trophy}/>"Champions"</span>
        }
      </h3>
      <div class="ties cup">
        for fixture in Fixture.all.filter(it => it.cup == cup) { <Tie occasion={:cup(fixture)}/> }
      </div>
    }
    // There may be any number of these, so they come last.
    if not play.season.friendlies.is_empty() {
      <h3>"Your friendlies"</h3>
      <div class="ties friendlies">
        for word in play.season.friendlies { <Tie occasion={:friendly(word)}/> }
      </div>
    }
  </Dialog>
}

view FriendlyForm() {
  var typed = ""
  var refused: (Text, Refusal)? = none

  fn kick_off(word: Str) {
    play.current.open_or_fail(Occasion.for_word(word)) catch refusal {
      @refused = (word, refusal)
      return Window.scroll_into_view("friendly")
    }

    close()
  }

  <form id="friendly" on.submit={kick_off(tidy(@typed))}>
    <div class="entry">
      <input
        aria-label="A word for a friendly"
        placeholder="Five to seven letters"
        autocomplete="off"
        autocapitalize="characters"
        spellcheck="false"
        value={edit @typed}
      />
      <button class="primary">"Kick off"</button>
    </div>
    if @refused is some((word, refusal)) {
      offers = offers_for(word)
      <p role="alert">{refusal.explain(word)}</p>
      if not offers.is_empty() {
        <div class="offers">
          "Try"
          for offer in offers {
            <button type="button" on.click={kick_off(offer)}>{offer}</button>
          }
        </div>
      }
    }
  </form>
}

view Tie(occasion: Occasion) {
  live word = play.season.word(occasion)
  live best = play.season.best(occasion)
  var refusal: Refusal? = none

  fn choose() {
    play.current.open_or_fail(occasion) catch reason {
      @refusal = reason
      return
    }

    close()
  }

  <button
    class="plain tie"
    class.won={@best is not none}
    aria-current={occasion == play.occasion}
    on.click={choose()}
  >
    if occasion is :day(day) {
      <span class="date">
        if day == today.date { "Today, " } {day_name(day)}
      </span>
    }
    <strong>{@word}</strong>
    <span>{street_of(occasion, @word)}</span>
    <span class="result">
      match (@best, listed_par(@word)) {
        (some(cars), some(par)) => "Won in {cars}, {against_par(cars, par)}"
        (some(cars), none) => "Won in {cars}, but can't kick off now"
        (none, some(par)) => "Par {par}"
        (none, none) => "Can't kick off now"
      }
    </span>
  </button>
  if @refusal is some(reason) { <p role="alert">{reason.explain(@word)}</p> }
}
