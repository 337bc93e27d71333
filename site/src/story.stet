// The words of the tale, and the button that moves it on.
import ./beat
import ./chapters { Mark }
import ./game
import ./reasons
import ./roads/atlas { road_count }
import ./roads/progress
import ./tales/all { wagers }
import ./wins
import ./wording

pub view Story() {
  <section class="story" aria-label="The story" aria-live="polite">
    wager = game.trip.wager
    if game.now == :prologue {
      <p class="count">
        if game.chapter is :tale(index) {
          "Wager {index + 1} of {wagers.size}"
        } else {
          "The Open Road"
        }
      </p>
      <h2 class="title">{wager.title}</h2>
      <p class="goal">{wager.goal}</p>
      if game.chapter is :road(_) { <Standing/> }
      <p class="banter"><b>"The wind: "</b>{wager.challenge}</p>
      <p class="banter"><b>"The sun: "</b>{wager.advice}</p>
      <p>
        "You are both the wind and the sun. Travelers keep a change only if they believe that it was their own idea."
      </p>
    } else {
      <h2>{game.here.name}</h2>
      if game.played is some(scene) {
        <p class="deed">{game.here.act(scene.choice).deed}</p>
        if game.now == :settled {
          <p class="outcome">{wording.outcome(wager.traveler, game.here, scene)}</p>
        }
      } else {
        <p>{game.here.setting}</p>
        if game.here.helped_by is some(other) {
          <p class="helped">
            "Two beliefs count here: “{game.here.about.change}” and “{other.change}.”"
          </p>
        }
        if game.here.rival is some(rival) {
          <p class="rival" class.gone={not reasons.is_rival_in_sight(game.here, game.sky)}>
            if reasons.is_rival_in_sight(game.here, game.sky) {
              <b>"{rival.name} is watching. "</b>
              {rival.clue}
            } else {
              "{rival.name} is out of sight."
            }
          </p>
        }
        if game.hint is some(hint) { <p id="hint" class="hint">{hint}</p> }
      }
    }
  </section>
}

// The best win on this road, and how many roads have been won.
view Standing() {
  tally = progress.tally(wins.tally)

  <div class="standing">
    if wins.tally.best(game.trip.wager.title) is some(breath) {
      <p class="best">
        "Your best win here: {breath.with_noun("breath", "breaths")}"
        <Mark breath={breath} par={game.trip.wager.par}/>
      </p>
    }
    <p class="tally">"{tally.won} of {road_count} roads won, {tally.feathers} with a feather"</p>
  </div>
}

// The mouse and the space bar click when they're let go, and the wait may be over by then. A press
// that began on Skip mustn't play the stop or walk on, and nor may the rest of a double click.
// This isn't MainButton's own var, since the compiler then can't tell that it never saves a win.
var began_on_skip = false

fn is_press_spent() -> Bool { @began_on_skip and not game.can_skip }

// One button stays in place through every beat, so that it keeps the keyboard's focus.
pub view MainButton() {
  label = match game.now {
    :prologue => "Take the wager"
    :choosing => "Let {game.trip.wager.traveler} choose"
    :walking | :lull | :acting | :explaining => if game.can_skip { "Skip" } else { "Watching…" }
    :settled => "Walk on"
    :judged => match game.earned_next() {
      some(:tale(_)) => "Next wager"
      some(:road(_)) => if game.chapter is :road(_) { "Next road" } else { "Take the open road" }
      none => if game.verdict == some(:won) { "Play again" } else { "Try again" }
    }
  }

  <button
    id="go-on"
    class="primary"
    autofocus
    aria-disabled={beat.length(game.now) is not none and not game.can_skip}
    on.mousedown={@began_on_skip = game.can_skip or (event.click_count == 2 and @began_on_skip)}
    on.keydown.space={if not event.repeat { @began_on_skip = game.can_skip }}
    on.keyup.space={if is_press_spent() { event.prevent_default() }}
    on.click={
      is_by_mouse = event.click_count > 0
      if not (is_by_mouse and is_press_spent()) { game.go_on() }
    }
  >
    {label}
  </button>
}
