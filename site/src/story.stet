// The words of the tale, and the button that moves it on.
import ./beat
import ./game
import ./reasons
import ./tales/all { wagers }
import ./wording

pub view Story() {
  <section class="story" aria-label="The story" aria-live="polite">
    wager = game.trip.wager
    if game.now == :prologue {
      if game.chapter is :tale(index) { <p class="count">"Wager {index + 1} of {wagers.size}"</p> }
      <h2 class="title">{wager.title}</h2>
      <p class="goal">{wager.goal}</p>
      <p class="banter"><b>"The wind: "</b>{wager.challenge}</p>
      <p class="banter"><b>"The sun: "</b>{wager.advice}</p>
      <p>
        "You are both the wind and the sun. Travelers keep a change only if they believe that it was their own idea."
      </p>
    } else {
      <h2>{game.here.name}</h2>
      if game.played is some(scene) {
        <p class="deed">{game.here.act(scene.choice).deed}</p>
        if game.now == :settled {
          <p class="outcome">{wording.outcome(wager.traveler, game.here, scene)}</p>
        }
      } else {
        <p>{game.here.setting}</p>
        if game.here.helped_by is some(other) {
          <p class="helped">
            "Two beliefs count here: “{game.here.about.change}” and “{other.change}.”"
          </p>
        }
        if game.here.rival is some(rival) {
          <p class="rival" class.gone={not reasons.is_rival_in_sight(game.here, game.sky)}>
            if reasons.is_rival_in_sight(game.here, game.sky) {
              <b>"{rival.name} is watching. "</b>
              {rival.clue}
            } else {
              "{rival.name} is out of sight."
            }
          </p>
        }
        if game.hint is some(hint) { <p id="hint" class="hint">{hint}</p> }
      }
    }
  </section>
}

// One button stays in place through every beat, so that it keeps the keyboard's focus.
pub view MainButton() {
  live label = match game.now {
    :prologue => "Take the wager"
    :walking => "Walking…"
    :choosing => "Let {game.trip.wager.traveler} choose"
    :lull | :acting | :explaining => "Watching…"
    :settled => "Walk on"
    :judged if game.earned_next is not none => "Next wager"
    :judged => if game.verdict == some(:won) { "Play again" } else { "Try again" }
  }

  <button
    id="go-on"
    class="primary"
    autofocus
    aria-disabled={beat.length(game.now) is not none}
    on.click={game.go_on()}
  >
    {@label}
  </button>
}
