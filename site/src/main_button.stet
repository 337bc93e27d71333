// The button that moves the story on, and what each of its offers says and does.
import ./game
import ./offer { Offer }
import ./press
import ./refusal
import ./stage

const id = "go-on"

// One button stays in place through every beat, so that it keeps the keyboard's focus.
pub view MainButton() {
  offered = game.offer()

  <button
    id={id}
    class="primary"
    autofocus
    aria-disabled={offered.is_watching()}
    on.keydown={press.key_down(event)}
    on.keyup={press.key_up(event)}
    on.click={if press.click(event.click_count) { go_on() }}
  >
    {label(offered)}
  </button>
}

pub fn focus() { Window.focus(id) }

fn label(offered: Offer) -> Text {
  match offered {
    :take_wager => "Take the wager"
    :walk_on => "Walk on"
    :skip_walk | :skip_act => "Skip"
    :let_choose => "Let {game.journey.wager.traveler} choose"
    :watch_lull | :watch_act => "Watching…"
    :next_wager(_) => "Next wager"
    :take_open_road(_) => "Take the open road"
    :next_road(_) => "Next road"
    :start_again => if game.verdict == some(:won) { "Play again" } else { "Try again" }
  }
}

pub fn go_on() {
  refusal.forget()
  match game.offer() {
    :take_wager | :walk_on => game.walk_on()
    :skip_walk | :skip_act => {
      game.skip()
      stage.cut()
    }
    :let_choose => game.let_choose()
    :watch_lull | :watch_act => return
    :next_wager(index) => game.open_chapter(:tale(index))
    :take_open_road(number) | :next_road(number) => game.open_chapter(:road(number))
    :start_again => game.start_again()
  }
}
