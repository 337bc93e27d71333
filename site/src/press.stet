// The mouse, a finger, a pen and the space bar click when they're let go, and the story may have
// moved on by then. A press on the main button counts only if its offer still stands.
import browser
import ./chapter { Chapter }
import ./game
import ./journeys
import ./offer { Offer }

// An offer only stands at the stop where it was made. There's none until a wager is shown.
data Press { offer: Offer?, chapter: Chapter, position: Size }

fn press_now() -> Press {
  Press {
    offer: if journeys.is_looking { none } else { game.offer() },
    chapter: game.chapter,
    position: game.position,
  }
}

// What was offered as each pointer that's down began to press, and as the one that will click did.
var held = Map<Int, Press>()
var clicking: Press? = none

var space_bar: Press? = none
var last_click_was_on_skip = false

// A phone may give the button a tap that only landed near it, so this hears the whole window.
task follow_pointers {
  window.on_pointerdown(pointer => {
    @held[pointer.pointer_id] = press_now()
    @clicking = press_now()
  })

  window.on_pointerup(pointer => @clicking = @held.swap_remove(pointer.pointer_id))
  window.on_pointercancel(pointer => _ = @held.swap_remove(pointer.pointer_id))
}

pub fn key_down(key: KeyEvent) {
  if key.key == " " and not key.repeat { @space_bar = press_now() }
}

pub fn key_up(key: KeyEvent) {
  if key.key == " " and @space_bar.take() != press_now() { key.prevent_default() }
}

// Returns whether the click counts.
pub fn click(click_count: Int) -> Bool {
  // A key's click has no count, and a screen reader's may have no pointer.
  if click_count == 0 { return true }
  begun = @clicking.take() else press_now()
  is_skip = begun.offer is some(offered) and offered.is_skip()

  // A double click on Skip is one skip.
  is_spent = click_count == 2 and @last_click_was_on_skip and not is_skip
  @last_click_was_on_skip = is_skip
  begun == press_now() and not is_spent
}
