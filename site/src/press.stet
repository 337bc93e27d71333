// The mouse, a finger, a pen and the space bar click when they're let go, and the story may have
// moved on by then. A press on the main button counts only if its offer still stands.
import browser
import ./game { Offer }

// What was offered as each pointer that's down began to press, and as the one that will click did.
var held = Map<Int, Offer>()
var clicking: Offer? = none

var space_bar: Offer? = none
var last_click_was_on_skip = false

// A phone may give the button a tap that only landed near it, so this hears the whole window.
task follow_pointers {
  window.on_pointerdown(pointer => {
    @held[pointer.pointer_id] = game.offer()
    @clicking = game.offer()
  })

  window.on_pointerup(pointer => @clicking = @held.swap_remove(pointer.pointer_id))
  window.on_pointercancel(pointer => _ = @held.swap_remove(pointer.pointer_id))
}

pub fn key_down(key: KeyEvent) {
  if key.key == " " and not key.repeat { @space_bar = game.offer() }
}

pub fn key_up(key: KeyEvent) {
  if key.key == " " and @space_bar.take() != game.offer() { key.prevent_default() }
}

pub fn click(click_count: Int) {
  // A key's click has no count, and a screen reader's may have no pointer.
  if click_count == 0 { return game.go_on() }
  offered = @clicking.take() else game.offer()

  // A double click on Skip is one skip.
  is_spent = click_count == 2 and @last_click_was_on_skip and not offered.is_skip
  @last_click_was_on_skip = offered.is_skip
  if offered == game.offer() and not is_spent { game.go_on() }
}
