// Keeps the state of play, and lets time pass. The rules are in play.stet.
import tab
import ./beat
import ./play { Play }
import ./scene { Scene }
import ./weather { Element, Strength, fiercest }
import ./wins

var state = Play(0)
pub var shows_guide = false

pub live chapter = @state.chapter
pub live trip = @state.trip
pub live now = @state.now
pub live sky = @state.sky
pub live hint = @state.hint
pub live verdict = @state.verdict()
pub live position = @state.position()
pub live here = @trip.stop_at(@position)
pub live is_last_stop = @position == @trip.wager.road.size
pub live played: Scene? = @trip.scenes.get(@position)
pub live can_set_weather = @state.can_set_weather()
pub live has_earned_next = @state.has_earned_next()
pub live breath = @trip.breath() + (if @now.follows_act() { 0 } else { @sky.breath() })
pub live can_step_back = not @trip.scenes.is_empty()

// A scene is worked out all at once, but its effect on the traveler isn't shown until it ends.
pub live shown_mind = match @played {
  some(scene) if not @now.shows_outcome() => scene.before
  else => @trip.mind()
}

// A beat that's interrupted starts again when the player is back.
task keep_time {
  run while tab.visible and not @shows_guide
  restart on @now, @position

  // No beat can remove a win.
  claim never uses Storage.set except [wins.save]

  await sleep(beat.length(@now) else return)
  @state.end_beat()
  if @state.win() is some(win) { wins.save(win) }
}

pub fn set_weather(element: Element, strength: Strength) { @state.set_weather(element, strength) }

// Turns an element up a notch, and from its fiercest back to nothing.
pub fn stir(element: Element) {
  set_weather(element, (@sky.strength(element) + 1) % (fiercest + 1))
}

pub fn go_on() { @state.go_on() }

pub fn start_over() { open_chapter(@chapter) }

pub fn open_chapter(index: Size) { @state = Play(index) }

pub fn step_back() { @state.step_back() }

pub fn open_guide() { @shows_guide = true }

pub fn close_guide() { @shows_guide = false }

pub fn ask_for_hint() {
  @state.ask_for_hint()
  if @hint is not none { Window.scroll_into_view("hint") }
}
