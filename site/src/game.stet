// The state of play, and everything that the player can do to it.
import storage
import ./beat { Beat }
import ./journey { Journey }
import ./planner
import ./records { Records }
import ./scene { Scene }
import ./tales/all { wagers }
import ./weather { Element, Strength, Weather, fiercest }
import ./wording

pub var chapter = 0
pub var trip = Journey(wagers[0])
pub var now = Beat.prologue

// The weather that the player has called up for this stop.
pub var sky = Weather {}
pub var hint: Text? = none

live saved = storage.slot("records", Records())
pub live best_wins = @saved.value

pub live position = @trip.scenes.size - (if @now.follows_act() { 1 } else { 0 })
pub live here = @trip.stop_at(@position)
pub live is_last_stop = @position == @trip.wager.road.size
pub live played: Scene? = @trip.scenes.get(@position)
pub live can_set_weather = @now is :walking | :choosing and not @is_last_stop
pub live has_earned_next = @trip.verdict() == some(:won) and @chapter + 1 < wagers.size
pub live breath = @trip.breath() + (if @now.follows_act() { 0 } else { @sky.breath() })
pub live can_step_back = not @trip.scenes.is_empty()

// A scene is worked out all at once, but its effect on the traveler isn't shown until it ends.
pub live shown_mind = match @played {
  some(scene) if not @now.shows_outcome() => scene.before
  else => @trip.mind()
}

task keep_time {
  restart on @now, @position

  await sleep(beat.length(@now) else return)
  match @now {
    :walking => @now = if @is_last_stop { :lull } else { :choosing }
    :lull => play_scene()
    :acting => @now = :explaining
    else => settle()
  }
}

fn play_scene() {
  @trip.play(@sky)
  @hint = none
  @now = :acting
}

fn settle() {
  @sky = Weather {}
  @now = if @trip.is_over() { :judged } else { :settled }
  if @trip.verdict() == some(:won) {
    (title, spent) = (copy @trip.wager.title, @trip.breath())
    @saved.change(it => it.add_win(title, spent))
  }
}

pub fn set_weather(element: Element, strength: Strength) {
  if @can_set_weather { @sky.set(element, strength) }
}

// Turns an element up a notch, and from its fiercest back to nothing.
pub fn stir(element: Element) {
  set_weather(element, (@sky.strength(element) + 1) % (fiercest + 1))
}

// Does whatever the main button offers. Nothing can hurry a beat that ends by itself.
pub fn go_on() {
  match @now {
    :prologue | :settled => @now = :walking
    :choosing => play_scene()
    :judged => open_chapter(if @has_earned_next { @chapter + 1 } else { @chapter })
    else => return
  }
}

pub fn start_over() { open_chapter(@chapter) }

pub fn open_chapter(index: Int) {
  @chapter = index
  @trip = Journey(wagers[index])
  @sky = Weather {}
  @hint = none
  @now = :prologue
}

// Takes back the last weather that the player made, and leaves it on the dials to be changed.
pub fn step_back() {
  if not @can_step_back { return }
  last = min(@trip.scenes.size, @trip.wager.road.size) - 1
  @sky = @trip.scenes[last].weather
  @trip.rewind(last)
  @hint = none
  @now = :choosing
}

pub fn ask_for_hint() {
  if @can_set_weather {
    @hint = wording.hint(planner.lightest_win(@trip).map(plan => plan.weathers[0]))
  }
}
