// Keeps the state of play, and lets time pass. The rules are in play.stet.
import ./address
import ./beat { Beat }
import ./chapter { Chapter }
import ./journeys
import ./offer { Offer }
import ./pauses
import ./play { Play }
import ./refusal
import ./scene { Scene }
import ./weather { Element, Strength, fiercest }
import ./wins

// Play starts from the address alone, and looking.stet then calls come_back to add what was kept.
var state = Play(address.road() else :tale(0))

pub live chapter = @state.chapter
pub live journey = @state.journey
pub live now = @state.now
pub live sky = @state.sky
pub live hint = @state.hint
pub live verdict = @state.verdict()
pub live position = @state.position()
pub live here = @journey.stop_at(@position)
pub live is_last_stop = @position == @journey.wager.road.size
pub live played: Scene? = @journey.scenes.get(@position)
pub live can_set_weather = @state.can_set_weather()
pub live breath = @journey.breath() + (if @now.follows_act() { 0 } else { @sky.breath() })
pub live can_step_back = not @journey.scenes.is_empty()

// A scene is worked out all at once, but its effect on the traveler isn't shown until it ends.
pub live shown_mind = match @played {
  some(scene) if not @now.shows_outcome() => scene.before
  else => @journey.mind()
}

// Every page test checks this after each event, whatever has changed the wager or the address.
tested claim address.road() == (if @chapter is :road(_) { some(@chapter) } else { none })

task keep_address {
  // Back or Forward within the page can bring back an older address.
  restart on @chapter, address.road()

  address.show(@chapter)
}

// A beat that's interrupted starts again when the player is back.
task keep_time {
  run while pauses.is_player_here
  restart on @now, @position

  // The end of a beat writes nothing else, so it has no way to remove a win.
  claim never uses Storage.set except [wins.save, journeys.write_journey, journeys.write_open]

  await sleep(beat.length(@now) else return)
  @state.end_beat()
  if @state.win() is some(win) { wins.save(win) }
  if @verdict is not none { note_played() }
}

// Nothing tells a page when there's room again.
task keep_wins {
  run while pauses.is_player_here and wins.has_failed

  claim never uses Storage.set except [wins.try_again]

  loop {
    wins.try_again()
    await sleep(2s)
  }
}

// This is called just once, so another tab can't change what's on this one's screen.
pub fn come_back() {
  claim never uses Storage.set except [journeys.write_open]

  // A road that the address asked for outranks the remembered wager.
  if @chapter is :road(_) {
    resume(@chapter)
    journeys.note_open(@chapter)
  } else {
    resume(journeys.last_wager)
  }
}

fn resume(wanted: Chapter) { @state = Play.resume(wanted, journeys.weather_of(wanted)) }

// Keeps the journey, and remembers its wager. This is only for when the player changes the journey.
// A tab that merely shows an older one, or leaves it, mustn't save over another tab's.
fn note_played() {
  journeys.keep(@chapter, @state.weather_to_keep())

  // Another tab may have opened another wager since this one was opened.
  journeys.note_open(@chapter)
}

pub fn set_weather(element: Element, strength: Strength) { @state.set_weather(element, strength) }

// Turns an element up a notch, and from its fiercest back to nothing.
pub fn stir(element: Element) {
  set_weather(element, (@sky.strength(element) + 1) % (fiercest + 1))
}

// This isn't a live value, since the compiler can't tell that one that reads the wins never saves
// one, as app.stet claims.
pub fn offer() -> Offer { @state.offer(wins.records, journeys.last_road) }

pub fn walk_on() { @state.walk_on() }

pub fn skip() { @state.skip() }

pub fn let_choose() {
  @state.let_choose()
  note_played()
}

// The verdict has already ended the kept journey, so any that's there now is another tab's.
pub fn start_again() { @state.start_again() }

pub fn start_over() {
  @state = Play(@chapter)
  note_played()
}

// The wager that's already open is left as it is.
pub fn open_chapter(wanted: Chapter) {
  refusal.forget()
  if wanted == @chapter { return }
  resume(wanted)
  journeys.note_open(wanted)
}

// Another tab may have opened another road, but that's no reason to leave this one.
pub fn take_open_road() {
  open_chapter(:road(@chapter.road_number() else journeys.last_road))
}

pub fn step_back() {
  if not @can_step_back { return }
  @state.step_back()
  note_played()
}

pub fn ask_for_hint() {
  @state.ask_for_hint()
  if @hint is not none { Window.scroll_into_view("hint") }
}
