// Puts a scene into words.
import ./mind { Conviction, Trait }
import ./reasons { Cause }
import ./records
import ./scene { Scene }
import ./stop { Stop }
import ./weather { Element, Strength, Weather }

pub table strength_name(strength: Strength) -> Str {
  0    => "No"
  1    => "Gentle"
  2    => "Firm"
  else => "Fierce"
}

pub fn cause_name(stop: Stop, cause: Cause) -> Text {
  match cause {
    :character => "Own character"
    :weather(element) => "The {element.name}"
    :onlooker => stop.onlooker?.name else panic("only a stop with an onlooker can name one")
  }
}

// A stop's name on the map, which has no room for "The".
pub fn map_label(stop: Stop) -> Text {
  name = stop.name.strip_prefix("The ") else stop.name
  name[..1].upper_ascii() + name[1..]
}

// The reason that the traveler gives, in their own voice.
pub fn thought(stop: Stop, scene: Scene) -> Text {
  words = match scene.reason {
    :character => some(stop.act(scene.choice).boast)
    :weather(element) => stop.nudge(element)?.excuse
    :onlooker => stop.onlooker?.excuse
  }

  words else panic("a reason always fits its stop")
}

pub fn outcome(traveler: Str, stop: Stop, scene: Scene) -> Text {
  if scene.reason == :character {
    side = if scene.choice == :change { stop.about.change } else { stop.about.habit }
    has_moved = scene.after.beliefs != scene.before.beliefs
    return "{traveler} takes the credit, and {if has_moved { "moves a step toward" } else { "is as sure as ever of" }} “{side}.”"
  }

  blame = "{traveler} puts it down to {cause_name(stop, scene.reason).lower_ascii()}"
  if scene.is_undone() {
    return "{blame}, so it doesn’t last. {stop.act(scene.choice).undoing}"
  }

  "{blame}, and thinks no more about it."
}

pub fn belief(about: Trait, conviction: Conviction) -> Text {
  if conviction == 0 { return "Undecided" }
  "{if conviction > 0 { about.change } else { about.habit }}, {conviction.abs()} of {mind.firmest}"
}

// How far the weather would have to shift for the traveler to choose the other way.
pub fn margin(leaning: Int) -> Text {
  notches = if leaning > 0 { leaning } else { 1 - leaning }
  "{notches.with_noun("notch", "notches")} from tipping {if leaning > 0 { "back" } else { "over" }}"
}

// What the traveler made of one possible cause.
pub fn finding(stop: Stop, scene: Scene, cause: Cause) -> Text {
  if cause == scene.reason { return "Gets the credit" }
  if not scene.noticed.has(cause) { return "Went unnoticed" }
  if reasons.fits(stop, cause, scene.choice) {
    "Noticed, but passed over"
  } else {
    "Noticed, but pushed the other way"
  }
}

// Takes the weather that starts the lightest win from here, if there is a win.
pub fn hint(best: Weather?) -> Text {
  weather = best else return "The wager can’t be won from here. Step back, or start over."
  if weather.is_calm() { return "Leave the weather alone here." }
  used = Element.all.filter(element => weather.strength(element) > 0)
  names =
    used.map(element => "{strength_name(weather.strength(element)).lower_ascii()} {element.name}")
  "Try {names.join(" with ")}."
}

pub fn score(breath: Int, par: Int) -> Text {
  spent = breath.with_noun("breath", "breaths")
  if records.earns_feather(breath, par) {
    "{spent}: the lightest touch there is."
  } else {
    "{spent}. It can be done in {par}."
  }
}

// A class that says what a scene did to the traveler.
pub fn scene_class(scene: Scene) -> Literal {
  if scene.reason != :character { return "disowned" }
  if scene.choice == :change { "changed" } else { "hardened" }
}

pub fn belief_to_go(steps_to_go: Int) -> Text {
  if steps_to_go == 0 {
    "Enough belief, if it holds"
  } else {
    "{steps_to_go.with_noun("step", "steps")} of belief to go"
  }
}
