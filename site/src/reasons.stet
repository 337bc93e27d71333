// How a traveler chooses what to do, and then finds a reason for having done it.
import ./mind { Beliefs, Choice, Mind, Trait }
import ./stop { Nudge, Stop }
import ./weather { Element, Weather }

pub type Cause = character | weather(Element) | onlooker

// Of two causes that are equally plain, the one that's earlier here gets the credit.
pub const causes: [Cause; 5] = [
  :character, :onlooker, :weather(:gust), :weather(:shade), :weather(:warmth),
]

pub const character_plainness = 3
pub const onlooker_plainness = 5

// Each notch of strength adds this to an element's plainness. Cover takes one notch off, and being
// watched for puts one on.
pub const notch = 2

// The claims below spell out README.md's numbers, and read a stop's own fields, so that they share
// no constant and no helper with the code.
spec fn pushed(nudge: Nudge?, strength: Int) -> Int {
  match nudge?.toward {
    some(:change) => strength
    some(:habit) => -strength
    none => 0
  }
}

// Each step of belief and each notch of weather counts for one.
spec fn urge(stop: Stop, beliefs: Beliefs, weather: Weather) -> Int {
  beliefs.in_trait(stop.about)
    + (if stop.helped_by is some(other) { beliefs.in_trait(other) } else { 0 })
    + pushed(stop.gust, weather.gust)
    + pushed(stop.shade, weather.shade)
    + pushed(stop.warmth, weather.warmth)
}

// How many notches an element seems to have.
spec fn seeming(stop: Stop, mind: Mind, weather: Weather, element: Element) -> Int {
  (strength, nudge) = match element {
    :gust => (weather.gust, stop.gust)
    :shade => (weather.shade, stop.shade)
    :warmth => (weather.warmth, stop.warmth)
  }

  cover = if nudge is some(given) and given.cover is not none { 1 } else { 0 }
  wariness = if mind.watching.has(element) { 1 } else { 0 }
  if strength == 0 { 0 } else { strength - cover + wariness }
}

// The traveler changes if this is above zero, and otherwise keeps to the habit.
pub fn leaning(stop: Stop, beliefs: Beliefs, weather: Weather) -> Int {
  claim result == urge(stop, beliefs, weather) - stop.reluctance

  help = if stop.helped_by is some(other) { beliefs.in_trait(other) } else { 0 }
  pushes = stop.push(weather, :gust) + stop.push(weather, :shade) + stop.push(weather, :warmth)
  beliefs.in_trait(stop.about) + help + pushes - Int(stop.reluctance)
}

pub fn choose(stop: Stop, beliefs: Beliefs, weather: Weather) -> Choice {
  // A tie goes to the habit.
  claim (result == :change) == (urge(stop, beliefs, weather) > stop.reluctance)

  if leaning(stop, beliefs, weather) > 0 { :change } else { :habit }
}

// How much a cause stands out to the traveler, who doesn't notice it at all if this is zero.
pub fn plainness(stop: Stop, mind: Mind, weather: Weather, cause: Cause) -> Int {
  claim result >= 0
  claim result == match cause {
    :character => 3
    :weather(element) => 2 * seeming(stop, mind, weather, element)
    :onlooker => if stop.onlooker is some(onlooker) and weather.strength(onlooker.hidden_by) == 0 {
      5
    } else {
      0
    }
  }

  match cause {
    :character => character_plainness
    :weather(element) => weather_plainness(stop, mind, weather, element)
    :onlooker => if is_onlooker_in_sight(stop, weather) { onlooker_plainness } else { 0 }
  }
}

fn weather_plainness(stop: Stop, mind: Mind, weather: Weather, element: Element) -> Int {
  var notches: Int = weather.strength(element)
  if notches == 0 { return 0 }
  if stop.covers(element) { notches -= 1 }
  if mind.watching.has(element) { notches += 1 }
  notches * notch
}

pub fn is_onlooker_in_sight(stop: Stop, weather: Weather) -> Bool {
  stop.onlooker is some(onlooker) and weather.strength(onlooker.hidden_by) == 0
}

// Nobody blames the sun for making them button up, so a cause has to point the way that they went.
pub fn fits(stop: Stop, cause: Cause, choice: Choice) -> Bool {
  claim result == match cause {
    :character => true
    :weather(:gust) => stop.gust?.toward == some(choice)
    :weather(:shade) => stop.shade?.toward == some(choice)
    :weather(:warmth) => stop.warmth?.toward == some(choice)
    :onlooker => stop.onlooker?.explains == some(choice)
  }

  match cause {
    :character => true
    :weather(element) => stop.nudge(element) is some(nudge) and nudge.toward == choice
    :onlooker => stop.onlooker is some(onlooker) and onlooker.explains == choice
  }
}

// The one reason that the traveler gives for a choice.
pub fn explain(stop: Stop, mind: Mind, weather: Weather, choice: Choice) -> Cause {
  // It's something that they noticed, and that fits what they did.
  claim plainness(stop, mind, weather, result) > 0 and fits(stop, result, choice)

  // Nothing else that fits was more obvious.
  claim every other: Cause {
    if fits(stop, other, choice) {
      plainness(stop, mind, weather, other) <= plainness(stop, mind, weather, result)
    }
  }

  // Nobody blames weather that wasn't there, or an onlooker that was out of sight.
  claim if result is :weather(element) { weather.strength(element) > 0 }
  claim if result == :onlooker {
    stop.onlooker is some(onlooker) and weather.strength(onlooker.hidden_by) == 0
  }

  // Of two elements that are equally plain, a gust is blamed before shade, and shade before warmth.
  claim every blamed: Element, earlier: Element {
    if result == :weather(blamed)
        and Int(earlier) < Int(blamed)
        and fits(stop, :weather(earlier), choice) {
      seeming(stop, mind, weather, earlier) < seeming(stop, mind, weather, blamed)
    }
  }

  // What the player goes by: the traveler takes the credit just when no onlooker would explain the
  // act, and no weather that pushed that way seems more than gentle.
  claim (result == :character)
    == (not (is_onlooker_in_sight(stop, weather) and fits(stop, :onlooker, choice))
      and (every element: Element {
        if fits(stop, :weather(element), choice) { seeming(stop, mind, weather, element) <= 1 }
      }))

  var reason = Cause.character
  for cause in causes {
    is_plainer = plainness(stop, mind, weather, cause) > plainness(stop, mind, weather, reason)
    if is_plainer and fits(stop, cause, choice) { reason = cause }
  }

  reason
}

// The causes that were there to be noticed, whether or not they were.
pub fn present(stop: Stop, weather: Weather) -> List<Cause> {
  claim every cause: Cause {
    result.has(cause) == match cause {
      :character => true
      :weather(element) => weather.strength(element) > 0
      :onlooker => stop.onlooker is not none
    }
  }

  var found: List<Cause> = [:character]
  for element in Element.all {
    if weather.strength(element) > 0 { found.push(:weather(element)) }
  }

  if stop.onlooker is not none { found.push(:onlooker) }
  found
}

// A player is never punished for a belief that they've won, or for a dial that points their way:
// more of either can't turn the traveler back to the habit.
pub proof fn help_never_hurts(
  stop: Stop,
  weaker: Beliefs,
  firmer: Beliefs,
  less: Weather,
  more: Weather,
) {
  require every about: Trait { weaker.in_trait(about) <= firmer.in_trait(about) }
  require every element: Element {
    if fits(stop, :weather(element), :change) {
      less.strength(element) <= more.strength(element)
    } else {
      less.strength(element) == more.strength(element)
    }
  }

  claim if choose(stop, weaker, less) == :change { choose(stop, firmer, more) == :change }
}
