// How a traveler chooses what to do, and then finds a reason for having done it.
import ./mind { Beliefs, Choice, Mind }
import ./stop { Stop }
import ./weather { Element, Weather }

pub type Cause = character | weather(Element) | rival

// Of two causes that are equally plain, the one that's earlier here gets the credit.
pub const causes: [Cause; 5] = [
  :character, :rival, :weather(:gust), :weather(:shade), :weather(:warmth),
]

pub const character_plainness = 3
pub const rival_plainness = 5

// Each notch of strength adds this to an element's plainness. Cover takes one notch off, and being
// watched for puts one on.
pub const notch = 2

// The traveler changes if this is above zero, and otherwise keeps to the habit.
pub fn leaning(stop: Stop, beliefs: Beliefs, weather: Weather) -> Int {
  help = if stop.helped_by is some(other) { beliefs.in_trait(other) } else { 0 }
  pushes = stop.push(weather, :gust) + stop.push(weather, :shade) + stop.push(weather, :warmth)
  beliefs.in_trait(stop.about) + help + pushes - Int(stop.reluctance)
}

pub fn choose(stop: Stop, beliefs: Beliefs, weather: Weather) -> Choice {
  if leaning(stop, beliefs, weather) > 0 { :change } else { :habit }
}

// How much a cause stands out to the traveler, who doesn't notice it at all if this is zero.
pub fn plainness(stop: Stop, mind: Mind, weather: Weather, cause: Cause) -> Int {
  claim result >= 0

  match cause {
    :character => character_plainness
    :weather(element) => weather_plainness(stop, mind, weather, element)
    :rival => if is_rival_in_sight(stop, weather) { rival_plainness } else { 0 }
  }
}

fn weather_plainness(stop: Stop, mind: Mind, weather: Weather, element: Element) -> Int {
  var notches: Int = weather.strength(element)
  if notches == 0 { return 0 }
  if stop.covers(element) { notches -= 1 }
  if mind.watching.has(element) { notches += 1 }
  notches * notch
}

pub fn is_rival_in_sight(stop: Stop, weather: Weather) -> Bool {
  stop.rival is some(rival) and weather.strength(rival.hidden_by) == 0
}

// Nobody blames the sun for making them button up, so a cause has to point the way that they went.
pub fn fits(stop: Stop, cause: Cause, choice: Choice) -> Bool {
  match cause {
    :character => true
    :weather(element) => stop.nudge(element) is some(nudge) and nudge.toward == choice
    :rival => stop.rival is some(rival) and rival.explains == choice
  }
}

// The one reason that the traveler gives for a choice.
pub fn explain(stop: Stop, mind: Mind, weather: Weather, choice: Choice) -> Cause {
  // It's something that they noticed, and that fits what they did.
  claim plainness(stop, mind, weather, result) > 0 and fits(stop, result, choice)

  // Nothing else that fits was more obvious.
  claim every other: Cause {
    if fits(stop, other, choice) {
      plainness(stop, mind, weather, other) <= plainness(stop, mind, weather, result)
    }
  }

  // Nobody blames weather that wasn't there, or a rival that was out of sight.
  claim if result is :weather(element) { weather.strength(element) > 0 }
  claim if result == :rival {
    stop.rival is some(rival) and weather.strength(rival.hidden_by) == 0
  }

  var reason = Cause.character
  for cause in causes {
    is_plainer = plainness(stop, mind, weather, cause) > plainness(stop, mind, weather, reason)
    if is_plainer and fits(stop, cause, choice) { reason = cause }
  }

  reason
}

// The causes that were there to be noticed, whether or not they were.
pub fn present(stop: Stop, weather: Weather) -> List<Cause> {
  var found: List<Cause> = [:character]
  for element in Element.all {
    if weather.strength(element) > 0 { found.push(:weather(element)) }
  }

  if stop.rival is not none { found.push(:rival) }
  found
}
