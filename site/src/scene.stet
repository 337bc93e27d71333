// A scene is all that happens at one stop: one act, one reason for it, and what comes of that.
import ./mind { Choice, Mind, Trait }
import ./reasons { Cause }
import ./stop { Stop }
import ./weather { Element, Weather }

pub type Scene {
  pub readonly weather: Weather,
  pub readonly choice: Choice,
  pub readonly noticed: List<Cause>,
  pub readonly reason: Cause,
  // What stands once the weather has passed, which differs from the choice if that was undone.
  pub readonly kept: Choice,
  pub readonly before: Mind,
  pub readonly after: Mind,
}
  // The act has one explanation, and it's something that the traveler noticed.
  claim @noticed.has(@reason)
  // Only an act that the traveler takes the credit for changes what they believe.
  claim @reason == :character or @after.beliefs == @before.beliefs
  // A traveler ends a stop with the change just when they chose it and took the credit.
  claim (@kept == :change) == (@choice == :change and @reason == :character)
  // They go on to watch for the weather that they noticed, and a long memory adds all that it had.
  claim @after.memory == @before.memory
  claim every element: Element {
    @after.watching.has(element)
      == (@noticed.has(:weather(element))
        or (@before.memory == :long and @before.watching.has(element)))
  }

pub fn Scene.new(stop: Stop, mind: Mind, weather: Weather) -> Scene {
  claim result.weather == weather and result.before == mind
  claim result.choice == reasons.choose(stop, mind.beliefs, weather)
  claim result.reason == reasons.explain(stop, mind, weather, result.choice)

  claim every cause: Cause {
    result.noticed.has(cause) == (reasons.plainness(stop, mind, weather, cause) > 0)
  }

  // An act that they take the credit for stands, and moves one belief a step in its direction.
  claim if result.reason == :character {
    result.kept == result.choice
      and (every about: Trait {
        step = if about == stop.about { result.choice.sign() } else { 0 }
        result.after.beliefs.in_trait(about) == (mind.beliefs.in_trait(about) + step).clamp(-3, 3)
      })
  }

  // A player who keeps to one notch of weather that isn't being watched for is never blamed.
  claim every element: Element {
    if weather.strength(element) <= 1 and not mind.watching.has(element) {
      result.reason != :weather(element)
    }
  }

  // The weather can't make anyone believe that they've changed while it's fiercely pushing them to.
  claim every element: Element {
    if stop.push(weather, element) >= 3 {
      result.after.beliefs.in_trait(stop.about) <= mind.beliefs.in_trait(stop.about)
    }
  }

  // Nobody starts to watch for weather that wasn't there, or that was gentle and under cover.
  claim every element: Element {
    is_hidden = weather.strength(element) <= (if stop.covers(element) { 1 } else { 0 })
    if is_hidden and not mind.watching.has(element) { not result.after.watching.has(element) }
  }

  choice = reasons.choose(stop, mind.beliefs, weather)
  noticed = reasons.causes.filter(cause => reasons.plainness(stop, mind, weather, cause) > 0)
  reason = reasons.explain(stop, mind, weather, choice)
  is_owned = reason == :character
  kept = if is_owned { choice } else { Choice.habit }
  after = Mind {
    beliefs: if is_owned { mind.beliefs.after_owning(stop.about, choice) } else { mind.beliefs },
    memory: mind.memory,
    watching: watched_after(mind, noticed),
  }

  Scene { weather, choice, noticed, reason, kept, before: mind, after }
}

// Travelers watch for any weather that they've noticed, whether or not they blamed it.
fn watched_after(mind: Mind, noticed: [Cause]) -> List<Element> {
  Element.all.filter(element => {
    noticed.has(:weather(element)) or (mind.memory == :long and mind.watching.has(element))
  })
}

pub fn Scene.is_undone(self) -> Bool { @kept != @choice }
