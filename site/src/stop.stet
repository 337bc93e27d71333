// A stop is a place on the road where the traveler has a choice to make.
import ./cast { Gesture, Person, Place }
import ./mind { Choice, Trait }
import ./weather { Element, Weather }

// What one element does at a stop.
pub data Nudge {
  toward: Choice,
  effect: Text = "",
  // What the traveler says on blaming it.
  excuse: Text = "",
  // Something about the place that makes this element easy to overlook.
  cover: Text? = none,
}

// An onlooker who would explain one choice, unless the weather gets them out of sight.
pub data Onlooker {
  name: Text = "",
  person: Person = :stranger,
  explains: Choice,
  hidden_by: Element,
  clue: Text = "",
  excuse: Text = "",
}

// The words for one of a stop's two choices.
pub data Act {
  label: Text = "",
  deed: Text = "",
  gesture: Gesture = :stand,
  // What the traveler says on taking the credit.
  boast: Text = "",
  // How the traveler goes back on it. A habit always stands, so only a change has this.
  undoing: Text = "",
}

pub data Stop {
  name: Text = "",
  place: Place = :milestone,
  // Whoever the traveler meets here.
  company: Person? = none,
  setting: Text = "",
  // The trait that the choice here says something about.
  about: Trait,
  // A second belief that also steers the choice.
  helped_by: Trait? = none,
  // How much belief and weather it takes, together, to bring the traveler to the brink of change.
  reluctance: i8,
  habit: Act = Act {},
  change: Act = Act {},
  gust: Nudge? = none,
  shade: Nudge? = none,
  warmth: Nudge? = none,
  onlooker: Onlooker? = none,
}

pub fn Stop.act(self, choice: Choice) -> read Act {
  if choice == :change { @change } else { @habit }
}

pub fn Stop.nudge(self, element: Element) -> read Nudge? {
  match element {
    :gust => @gust
    :shade => @shade
    :warmth => @warmth
  }
}

pub fn Stop.covers(self, element: Element) -> Bool {
  @nudge(element) is some(nudge) and nudge.cover is not none
}

// How hard one element pushes toward the change. It's negative if it pushes toward the habit.
pub fn Stop.push(self, weather: Weather, element: Element) -> Int {
  nudge = @nudge(element) else return 0
  nudge.toward.sign() * weather.strength(element)
}
