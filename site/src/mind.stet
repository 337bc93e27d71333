// What travelers believe about themselves, and what weather they're watching for.
import ./weather { Element }

// A trait runs from a traveler's old habit to the change that a wager asks for.
pub table Trait | habit: Str         | change: Str {
  ease          | "Buttoned up"      | "Easygoing"
  generosity    | "Tight-fisted"     | "Open-handed"
  trust         | "Needs nobody"     | "Likes company"
  belonging     | "Never going back" | "Misses home"
  humility      | "Never wrong"      | "Can give way"
  whimsy        | "By the book"      | "Follows a fancy"
}

pub type Choice = habit | change

pub fn Choice.sign(self) -> Int {
  if self == :change { 1 } else { -1 }
}

pub const firmest = 3

// This is negative on the side of the habit, and positive on the side of the change.
pub type Conviction = Int where -firmest <= it <= firmest

// Beliefs are a traveler's preferences. Nothing else about a traveler sways a choice.
pub type Beliefs { convictions: [Conviction; 6] = [0; 6] }

pub fn Beliefs.new(held: [(Trait, Conviction)]) -> Beliefs {
  // A traveler is undecided about any trait that isn't listed.
  claim every about: Trait {
    result.in_trait(about) == (held.last_where(pair => pair.0 == about)?.1 else 0)
  }

  var beliefs = Beliefs {}
  for (about, conviction) in held { beliefs.convictions[Int(about)] = conviction }

  beliefs
}

pub fn Beliefs.in_trait(self, about: Trait) -> Conviction { @convictions[Int(about)] }

// The beliefs of someone who has made a choice, and thinks that it shows who they are.
pub fn Beliefs.after_owning(self, about: Trait, choice: Choice) -> Beliefs {
  var beliefs = self
  beliefs.convictions[Int(about)] = (@in_trait(about) + choice.sign()).clamp(-firmest, firmest)
  beliefs
}

// Most travelers forget the weather after one stop, but some write it down.
pub type Memory = short | long

pub data Mind { beliefs: Beliefs, memory: Memory = :short, watching: List<Element> = [] }
