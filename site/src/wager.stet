// A wager is a traveler, a road, and the change that the wind and the sun have bet on.
import ./cast { Person }
import ./mind { Beliefs, Choice, Mind, Trait }
import ./reasons
import ./stop { Stop }
import ./weather { Weather }

// At a fork, the choice that the traveler kept at the last stop decides which way they go.
pub type Leg = single(Stop) | fork(after_habit: Stop, after_change: Stop)

pub data Wager {
  title: Text = "",
  traveler: Text = "",
  person: Person = :barnaby,
  goal: Text = "",
  // The wind sets each wager, and the sun answers with a piece of advice.
  challenge: Text = "",
  advice: Text = "",
  // The last words, for a win and for a loss.
  moral: Text = "",
  regret: Text = "",
  // The least breath that it can be won with.
  par: Int = 0,
  mind: Mind,
  road: List<Leg>,
  // The wager is won if the traveler chooses the change here, in calm weather.
  last_stop: Stop,
}

// The stop at a position on the road, for a traveler who has just kept a certain choice.
pub fn Wager.stop_at(self, position: Size, last_kept: Choice) -> read Stop {
  claim identical(result, match (@road.get(position), last_kept) {
    (none, _) => @last_stop
    (some(:single(stop)), _) => stop
    (some(:fork(after_habit, _)), :habit) => after_habit
    (some(:fork(_, after_change)), :change) => after_change
  })

  if position >= @road.size { return @last_stop }
  match @road[position] {
    :single(stop) => stop
    :fork(after_habit, after_change) => if last_kept == :change {
      after_change
    } else {
      after_habit
    }
  }
}

pub fn Wager.forks_at(self, position: Size) -> Bool { @road.get(position) is some(:fork(_, _)) }

// Every stop, on either side of every fork.
pub fn Wager.stops(self) -> List<Stop> {
  var found = List<Stop>()
  for leg in @road {
    match leg {
      :single(stop) => found.push(stop)
      :fork(after_habit, after_change) => found.extend([after_habit, after_change])
    }
  }

  found + [@last_stop]
}

// The traits that this road puts to the test.
pub fn Wager.traits(self) -> List<Trait> {
  stops = @stops()
  Trait.all.filter(about => stops.any(stop => stop.about == about))
}

// How many more steps of belief a traveler needs, to make the last choice in the player's favor.
pub fn Wager.steps_to_go(self, beliefs: Beliefs) -> Int {
  claim (result == 0) == (reasons.choose(@last_stop, beliefs, Weather {}) == :change)
  claim result == 0 or reasons.leaning(@last_stop, beliefs, Weather {}) + result == 1

  max(1 - reasons.leaning(@last_stop, beliefs, Weather {}), 0)
}
