// The numbered roads. atlas.txt has a line for each, such as this:
//
//     3 | par 5 | trust 0, belonging -1 | crossroads 0, wood 3 or inn 5, well 1, chapel 3
//
// That's its number, its par, the starting beliefs, and each stop's place and reluctance. At a
// fork, the first stop follows a habit and the second a change. A stop has its onlooker only if
// the word "onlooker" follows it.
//
// The lines were drawn at random once, and kept if they passed the checks in atlas.tests. Players
// share these numbers and have wins saved under them, so never change a line.
import ../mind { Beliefs, Conviction, Mind, Trait }
import ../stop { Stop }
import ../tales/all { wagers }
import ../wager { Leg, Wager }
import ./travelers { Traveler, stop_count }

pub const road_count = 500

pub type RoadNumber = Int where 1 <= it <= road_count

pub const numbers: List<RoadNumber> = List.filled_by(road_count, i => i + 1)

// The road that a person means by what they've typed, or put in an address.
pub fn read_number(text: Str) -> RoadNumber? { RoadNumber.of(try text.trim().parse_digits(10)) }

type StopIndex = Int where 0 <= it < stop_count

// One of the traveler's stops, as a road has it.
data Visit { stop: StopIndex, reluctance: i8, has_onlooker: Bool }

type Stretch = single(Visit) | fork(Visit, Visit)

data Layout { par: Int, beliefs: Beliefs, legs: List<Stretch> }

const lines: Str = embed "atlas.txt"

const layouts: List<Layout> = numbers.map(number => {
  read_layout(number) else panic("atlas.txt can't be read at road {number}")
})

fn traveler_on(number: RoadNumber) -> read Traveler {
  travelers.in_turn[(number - 1) % travelers.in_turn.size]
}

// Wins and journeys are saved under this.
pub fn title(number: RoadNumber) -> Text { "Road {number}" }

pub fn par(number: RoadNumber) -> Int { layouts[number - 1].par }

pub fn road(number: RoadNumber) -> Wager {
  spec tale = wagers[(number - 1) % 5]
  claim never panics
  claim result.title == title(number) and result.par == par(number)
  claim result.traveler == tale.traveler and result.person == tale.person
  claim result.goal == tale.goal and identical(result.last_stop, tale.last_stop)
  claim result.mind.memory == tale.mind.memory and result.mind.watching.is_empty()

  (traveler, layout) = (traveler_on(number), layouts[number - 1])
  Wager {
    ..traveler.tale,
    title: title(number),
    challenge: traveler.challenge,
    advice: traveler.advice,
    par: layout.par,
    mind: Mind { beliefs: layout.beliefs, memory: traveler.tale.mind.memory },
    road: layout.legs.map(stretch => leg_of(traveler, stretch)),
  }
}

fn leg_of(traveler: Traveler, stretch: Stretch) -> Leg {
  match stretch {
    :single(only) => :single(stop_of(traveler, only))
    :fork(after_habit, after_change) =>
      :fork(stop_of(traveler, after_habit), stop_of(traveler, after_change))
  }
}

fn stop_of(traveler: Traveler, visit: Visit) -> Stop {
  stop = traveler.stops[visit.stop]
  Stop {
    ..stop,
    reluctance: visit.reluctance,
    onlooker: if visit.has_onlooker { stop.onlooker } else { none },
  }
}

fn read_layout(number: RoadNumber) -> Layout? {
  [label, score, held, route] =
    (try lines.lines().get(number - 1)).split_text(" | ").list() else return none
  if label != "{number}" { return none }

  var convictions = List<(Trait, Conviction)>()
  for belief in held.split_text(", ") {
    (about, steps) = belief.cut(' ')
    convictions.push((try Trait.from_name(about), try Conviction.of(try steps?.to_int())))
  }

  var legs = List<Stretch>()
  for leg in route.split_text(", ") {
    (first, second) = leg.cut_text(" or ")
    visit = try read_visit(traveler_on(number), first)
    legs.push(match second {
      some(other) => :fork(visit, try read_visit(traveler_on(number), other))
      none => :single(visit)
    })
  }

  Layout { par: try score.strip_prefix("par ")?.to_int(), beliefs: Beliefs(convictions), legs }
}

fn read_visit(traveler: Traveler, words: Str) -> Visit? {
  (place, reluctance) = (words.strip_suffix(" onlooker") else words).cut(' ')
  Visit {
    stop: try traveler.stops.find_where(stop => stop.place.name == place),
    reluctance: try i8.of(try reluctance?.to_int()),
    has_onlooker: words.ends_with(" onlooker"),
  }
}
