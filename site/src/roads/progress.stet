// How far a player has got along the open road.
import ../records { Records, earns_feather }
import ./atlas { RoadNumber, road_count }

spec fn has_won(records: Records, number: Int) -> Bool { records.best("Road {number}") is not none }

// How many roads on it is from one to another, going round from 500 to 1.
spec fn distance(from: Int, to: Int) -> Int {
  if to > from { to - from } else { to + 500 - from }
}

// The next higher road that isn't won. It's none if every other road is.
pub fn next_unwon(records: Records, after: RoadNumber) -> RoadNumber? {
  claim if result is some(next) { next != after and not has_won(records, next) }
  claim every other: RoadNumber {
    if other != after and not has_won(records, other) {
      result is some(next) and distance(after, next) <= distance(after, other)
    }
  }

  for number in after + 1..=road_count {
    if records.best(atlas.title(number)) is none { return number }
  }

  for number in 1..after {
    if records.best(atlas.title(number)) is none { return number }
  }

  none
}

pub data Tally { won: Int, feathers: Int }

pub fn tally(records: Records) -> Tally {
  claim result.won == atlas.numbers.count(number => has_won(records, number))
  claim 0 <= result.feathers <= result.won <= 500

  Tally {
    won: atlas.numbers.count(number => records.best(atlas.title(number)) is not none),
    feathers: atlas.numbers.count(number => {
      records.best(atlas.title(number)) is some(breath) and earns_feather(breath, atlas.par(number))
    }),
  }
}
