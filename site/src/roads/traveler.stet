// What a traveler brings to the open road.
import ../stop { Stop }
import ../wager { Wager }

pub const stop_count = 8

pub data Traveler {
  // Every road of theirs has this wager's goal, kind of memory and calm last scene.
  tale: Wager,
  challenge: Text,
  advice: Text,
  // No two of these are at the same place. A road sets each one's reluctance, and may leave out its
  // onlooker.
  stops: [Stop; stop_count],
}
