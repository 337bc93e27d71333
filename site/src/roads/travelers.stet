// The travelers on the open road, and what each brings to it.
import ../stop { Stop }
import ../wager { Wager }
import ./barnaby
import ./bray
import ./crake
import ./quill
import ./wren

pub const stop_count = 8

pub data Traveler {
  // Every road of theirs has this wager's goal, kind of memory and calm last scene.
  tale: Wager,
  challenge: Text,
  advice: Text,
  // No two of these are at the same place. A road sets each one's reluctance, and may leave out its
  // onlooker.
  stops: [Stop; stop_count],
}

// This is the order in which they take turns.
pub const in_turn: List<Traveler> = [
  barnaby.traveler,
  crake.traveler,
  wren.traveler,
  bray.traveler,
  quill.traveler,
]
