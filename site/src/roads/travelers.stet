// The travelers, in the order in which they take turns on the open road.
import ./barnaby
import ./bray
import ./crake
import ./quill
import ./traveler { Traveler }
import ./wren

pub const in_turn: List<Traveler> = [
  barnaby.rambler,
  crake.rambler,
  wren.rambler,
  bray.rambler,
  quill.rambler,
]
