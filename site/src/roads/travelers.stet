// The travelers, in the order in which they take turns on the open road.
import ./barnaby
import ./crake
import ./traveler { Traveler }

pub const in_turn: List<Traveler> = [barnaby.rambler, crake.rambler]
