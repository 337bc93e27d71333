// The places, people and gestures that a tale can ask the picture for. None of them affects the
// rules.

pub type Place = milestone | hayfield | orchard | bridge | inn

pub type Person = barnaby

pub type Gesture = stand | huddle | unbutton | doff | rest_on_coat | hang_coat
