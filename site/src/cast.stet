// The places, people and gestures that a tale can ask the picture for. None of them affects the
// rules.

pub type Place =
  | milestone
  | hayfield
  | orchard
  | bridge
  | inn
  | chapel
  | well
  | crossroads
  | wood
  | hilltop

pub type Person =
  | barnaby
  | crake
  | boy
  | parson
  | widow
  | landlady
  | fiddler
  | stranger
  | wren
  | carrier
  | constable

pub type Gesture =
  | stand
  | huddle
  | unbutton
  | doff
  | rest_on_coat
  | hang_coat
  | spurn
  | offer
  | stride
  | wave
  | bluster
  | gaze
  | sit
  | turn_back
