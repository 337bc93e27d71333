// The places, people and gestures that a tale can ask the picture for. None of them affects the
// rules.

pub type Place =
  | milestone
  | hayfield
  | orchard
  | bridge
  | inn
  | chapel
  | well
  | crossroads
  | wood
  | hilltop
  | forge
  | mill
  | fair

pub type Person =
  | barnaby
  | crake
  | boy
  | parson
  | widow
  | landlady
  | fiddler
  | stranger
  | wren
  | carrier
  | constable
  | captain
  | smith
  | goose_girl
  | major
  | lady
  | lieutenant
  | doctor
  | publisher

pub type Gesture =
  | stand
  | huddle
  | unbutton
  | doff
  | rest_on_coat
  | hang_coat
  | spurn
  | offer
  | stride
  | wave
  | bluster
  | gaze
  | sit
  | turn_back
  | bow
  | take_notes
  | dance

// Whether a gesture changes how someone is dressed for the rest of the road.
pub fn Gesture.is_lasting(self) -> Bool { self is :unbutton | :doff | :rest_on_coat }
