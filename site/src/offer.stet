// What the main button offers. Play.offer decides it, and main_button.stet words it and does it.
import ./chapter { TaleIndex }
import ./roads/atlas { RoadNumber }

pub type Offer =
  | take_wager
  | skip_walk
  | let_choose
  // Here, and in the calm scene, an act and its explanation count as one.
  | skip_act
  | walk_on
  | watch_lull
  | watch_act
  | next_wager(TaleIndex)
  | take_open_road(RoadNumber)
  | next_road(RoadNumber)
  // This follows a loss, or a win that leaves no road to go on to.
  | start_again

pub fn Offer.is_skip(self) -> Bool { self is :skip_walk | :skip_act }

pub fn Offer.is_watching(self) -> Bool { self is :watch_lull | :watch_act }
