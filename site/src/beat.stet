// The beats in which the page tells a journey, which the player waits through or moves on from.

pub type Beat =
  | prologue
  | walking
  | choosing
  // The lull opens the last scene, where the player can only watch.
  | lull
  | acting
  | explaining
  | settled
  | judged

pub const walk_time = 2400ms

// How long a beat lasts, or none if it waits for the player.
pub table length(beat: Beat) -> Duration? {
  :walking    => walk_time
  :lull       => 2500ms
  :acting     => 1500ms
  :explaining => 2500ms
  else        => none
}

// Whether the scene at this stop has been played.
pub fn Beat.follows_act(self) -> Bool { self is :acting | :explaining | :settled | :judged }

pub fn Beat.shows_reason(self) -> Bool { self is :explaining | :settled | :judged }

pub fn Beat.shows_outcome(self) -> Bool { self is :settled | :judged }

// How many scenes the player has seen to their end, at this beat of a stop.
pub fn Beat.scenes_seen(self, position: Size) -> Size {
  position + (if @shows_outcome() { 1 } else { 0 })
}
