// Made-up stops and travelers, for testing the rules apart from any story.
import ./mind { Beliefs, Conviction, Mind }
import ./stop { Nudge, Onlooker, Stop }

// Warmth and shade both push toward the change, though only shade has cover. Gusts push back.
pub fn grove(reluctance: i8 = 0) -> Stop {
  Stop {
    about: :ease,
    reluctance,
    gust: Nudge { toward: :habit },
    shade: Nudge { toward: :change, cover: "Leaves" },
    warmth: Nudge { toward: :change },
  }
}

// An onlooker would explain the change, unless a gust distracts them.
pub fn watched_grove() -> Stop {
  Stop { ..grove(), onlooker: Onlooker { explains: :change, hidden_by: :gust } }
}

pub fn walker(ease: Conviction = 0) -> Mind { Mind { beliefs: Beliefs([(:ease, ease)]) } }
