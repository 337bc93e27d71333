// In the last wager, the traveler never forgets any weather that she has noticed.
import ../mind { Beliefs, Mind }
import ../stop { Act, Nudge, Onlooker, Stop }
import ../wager { Wager }

pub const tale = Wager {
  title: "The Skeptic",
  traveler: "Dr. Quill",
  person: :doctor,
  goal: "Get Dr. Quill to dance.",
  challenge: "Dr. Quill writes the almanac. She has read Aesop, she knows all about us, and she takes notes.",
  advice: "Whatever she notices, she’ll watch for all day. Stay under cover, and spend each of us carefully.",
  moral: "Next year’s almanac proves that the weather has no influence on anyone. The wind and the sun have it framed.",
  regret: "Dr. Quill records the dancing, to two decimal places. There’s a footnote about the two of you.",
  par: 8,
  mind: Mind { beliefs: Beliefs([(:whimsy, -2)]), memory: :long },
  road: [:single(mill), :single(well), :single(orchard), :single(forge), :single(bridge)],
  last_stop: fair,
}

pub const mill = Stop {
  name: "The windmill",
  place: :mill,
  setting: "She has allowed four minutes for counting the turns of the sails.",
  about: :whimsy,
  reluctance: -2,
  habit: Act {
    label: "Count the turns",
    deed: "She counts forty-one, and writes it down.",
    gesture: :take_notes,
    boast: "I am a person who counts things.",
  },
  change: Act {
    label: "Just watch",
    deed: "She loses count, and goes on watching.",
    gesture: :gaze,
    boast: "I stopped because I liked it. How very odd.",
    undoing: "She starts again from one.",
  },
  gust: Nudge {
    toward: :change,
    effect: "The sails blur prettily.",
    excuse: "Excessive wind. Observation spoiled.",
    cover: "It’s always windy at a mill.",
  },
  shade: Nudge {
    toward: :habit,
    effect: "There’s no glare on the page.",
    excuse: "Overcast. One could hardly do anything but work.",
  },
  warmth: Nudge { toward: :change, effect: "The numbers swim.", excuse: "Mild sunstroke. Noted." },
}

pub const well = Stop {
  name: "The wishing well",
  place: :well,
  setting: "She has a penny, and a means of measuring the depth with it.",
  about: :whimsy,
  reluctance: -1,
  habit: Act {
    label: "Time the splash",
    deed: "She times the splash. It’s thirty-one feet.",
    gesture: :take_notes,
    boast: "A well is a hole. I deal in facts.",
  },
  change: Act {
    label: "Make a wish",
    deed: "She shuts her eyes before she lets go.",
    gesture: :offer,
    boast: "Apparently I’m someone who wishes for things.",
    undoing: "She crosses the wish out.",
  },
  gust: Nudge {
    toward: :habit,
    effect: "Her pages rustle reproachfully.",
    excuse: "The wind turned my notebook to the right page.",
  },
  shade: Nudge {
    toward: :change,
    effect: "There seems to be a star down there.",
    excuse: "A trick of the poor light.",
  },
  warmth: Nudge {
    toward: :change,
    effect: "Pennies wink at the bottom.",
    excuse: "Dazzled by the sun. It won’t recur.",
  },
}

pub const orchard = Stop {
  name: "The orchard",
  place: :orchard,
  setting: "There’s an apple just over the wall, and it isn’t hers.",
  about: :whimsy,
  reluctance: 1,
  habit: Act {
    label: "Note the variety",
    deed: "She identifies it as a Ribston Pippin.",
    gesture: :take_notes,
    boast: "I observe. I do not partake.",
  },
  change: Act {
    label: "Steal it",
    deed: "She looks both ways, and steals it.",
    gesture: :offer,
    boast: "I’m a bit of a rogue. The evidence is clear.",
    undoing: "She ties it back on with thread.",
  },
  gust: Nudge {
    toward: :change,
    effect: "The branch bobs toward her.",
    excuse: "The wind put it in my hand. Force four.",
  },
  shade: Nudge {
    toward: :change,
    effect: "Nobody would see.",
    excuse: "Darkness is known to encourage crime.",
    cover: "It’s dappled here anyway.",
  },
  warmth: Nudge {
    toward: :change,
    effect: "It smells like pie.",
    excuse: "Thirst, brought on by the sun.",
  },
}

pub const forge = Stop {
  name: "The forge",
  place: :forge,
  company: :smith,
  setting: "The smith’s hammer is keeping three-four time.",
  about: :whimsy,
  reluctance: 2,
  habit: Act {
    label: "Note the tempo",
    deed: "She makes it ninety to the minute.",
    gesture: :take_notes,
    boast: "Rhythm is only arithmetic.",
  },
  change: Act {
    label: "Tap a foot",
    deed: "Her left foot begins to tap, and then the rest of her.",
    gesture: :dance,
    boast: "It seems that I have music in me.",
    undoing: "She stands on the offending foot.",
  },
  gust: Nudge {
    toward: :habit,
    effect: "It scatters the beat.",
    excuse: "I couldn’t hear it for the wind.",
  },
  shade: Nudge {
    toward: :change,
    effect: "The sparks look like fireworks.",
    excuse: "I was stamping to keep warm, under that cloud.",
  },
  warmth: Nudge {
    toward: :change,
    effect: "Her joints loosen.",
    excuse: "The ground was too hot to stand on.",
    cover: "A forge is always hot.",
  },
}

pub const bridge = Stop {
  name: "The bridge",
  place: :bridge,
  company: :boy,
  setting: "A boy is racing sticks under the bridge, and has one to spare.",
  about: :whimsy,
  reluctance: 1,
  habit: Act {
    label: "Gauge the current",
    deed: "She uses his stick to gauge the current.",
    gesture: :take_notes,
    boast: "Somebody has to be serious.",
  },
  change: Act {
    label: "Race a stick",
    deed: "She drops a stick, and runs to the other side, shouting.",
    gesture: :wave,
    boast: "I did that for no reason at all. It was marvelous.",
    undoing: "She records it as an experiment.",
  },
  gust: Nudge {
    toward: :change,
    effect: "The ripples look fast.",
    excuse: "It was a study of the wind on the water.",
    cover: "Bridges are always breezy.",
  },
  shade: Nudge {
    toward: :habit,
    effect: "She remembers the time.",
    excuse: "That cloud put me behind schedule.",
  },
  warmth: Nudge {
    toward: :change,
    effect: "The river glitters.",
    excuse: "Sun on water. A known intoxicant.",
  },
  onlooker: Onlooker {
    name: "Her publisher",
    person: :publisher,
    explains: :change,
    hidden_by: :shade,
    clue: "She’d think that she was humoring him. Any shade would send him off to find a cab.",
    excuse: "My publisher likes me to seem approachable.",
  },
}

const fair = Stop {
  name: "The fair",
  place: :fair,
  company: :fiddler,
  setting: "The fiddler strikes up. There isn’t a breath of wind, and she has checked.",
  about: :whimsy,
  reluctance: 2,
  habit: Act {
    label: "Take notes",
    deed: "She stands at the edge, and counts the couples.",
    gesture: :take_notes,
    boast: "I am not a person who dances.",
  },
  change: Act {
    label: "Dance",
    deed: "She puts away her notebook, and dances until her hair comes down.",
    gesture: :dance,
    boast: "No wind, no cloud, no sun to speak of. It must be me!",
  },
}
