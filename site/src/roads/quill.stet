// Dr. Quill's stops, which make sense in any order.
import ../stop { Act, Nudge, Onlooker, Stop }
import ../tales/skeptic
import ./travelers { Traveler }

pub const traveler = Traveler {
  tale: skeptic.tale,
  challenge: "Dr. Quill is checking her figures on another road. She has brought a fresh notebook, and it has a page for each of us.",
  advice: "She forgets nothing that she notices, so don’t spend early what you’ll need late.",
  stops: [
    skeptic.mill,
    skeptic.well,
    skeptic.orchard,
    skeptic.forge,
    skeptic.bridge,
    hayfield,
    wood,
    inn,
  ],
}

const hayfield = Stop {
  name: "The hayfield",
  place: :hayfield,
  setting: "One of the haystacks has a smooth side, which slopes at about forty degrees.",
  about: :whimsy,
  reluctance: 0,
  habit: Act {
    label: "Measure the slope",
    deed: "She makes it thirty-eight degrees.",
    gesture: :take_notes,
    boast: "I do not guess at angles.",
  },
  change: Act {
    label: "Slide down it",
    deed: "She climbs up, slides down, and sits there with hay in her hair.",
    gesture: :sit,
    boast: "I appear to be the sort of woman who says “whee.”",
    undoing: "She picks off every straw, and counts them.",
  },
  gust: Nudge {
    toward: :change,
    effect: "It gives her a little push.",
    excuse: "Loss of footing, due to wind.",
  },
  shade: Nudge {
    toward: :habit,
    effect: "The hay might be damp.",
    excuse: "Rain was indicated. One does not slide in the wet.",
  },
  warmth: Nudge {
    toward: :change,
    effect: "The hay smells of being nine years old.",
    excuse: "Fumes from heated grass. A known effect.",
    cover: "It’s always warm among the ricks.",
  },
  onlooker: Onlooker {
    name: "The constable",
    person: :constable,
    explains: :habit,
    hidden_by: :gust,
    clue: "With him there she could blame the law for holding back. Any gust would send him after his hat.",
    excuse: "Trespass was inadvisable, with a constable present.",
  },
}

const wood = Stop {
  name: "The wood",
  place: :wood,
  setting: "There’s a ring of toadstools here. She has published a paper on why that isn’t fairies.",
  about: :whimsy,
  reluctance: 0,
  habit: Act {
    label: "Take a sample",
    deed: "She labels a toadstool, in Latin.",
    gesture: :take_notes,
    boast: "Everything has an explanation, and I am usually it.",
  },
  change: Act {
    label: "Step inside",
    deed: "She steps into the ring, and turns around three times.",
    gesture: :dance,
    boast: "I wanted to see what would happen. I rather hoped that something would.",
    undoing: "She turns three times the other way, to cancel it.",
  },
  gust: Nudge {
    toward: :change,
    effect: "The leaves are whispering.",
    excuse: "I was turned about by an eddy.",
  },
  shade: Nudge {
    toward: :change,
    effect: "Anything might live here.",
    excuse: "Poor visibility. I mistook the path.",
    cover: "It’s always dim in here.",
  },
  warmth: Nudge {
    toward: :habit,
    effect: "It’s an excellent light for botany.",
    excuse: "In such good light, it would have been a waste not to work.",
  },
}

const inn = Stop {
  name: "The Peg and Pint",
  place: :inn,
  company: :landlady,
  setting: "The landlady reads tea leaves, and Dr. Quill has just finished a cup.",
  about: :whimsy,
  reluctance: 0,
  habit: Act {
    label: "Name the tea",
    deed: "She says that the leaves foretell a cheap Assam.",
    gesture: :take_notes,
    boast: "I make the predictions around here.",
  },
  change: Act {
    label: "Hear her fortune",
    deed: "She holds out the cup, and asks how tall the stranger will be.",
    gesture: :offer,
    boast: "I have a weakness for nonsense. It’s rather a nice one.",
    undoing: "She asks for the landlady’s margin of error.",
  },
  gust: Nudge {
    toward: :change,
    effect: "The inn sign creaks mysteriously.",
    excuse: "A draft. It is known to cause goose pimples.",
  },
  shade: Nudge {
    toward: :change,
    effect: "The leaves look almost like a ship.",
    excuse: "In a dim light, the eye invents things.",
  },
  warmth: Nudge {
    toward: :change,
    effect: "She’s in no hurry to get up.",
    excuse: "Drowsiness, from heat and tea.",
    cover: "The kitchen ovens are lit.",
  },
  onlooker: Onlooker {
    name: "Her publisher",
    person: :publisher,
    explains: :change,
    hidden_by: :warmth,
    clue: "She’d think that it was research for him. Any warmth would send him down to the cellar for a cool one.",
    excuse: "My publisher wants a chapter on superstitions.",
  },
}
