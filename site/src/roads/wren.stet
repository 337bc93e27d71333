// Wren's stops. The crossroads speaks of the wood and the village, so their fork has to follow it.
// The rest make sense in any order.
import ../stop { Act, Nudge, Onlooker, Stop }
import ../tales/runaway
import ./travelers { Traveler }

pub const traveler = Traveler {
  tale: runaway.tale,
  challenge: "Wren has run away again, and by a new road. This time it’s forever, she says. She has packed a sandwich.",
  advice: "Let her meet a kind face or two. It’s easier to miss home once you’ve stopped hating everybody.",
  stops: [
    runaway.crossroads,
    runaway.wood,
    runaway.inn,
    runaway.orchard,
    runaway.bridge,
    hayfield,
    well,
    chapel,
  ],
}

const hayfield = Stop {
  name: "The hayfield",
  place: :hayfield,
  company: :goose_girl,
  setting: "A goose girl of her own age is playing cat’s cradle, and has run out of hands.",
  about: :trust,
  reluctance: 0,
  habit: Act {
    label: "Walk past",
    deed: "She says that it’s a game for babies, and looks back twice.",
    gesture: :stride,
    boast: "I’m better on my own.",
  },
  change: Act {
    label: "Lend her hands",
    deed: "She takes the string, and they get as far as the fish in a dish.",
    gesture: :offer,
    boast: "Some things are better with two. I’ve always thought so.",
    undoing: "She pulls it into a knot, and stalks off.",
  },
  gust: Nudge {
    toward: :habit,
    effect: "It would only tangle the string.",
    excuse: "Nobody could play in that wind.",
  },
  shade: Nudge {
    toward: :change,
    effect: "The field looks big and lonely.",
    excuse: "I only stopped because the sky looked so nasty.",
  },
  warmth: Nudge {
    toward: :change,
    effect: "The hay smells like holidays.",
    excuse: "I was too hot to walk any farther.",
    cover: "It’s always warm among the ricks.",
  },
  onlooker: Onlooker {
    name: "The farmer",
    person: :stranger,
    explains: :change,
    hidden_by: :gust,
    clue: "She’d think that she was only trying to look as if she belonged here. Any gust would send him to rope down his ricks.",
    excuse: "I had to look busy, or the farmer would have asked questions.",
  },
}

const well = Stop {
  name: "The well",
  place: :well,
  setting: "There’s a face at the bottom of the well, and it has her mother’s chin.",
  about: :belonging,
  helped_by: :trust,
  reluctance: 0,
  habit: Act {
    label: "Drop a stone",
    deed: "She drops a stone on it.",
    gesture: :bluster,
    boast: "I’m not a bit like any of them.",
  },
  change: Act {
    label: "Look longer",
    deed: "She looks until she has found her father’s ears as well.",
    gesture: :gaze,
    boast: "I’m one of us. You can tell by looking.",
    undoing: "She pulls the worst face that she knows, and it pulls one back.",
  },
  gust: Nudge {
    toward: :habit,
    effect: "The ripples spoil the likeness.",
    excuse: "The wind had messed it up already.",
  },
  shade: Nudge {
    toward: :change,
    effect: "The face looks as if it’s been waiting up.",
    excuse: "Anybody looks like anybody, in that light.",
    cover: "It’s always dark down a well.",
  },
  warmth: Nudge {
    toward: :change,
    effect: "The face looks glad to see her.",
    excuse: "It was only the sun in my eyes.",
  },
}

const chapel = Stop {
  name: "The chapel",
  place: :chapel,
  setting: "The bell is striking. At home, somebody will be laying the table, and counting the spoons.",
  about: :belonging,
  helped_by: :trust,
  reluctance: 0,
  habit: Act {
    label: "Stop her ears",
    deed: "She puts her fingers in her ears until it’s over.",
    gesture: :huddle,
    boast: "It’s nothing to me what time it is.",
  },
  change: Act {
    label: "Count the strokes",
    deed: "She counts the strokes, and works out what they’ll be having.",
    gesture: :gaze,
    boast: "It’s dumplings today. I hope that they’ve laid my place.",
    undoing: "She decides that she never liked dumplings.",
  },
  gust: Nudge {
    toward: :change,
    effect: "It brings a smell of somebody’s dinner.",
    excuse: "The wind blew that bell right into my head.",
  },
  shade: Nudge {
    toward: :change,
    effect: "It feels like time to be indoors.",
    excuse: "That cloud made me think that it was later.",
    cover: "The yews are always gloomy.",
  },
  warmth: Nudge {
    toward: :habit,
    effect: "It’s a day for staying out.",
    excuse: "Who’d think about dinner, in this heat?",
  },
  onlooker: Onlooker {
    name: "The parson",
    person: :parson,
    explains: :change,
    hidden_by: :warmth,
    clue: "She’d think that he had made her feel guilty. Any warmth would send him off to see to his bees.",
    excuse: "The parson gave me one of his looks.",
  },
}
