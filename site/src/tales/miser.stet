// The second wager teaches mixing the elements, and sending an onlooker away.
import ../mind { Beliefs, Mind }
import ../stop { Act, Nudge, Onlooker, Stop }
import ../wager { Wager }

pub const tale = Wager {
  title: "The Miser",
  traveler: "Crake",
  person: :crake,
  goal: "Get Crake to share his supper.",
  challenge: "A coat is easy. Here comes Silas Crake, who counts his peas. Make him share.",
  advice: "Two gentle things push as hard as one firm one. And he mustn’t think that he gave because he was watched.",
  moral: "Crake still counts his peas, but now it’s to make sure that the helpings are even.",
  regret: "Crake eats alone behind the well, and saves the crumbs for Sunday.",
  par: 8,
  mind: Mind { beliefs: Beliefs([(:generosity, -2)]) },
  road: [:single(orchard), :single(chapel), :single(bridge), :single(inn)],
  last_stop: well,
}

pub const orchard = Stop {
  name: "Crake’s orchard",
  place: :orchard,
  company: :boy,
  setting: "A boy is eyeing the windfalls. Crake knows how many there are.",
  about: :generosity,
  reluctance: -1,
  habit: Act {
    label: "Shoo him off",
    deed: "He tells the boy the price of an apple, and of looking at one.",
    gesture: :spurn,
    boast: "I didn’t get where I am by giving away fruit.",
  },
  change: Act {
    label: "Give an apple",
    deed: "He picks out the smallest apple, and hands it over.",
    gesture: :offer,
    boast: "I can’t abide waste. Or a hungry child, it seems.",
    undoing: "He takes the apple back, bite and all.",
  },
  gust: Nudge {
    toward: :change,
    effect: "More come down than he can carry.",
    excuse: "The wind was throwing them about anyway.",
  },
  shade: Nudge {
    toward: :habit,
    effect: "In this cool, they’d keep until March.",
    excuse: "With a dark winter coming? I couldn’t spare it.",
    cover: "It’s dappled here anyway.",
  },
  warmth: Nudge {
    toward: :change,
    effect: "The bruised ones won’t last the day.",
    excuse: "It would only have rotted in this heat.",
  },
}

pub const chapel = Stop {
  name: "The chapel",
  place: :chapel,
  setting: "The poor box stands by the gate. Crake has a penny that he’s never liked.",
  about: :generosity,
  reluctance: -1,
  habit: Act {
    label: "Keep the penny",
    deed: "He walks past the box with a hand over his pocket.",
    gesture: :huddle,
    boast: "Charity begins at home, and I keep it there.",
  },
  change: Act {
    label: "Give the penny",
    deed: "He drops the penny in, and listens to it land.",
    gesture: :offer,
    boast: "Nobody saw that. I must have wanted to.",
    undoing: "He fishes the penny out again with a twig.",
  },
  gust: Nudge {
    toward: :habit,
    effect: "He holds his purse tighter.",
    excuse: "I’m not opening my purse in a gale.",
  },
  shade: Nudge {
    toward: :change,
    effect: "The gravestones look thoughtful.",
    excuse: "That gloom would frighten a penny out of anyone.",
    cover: "The yews are always gloomy.",
  },
  warmth: Nudge {
    toward: :habit,
    effect: "Nobody could be needy on such a day.",
    excuse: "Who needs alms in weather like this?",
  },
  onlooker: Onlooker {
    name: "The parson",
    person: :parson,
    explains: :change,
    hidden_by: :gust,
    clue: "He’d think that he gave to impress the parson, whom any gust would send chasing his sermon.",
    excuse: "Well, the parson was looking straight at me.",
  },
}

pub const bridge = Stop {
  name: "The toll bridge",
  place: :bridge,
  company: :widow,
  setting: "The widow ahead of him is a halfpenny short of the toll.",
  about: :generosity,
  reluctance: 1,
  habit: Act {
    label: "Look away",
    deed: "He takes a deep interest in the river.",
    gesture: :spurn,
    boast: "I pay my own way, and that’s all that I pay.",
  },
  change: Act {
    label: "Pay her toll",
    deed: "He pays for two, and doesn’t ask for a receipt.",
    gesture: :offer,
    boast: "I’m the kind of man who helps widows. Fancy that.",
    undoing: "He writes her out a bill, with interest.",
  },
  gust: Nudge {
    toward: :change,
    effect: "Her shawl looks very thin.",
    excuse: "I only paid to get out of the wind.",
    cover: "Bridges are always breezy.",
  },
  shade: Nudge {
    toward: :habit,
    effect: "In this light he could pretend not to see.",
    excuse: "It was too dark to see what the trouble was.",
  },
  warmth: Nudge {
    toward: :change,
    effect: "It’s no day for standing in line.",
    excuse: "It was pay up or be baked alive.",
  },
}

pub const inn = Stop {
  name: "The Peg and Pint",
  place: :inn,
  company: :fiddler,
  setting: "A fiddler has played all afternoon, and nobody has bought him a drink.",
  about: :generosity,
  reluctance: 2,
  habit: Act {
    label: "Listen for free",
    deed: "He listens from just out of the hat’s reach.",
    gesture: :spurn,
    boast: "Music is air, and I don’t pay for air.",
  },
  change: Act {
    label: "Stand a drink",
    deed: "He stands the fiddler a pot of the second best.",
    gesture: :offer,
    boast: "I’ve always been something of a patron of the arts.",
    undoing: "He has it put on the fiddler’s own slate.",
  },
  gust: Nudge {
    toward: :habit,
    effect: "The tune is blown away.",
    excuse: "I couldn’t hear a note in that wind.",
  },
  shade: Nudge {
    toward: :change,
    effect: "The tune sounds sadder at dusk.",
    excuse: "That dismal sky made me maudlin.",
  },
  warmth: Nudge {
    toward: :change,
    effect: "Fiddling looks like thirsty work.",
    excuse: "The heat went to my head.",
    cover: "The kitchen ovens are lit.",
  },
  onlooker: Onlooker {
    name: "The landlady",
    person: :landlady,
    explains: :change,
    hidden_by: :shade,
    clue: "She’s crying two pots for the price of one, but any shade would send her in to light the lamps.",
    excuse: "Two for the price of one! It was simply good business.",
  },
}

const well = Stop {
  name: "The well",
  place: :well,
  company: :stranger,
  setting: "Crake unwraps his loaf. A stranger is resting here, with nothing to unwrap.",
  about: :generosity,
  reluctance: 0,
  habit: Act {
    label: "Eat alone",
    deed: "He turns his back, and chews quietly.",
    gesture: :spurn,
    boast: "What’s mine is mine. It’s how I’m made.",
  },
  change: Act {
    label: "Share the loaf",
    deed: "He breaks the loaf, and holds out the larger half.",
    gesture: :offer,
    boast: "People have always had me wrong. I’m a giver.",
  },
}
