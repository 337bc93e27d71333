// Crake's stops, which make sense in any order.
import ../stop { Act, Nudge, Onlooker, Stop }
import ../tales/miser
import ./travelers { Traveler }

pub const traveler = Traveler {
  tale: miser.tale,
  challenge: "Silas Crake is out walking, to save wear on his chair. He has a whole loaf in that pocket.",
  advice: "A farthing here and a farthing there. He mustn’t notice that it’s adding up.",
  stops: [miser.orchard, miser.chapel, miser.bridge, miser.inn, mill, forge, wood, fair],
}

const mill = Stop {
  name: "The windmill",
  place: :mill,
  company: :goose_girl,
  setting: "A goose girl is gleaning behind his flour cart. He has been wondering what to charge her.",
  about: :generosity,
  reluctance: 0,
  habit: Act {
    label: "Sweep it up",
    deed: "He sweeps up every grain, and looks hard at her geese.",
    gesture: :spurn,
    boast: "Look after the grains, and the sacks look after themselves.",
  },
  change: Act {
    label: "Give a scoop",
    deed: "He gives her a scoop of flour, and doesn’t level it.",
    gesture: :offer,
    boast: "A heaped one, too. There’s no holding me.",
    undoing: "He has her pour it back, and shake out her apron.",
  },
  gust: Nudge {
    toward: :change,
    effect: "It’s blowing out of the sack anyway.",
    excuse: "The wind would have had it if she hadn’t.",
    cover: "It’s always windy at a mill.",
  },
  shade: Nudge {
    toward: :change,
    effect: "She looks rather pale.",
    excuse: "In that light I took her for a customer.",
  },
  warmth: Nudge {
    toward: :habit,
    effect: "Dry weather puts up the price of flour.",
    excuse: "With a drought coming? It’s worth its weight in gold.",
  },
}

const forge = Stop {
  name: "The forge",
  place: :forge,
  company: :smith,
  setting: "The smith has mended his purse clasp, and says to pay whatever he thinks fair.",
  about: :generosity,
  reluctance: 0,
  habit: Act {
    label: "Pay in advice",
    deed: "He advises the smith never to say that to anyone.",
    gesture: :bluster,
    boast: "Nobody ever got a penny out of me by trusting me.",
  },
  change: Act {
    label: "Pay handsomely",
    deed: "He counts out twopence, thinks, and makes it three.",
    gesture: :offer,
    boast: "I like to see good work rewarded.",
    undoing: "He finds a scratch on the clasp, and asks for a refund.",
  },
  gust: Nudge {
    toward: :habit,
    effect: "The smoke gets in his eyes.",
    excuse: "I couldn’t see to count, with all that smoke blowing.",
  },
  shade: Nudge {
    toward: :change,
    effect: "The smith looms a little.",
    excuse: "He looked so large in the gloom.",
  },
  warmth: Nudge {
    toward: :change,
    effect: "It looks like very hot work.",
    excuse: "I’d have paid anything to get out of that heat.",
    cover: "A forge is always hot.",
  },
  onlooker: Onlooker {
    name: "The constable",
    person: :constable,
    explains: :change,
    hidden_by: :warmth,
    clue: "He’d think that he paid for fear of the law. Any warmth would send the constable off for a pint.",
    excuse: "One pays up, with the law at one’s elbow.",
  },
}

const wood = Stop {
  name: "Crake’s wood",
  place: :wood,
  company: :widow,
  setting: "A widow is gathering sticks. They’re his sticks, though he had no plans for them.",
  about: :generosity,
  reluctance: 0,
  habit: Act {
    label: "Count the sticks",
    deed: "He makes it nineteen sticks, and says that he’ll send the account.",
    gesture: :bluster,
    boast: "A stick is a stick, and these are mine.",
  },
  change: Act {
    label: "Add a log",
    deed: "He finds her a good dry log, and says that it was in his way.",
    gesture: :offer,
    boast: "I don’t like to think of anybody being cold.",
    undoing: "He says that it was only a loan, and takes it back.",
  },
  gust: Nudge {
    toward: :change,
    effect: "It’s bringing down plenty more.",
    excuse: "That wind was making a mess of my wood.",
  },
  shade: Nudge {
    toward: :change,
    effect: "It feels like a cold night coming.",
    excuse: "It was so dark that I thought it was somebody else’s log.",
    cover: "It’s always dim in here.",
  },
  warmth: Nudge {
    toward: :habit,
    effect: "Who needs a fire on a day like this?",
    excuse: "Firewood, in this heat? It would be a cruelty.",
  },
  onlooker: Onlooker {
    name: "The parson",
    person: :parson,
    explains: :habit,
    hidden_by: :gust,
    clue: "He’s preaching on thrift, which would excuse any meanness. A gust would send him chasing his notes.",
    excuse: "I was only doing as the parson said.",
  },
}

const fair = Stop {
  name: "The fair",
  place: :fair,
  company: :boy,
  setting: "Crake has found a ticket for the swings. A boy is looking at it, and trying not to.",
  about: :generosity,
  reluctance: 0,
  habit: Act {
    label: "Sell the ticket",
    deed: "He offers it at a penny over the price at the gate.",
    gesture: :spurn,
    boast: "Finders keepers. I live by it.",
  },
  change: Act {
    label: "Give it away",
    deed: "He hands it over, and stays to see how high the boy goes.",
    gesture: :offer,
    boast: "I do like to see young people enjoy themselves.",
    undoing: "He has the swings stopped, and asks for it back.",
  },
  gust: Nudge {
    toward: :change,
    effect: "It nearly flutters out of his fingers.",
    excuse: "I didn’t give it. It blew.",
    cover: "The flags are always flapping here.",
  },
  shade: Nudge {
    toward: :habit,
    effect: "If it rains, there may be refunds.",
    excuse: "I was holding out for a refund, with that cloud about.",
  },
  warmth: Nudge {
    toward: :change,
    effect: "The whole fair is in a holiday mood.",
    excuse: "All this sunshine made me light-headed.",
  },
  onlooker: Onlooker {
    name: "The heiress",
    person: :lady,
    explains: :change,
    hidden_by: :shade,
    clue: "He’d think that he was angling for her custom. Any shade would send her home, for fear of rain.",
    excuse: "It pays to look kind in front of money.",
  },
}
