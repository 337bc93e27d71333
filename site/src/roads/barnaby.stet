// Barnaby's stops. Those that aren't in The Coat say nothing of his hat or his buttons, so they
// suit him however the bridge and the hayfield went. His coat can come off at the orchard, so no
// stop may follow that.
import ../stop { Act, Nudge, Onlooker, Stop }
import ../tales/coat
import ./travelers { Traveler }

pub const traveler = Traveler {
  tale: coat.tale,
  challenge: "Here’s Barnaby again, dressed for January. He wears that coat to bed, you know.",
  advice: "Then we’ll loosen the man first, and the coat will follow.",
  stops: [coat.hayfield, coat.bridge, coat.orchard, well, mill, forge, wood, fair],
}

const well = Stop {
  name: "The village well",
  place: :well,
  setting: "The bucket has just come up, brimming. Barnaby holds that cold water is how people die.",
  about: :ease,
  reluctance: 0,
  habit: Act {
    label: "Stay dry",
    deed: "He gives the bucket a wide berth.",
    gesture: :huddle,
    boast: "I’ve never been damp in my life, and I shan’t start now.",
  },
  change: Act {
    label: "Splash his face",
    deed: "He splashes his face, and gasps, and does it again.",
    gesture: :gaze,
    boast: "Bracing! I’ve always been a hardy sort.",
    undoing: "He scrubs himself dry, and takes his own pulse.",
  },
  gust: Nudge {
    toward: :habit,
    effect: "Wet ears would feel that.",
    excuse: "Wash in this wind? It would be the end of me.",
  },
  shade: Nudge {
    toward: :change,
    effect: "The water looks still and inviting.",
    excuse: "It was so dim that I thought it was time for my bath.",
  },
  warmth: Nudge {
    toward: :change,
    effect: "The dust is sticking to him.",
    excuse: "It was that or catch fire.",
  },
  onlooker: Onlooker {
    name: "The widow",
    person: :widow,
    explains: :change,
    hidden_by: :shade,
    clue: "He’d think that he did it because she called him grubby. Any shade would send her to take in her washing.",
    excuse: "Well, she as good as told me to wash.",
  },
}

const mill = Stop {
  name: "The windmill",
  place: :mill,
  company: :boy,
  setting: "The miller’s boy has got a kite up, and needs somebody to hold the string.",
  about: :ease,
  reluctance: 0,
  habit: Act {
    label: "Leave it be",
    deed: "He says that he has heard of people being carried off.",
    gesture: :huddle,
    boast: "I don’t hold with things that flap.",
  },
  change: Act {
    label: "Fly the kite",
    deed: "He takes the string, and lets out a little more than he needs to.",
    gesture: :wave,
    boast: "There’s a good deal of the boy in me yet.",
    undoing: "He hands back the string as if it had bitten him.",
  },
  gust: Nudge {
    toward: :change,
    effect: "The kite gives a friendly tug.",
    excuse: "That wind would have had the child off his feet.",
    cover: "It’s always windy at a mill.",
  },
  shade: Nudge {
    toward: :change,
    effect: "He could look up without squinting.",
    excuse: "I was only keeping an eye on that cloud.",
  },
  warmth: Nudge {
    toward: :habit,
    effect: "It’s too drowsy a day for games.",
    excuse: "Nobody could run about in this heat.",
  },
}

const forge = Stop {
  name: "The forge",
  place: :forge,
  company: :smith,
  setting: "The smith says that there’s room on the bench, if he’s not in a hurry. Barnaby is always in a hurry.",
  about: :ease,
  reluctance: 0,
  habit: Act {
    label: "Hurry on",
    deed: "He says that sitting down lets the cold in.",
    gesture: :stride,
    boast: "I’m a man who keeps moving.",
  },
  change: Act {
    label: "Sit a while",
    deed: "He sits, and stretches out his legs, and lets his shoulders down.",
    gesture: :sit,
    boast: "I’ve a gift for doing nothing. I never knew.",
    undoing: "He leaps up, and says that he was only testing it.",
  },
  gust: Nudge {
    toward: :change,
    effect: "The bench is out of the draft.",
    excuse: "I was only sheltering from the wind.",
  },
  shade: Nudge {
    toward: :habit,
    effect: "He’d like to be indoors before it rains.",
    excuse: "I couldn’t dawdle, with that cloud on my heels.",
  },
  warmth: Nudge {
    toward: :change,
    effect: "His legs feel like dough.",
    excuse: "The heat took my knees from under me.",
    cover: "A forge is always hot.",
  },
  onlooker: Onlooker {
    name: "The constable",
    person: :constable,
    explains: :change,
    hidden_by: :gust,
    clue: "He’d think that he was told to stop blocking the road. Any gust would send the constable after his hat.",
    excuse: "One sits where the constable says to.",
  },
}

const wood = Stop {
  name: "The pine wood",
  place: :wood,
  setting: "A path wanders off among the trees. It goes where the road does, but it takes its time.",
  about: :ease,
  reluctance: 0,
  habit: Act {
    label: "Keep to the road",
    deed: "He keeps to the exact middle of the road.",
    gesture: :stride,
    boast: "I like a thing to be straight, and soon over.",
  },
  change: Act {
    label: "Take a stroll",
    deed: "He strolls in over the needles, humming.",
    gesture: :gaze,
    boast: "I’m a great one for a ramble.",
    undoing: "He backs out the way he came, picking off burrs.",
  },
  gust: Nudge {
    toward: :habit,
    effect: "The branches drip and creak.",
    excuse: "I wasn’t going under those trees in a gale.",
  },
  shade: Nudge {
    toward: :change,
    effect: "It looks hushed and soft underfoot.",
    excuse: "It was so dark that I lost the road.",
    cover: "It’s always dim in here.",
  },
  warmth: Nudge {
    toward: :change,
    effect: "It smells of warm resin.",
    excuse: "I only went in to get away from the sun.",
  },
}

const fair = Stop {
  name: "The fair",
  place: :fair,
  company: :goose_girl,
  setting: "They’re one short for the sack race. It would mean being seen to hop.",
  about: :ease,
  reluctance: 0,
  habit: Act {
    label: "Look on",
    deed: "He watches from a safe distance, and warns them about their ankles.",
    gesture: :spurn,
    boast: "Somebody has to keep his dignity.",
  },
  change: Act {
    label: "Join the race",
    deed: "He hops like a hare, comes in last, and demands another go.",
    gesture: :dance,
    boast: "I’m a sport. Everybody says so, or they will.",
    undoing: "He steps out of the sack, and denies that he was ever in it.",
  },
  gust: Nudge {
    toward: :change,
    effect: "It would be at his back all the way.",
    excuse: "I didn’t hop. I was blown along.",
    cover: "The flags are always flapping here.",
  },
  shade: Nudge {
    toward: :habit,
    effect: "The grass looks slippery.",
    excuse: "It was sure to be rained off.",
  },
  warmth: Nudge {
    toward: :change,
    effect: "Everybody looks so jolly.",
    excuse: "It must have been a touch of the sun.",
  },
  onlooker: Onlooker {
    name: "The parson",
    person: :parson,
    explains: :habit,
    hidden_by: :warmth,
    clue: "His frown would excuse anyone from hopping. Any warmth would send him to the lemonade tent.",
    excuse: "I couldn’t very well, in front of the parson.",
  },
}
