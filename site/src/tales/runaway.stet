// The third wager teaches forks, and one belief helping another.
import ../mind { Beliefs, Mind }
import ../stop { Act, Nudge, Onlooker, Stop }
import ../wager { Wager }

pub const tale = Wager {
  title: "The Runaway",
  traveler: "Wren",
  person: :wren,
  goal: "Get Wren to turn for home.",
  challenge: "Wren slammed the door at dawn, and swears that she’s never going back. I could blow her home by noon.",
  advice: "And she’d leave again by one. Think a stop ahead: any weather that she notices, she’ll be watching for.",
  moral: "Wren is home before the lamp burns down. She only went for a walk, she says, and she believes it.",
  regret: "Wren walks on into the dusk. Behind her, somebody leaves a lamp in the window anyway.",
  par: 6,
  mind: Mind { beliefs: Beliefs([(:trust, -1), (:belonging, -1)]) },
  road: [:single(crossroads), :fork(wood, inn), :single(orchard), :single(bridge)],
  last_stop: hilltop,
}

pub const crossroads = Stop {
  name: "The crossroads",
  place: :crossroads,
  setting: "One way goes through the village, and the other through the wood, where she’d meet nobody.",
  about: :trust,
  reluctance: -1,
  habit: Act {
    label: "Take the wood",
    deed: "She sticks out her chin and makes for the trees.",
    gesture: :stride,
    boast: "I don’t need people. I never have.",
  },
  change: Act {
    label: "Take the village",
    deed: "She turns toward the chimneys and the voices.",
    gesture: :wave,
    boast: "I like to see a face now and then. That’s all.",
    undoing: "She doubles back, and takes the wood.",
  },
  gust: Nudge {
    toward: :change,
    effect: "It smells of the village bakery.",
    excuse: "The wind practically shoved me this way.",
  },
  shade: Nudge {
    toward: :change,
    effect: "The wood looks awfully dark.",
    excuse: "Nobody would go into a wood under that sky.",
  },
  warmth: Nudge {
    toward: :habit,
    effect: "The wood looks cool and green.",
    excuse: "I only wanted to get out of the sun.",
  },
}

pub const wood = Stop {
  name: "The wood",
  place: :wood,
  setting: "It’s very quiet. The song that her mother sings over the washing has got into her head.",
  about: :belonging,
  reluctance: -1,
  habit: Act {
    label: "Stamp it out",
    deed: "She stamps on twigs until she can’t hear it.",
    gesture: :bluster,
    boast: "I’m done with all their silly songs.",
  },
  change: Act {
    label: "Sing it",
    deed: "She sings all four verses, and does the low part too.",
    gesture: :gaze,
    boast: "I know every word. I suppose it’s my song as well.",
    undoing: "She stops short, and spits.",
  },
  gust: Nudge {
    toward: :change,
    effect: "The branches creak in time.",
    excuse: "That wasn’t me. It was the wind in the trees.",
  },
  shade: Nudge {
    toward: :change,
    effect: "It feels like bedtime.",
    excuse: "Anyone sings in the dark. It doesn’t mean anything.",
    cover: "It’s always dim in here.",
  },
  warmth: Nudge {
    toward: :habit,
    effect: "It’s a fine day to be an outlaw.",
    excuse: "It’s too hot for singing.",
  },
}

pub const inn = Stop {
  name: "The Peg and Pint",
  place: :inn,
  company: :landlady,
  setting: "The landlady asks if she’d like some soup, and doesn’t ask anything else.",
  about: :trust,
  reluctance: 1,
  habit: Act {
    label: "Refuse the soup",
    deed: "She says that she has just eaten, and her stomach disagrees.",
    gesture: :spurn,
    boast: "I can look after myself.",
  },
  change: Act {
    label: "Stay for soup",
    deed: "She sits down, and has talked through two bowls before she knows it.",
    gesture: :sit,
    boast: "It’s nice, being looked after. I’d forgotten.",
    undoing: "She drops the spoon and bolts.",
  },
  gust: Nudge {
    toward: :habit,
    effect: "The door bangs, just like this morning.",
    excuse: "All that banging put me off.",
  },
  shade: Nudge {
    toward: :change,
    effect: "The windows glow.",
    excuse: "I was only sheltering from that cloud.",
  },
  warmth: Nudge {
    toward: :change,
    effect: "The bench looks warm.",
    excuse: "The sun made my legs give out.",
  },
}

pub const orchard = Stop {
  name: "The orchard",
  place: :orchard,
  setting: "These are the yellow pears that her little brother likes.",
  about: :belonging,
  helped_by: :trust,
  reluctance: 1,
  habit: Act {
    label: "Eat them all",
    deed: "She eats three, out of spite.",
    gesture: :stride,
    boast: "I don’t have to think of anyone but me.",
  },
  change: Act {
    label: "Save him one",
    deed: "She finds the best one, and keeps it for him.",
    gesture: :offer,
    boast: "I’m saving it for Tam. So I must mean to see Tam.",
    undoing: "She throws it over the hedge.",
  },
  gust: Nudge {
    toward: :change,
    effect: "One drops right at her feet.",
    excuse: "The wind threw it at me. I didn’t pick it.",
  },
  shade: Nudge {
    toward: :change,
    effect: "It’s like the tree behind their house.",
    excuse: "It’s this gloom that’s making me soppy.",
    cover: "It’s dappled here anyway.",
  },
  warmth: Nudge {
    toward: :habit,
    effect: "She’s terribly thirsty.",
    excuse: "I was parched. I’d have eaten anything.",
  },
}

pub const bridge = Stop {
  name: "The county bridge",
  place: :bridge,
  company: :carrier,
  setting: "A carrier is going back the way she came. He could take a message.",
  about: :belonging,
  helped_by: :trust,
  reluctance: 1,
  habit: Act {
    label: "Let him pass",
    deed: "She pulls down her cap and lets him go by.",
    gesture: :huddle,
    boast: "Let them wonder. I don’t care.",
  },
  change: Act {
    label: "Send word",
    deed: "She asks him to say that she’s all right, and has her scarf on.",
    gesture: :wave,
    boast: "I don’t want them to worry. I’m not like that.",
    undoing: "She shouts after him to forget it.",
  },
  gust: Nudge {
    toward: :change,
    effect: "It’s blowing toward home.",
    excuse: "The wind was making my eyes water, that’s all.",
    cover: "Bridges are always breezy.",
  },
  shade: Nudge {
    toward: :habit,
    effect: "He’d never know her in this light.",
    excuse: "It was too dark to see who it was.",
  },
  warmth: Nudge {
    toward: :change,
    effect: "The stones are warm, like the hearth.",
    excuse: "I must have had a touch of the sun.",
  },
  onlooker: Onlooker {
    name: "The constable",
    person: :constable,
    explains: :change,
    hidden_by: :gust,
    clue: "She’d think that she did it to keep out of trouble. Any gust would take his hat downriver.",
    excuse: "I had to say something, with the constable there.",
  },
}

const hilltop = Stop {
  name: "The last hilltop",
  place: :hilltop,
  setting: "It’s the last place from which she can see their chimney.",
  about: :belonging,
  helped_by: :trust,
  reluctance: 0,
  habit: Act {
    label: "Keep walking",
    deed: "She doesn’t look round. It takes some effort.",
    gesture: :stride,
    boast: "I’m someone who leaves.",
  },
  change: Act {
    label: "Turn for home",
    deed: "She looks for a long moment, and then she starts to run.",
    gesture: :turn_back,
    boast: "Nobody made me. I just want to go home.",
  },
}
