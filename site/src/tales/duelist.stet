// The fourth wager teaches giving a traveler an excuse, at stops that can't be won.
import ../mind { Beliefs, Mind }
import ../stop { Act, Nudge, Onlooker, Stop }
import ../wager { Wager }

pub const tale = Wager {
  title: "The Duelist",
  traveler: "Captain Bray",
  person: :captain,
  goal: "Get Captain Bray to apologize.",
  challenge: "Captain Bray fights a duel at sunset, over a remark about a horse. He has never once said sorry.",
  advice: "Sometimes he’ll behave badly whatever we do. Give him something to blame, or he’ll think that it’s who he is.",
  moral: "The duel is called off for supper. The Captain is now insufferably proud of his humility.",
  regret: "They both miss, and agree to meet again on Thursday.",
  par: 10,
  mind: Mind { beliefs: Beliefs([(:humility, -1)]) },
  road: [:single(forge), :single(bridge), :single(inn), :single(chapel), :single(orchard)],
  last_stop: hayfield,
}

pub const forge = Stop {
  name: "The forge",
  place: :forge,
  company: :smith,
  setting: "The smith mentions that the Captain’s sword is on back to front. It is.",
  about: :humility,
  reluctance: 3,
  habit: Act {
    label: "Roar at him",
    deed: "He roars that it’s worn that way in Paris.",
    gesture: :bluster,
    boast: "I am a man who will not be corrected.",
  },
  change: Act {
    label: "Thank him",
    deed: "He turns the sword around, and nods.",
    gesture: :bow,
    boast: "I can take a correction.",
    undoing: "He turns it back to front again.",
  },
  gust: Nudge {
    toward: :habit,
    effect: "Cinders get in his eye.",
    excuse: "I had a cinder in my eye. I wasn’t myself.",
  },
  shade: Nudge {
    toward: :change,
    effect: "His temper cools a little.",
    excuse: "That cloud quite unmanned me.",
  },
  warmth: Nudge {
    toward: :habit,
    effect: "His collar is boiling.",
    excuse: "It’s this infernal heat. I’m a lamb, as a rule.",
    cover: "A forge is always hot.",
  },
}

pub const bridge = Stop {
  name: "The narrow bridge",
  place: :bridge,
  company: :goose_girl,
  setting: "There’s room for a captain or a goose girl, but not for both.",
  about: :humility,
  reluctance: 0,
  habit: Act {
    label: "Barge across",
    deed: "He marches across with his elbows out.",
    gesture: :stride,
    boast: "Others make way for me. It’s only natural.",
  },
  change: Act {
    label: "Give way",
    deed: "He steps back, and bows her across.",
    gesture: :bow,
    boast: "A real gentleman gives way. And I did!",
    undoing: "He elbows past her after all.",
  },
  gust: Nudge {
    toward: :change,
    effect: "It would blow his plume askew out there.",
    excuse: "I didn’t give way. I was blown.",
    cover: "Bridges are always breezy.",
  },
  shade: Nudge {
    toward: :habit,
    effect: "He wants to be over before it rains.",
    excuse: "I had to hurry, with that cloud coming.",
  },
  warmth: Nudge {
    toward: :habit,
    effect: "His buttons gleam magnificently.",
    excuse: "The sun was in my eyes. I never saw her.",
  },
}

pub const inn = Stop {
  name: "The Peg and Pint",
  place: :inn,
  setting: "The whole yard wants to hear what he’ll do to Lieutenant Finch.",
  about: :humility,
  reluctance: 4,
  habit: Act {
    label: "Boast",
    deed: "He explains, with gestures, for a quarter of an hour.",
    gesture: :bluster,
    boast: "I meant every word. I’m a terror.",
  },
  change: Act {
    label: "Say nothing",
    deed: "He says that he’d rather not discuss it.",
    gesture: :bow,
    boast: "I’m above that sort of thing.",
    undoing: "He tells them all about it after all.",
  },
  gust: Nudge {
    toward: :habit,
    effect: "He has to shout, and he likes shouting.",
    excuse: "One has to bellow in a wind like that.",
  },
  shade: Nudge {
    toward: :change,
    effect: "His audience is drifting indoors.",
    excuse: "It was too gloomy for speeches.",
  },
  warmth: Nudge {
    toward: :change,
    effect: "His throat is dry.",
    excuse: "I was too parched to speak.",
    cover: "The kitchen ovens are lit.",
  },
  onlooker: Onlooker {
    name: "The major",
    person: :major,
    explains: :habit,
    hidden_by: :gust,
    clue: "He’s pouring brandy, which would excuse any boast. A gust would send him indoors with the bottle.",
    excuse: "That was the major’s brandy talking.",
  },
}

pub const chapel = Stop {
  name: "The chapel",
  place: :chapel,
  setting: "His old colonel lies here. He was never wrong either, and nobody visits.",
  about: :humility,
  reluctance: 2,
  habit: Act {
    label: "March past",
    deed: "He salutes without slowing down.",
    gesture: :stride,
    boast: "No regrets. That’s my motto.",
  },
  change: Act {
    label: "Stop a while",
    deed: "He stands bareheaded for a long time.",
    gesture: :bow,
    boast: "I’ve been wrong now and then. It takes a big man to say so.",
    undoing: "He claps his hat on, and coughs.",
  },
  gust: Nudge {
    toward: :change,
    effect: "The bell tolls by itself.",
    excuse: "That wind in the belfry would rattle anyone.",
  },
  shade: Nudge {
    toward: :change,
    effect: "The stone looks cold.",
    excuse: "It’s only this funereal sky.",
    cover: "The yews are always gloomy.",
  },
  warmth: Nudge {
    toward: :habit,
    effect: "It’s a glorious day for glory.",
    excuse: "Who could mope in such sunshine?",
  },
}

pub const orchard = Stop {
  name: "The orchard",
  place: :orchard,
  company: :boy,
  setting: "Practicing his lunge, he has upset a boy’s basket of apples.",
  about: :humility,
  reluctance: 2,
  habit: Act {
    label: "Blame the basket",
    deed: "He informs the basket that it was out of position.",
    gesture: :bluster,
    boast: "It’s never my fault. It’s remarkable, really.",
  },
  change: Act {
    label: "Pick them up",
    deed: "He picks up every apple, and hands back the last with a cough.",
    gesture: :offer,
    boast: "My fault entirely. Why, that hardly hurt at all.",
    undoing: "He kicks the basket over again.",
  },
  gust: Nudge {
    toward: :habit,
    effect: "It might have blown over by itself.",
    excuse: "The wind did it. Anyone could see that.",
  },
  shade: Nudge {
    toward: :change,
    effect: "The boy looks very small.",
    excuse: "It was so dark that I thought I’d dropped something.",
    cover: "It’s dappled here anyway.",
  },
  warmth: Nudge {
    toward: :change,
    effect: "It’s too mellow for a quarrel.",
    excuse: "The heat made my knees bend.",
  },
  onlooker: Onlooker {
    name: "The heiress",
    person: :lady,
    explains: :change,
    hidden_by: :shade,
    clue: "He’d think that he was showing off for her. Any shade would send her home, for fear of rain.",
    excuse: "One does these things when a lady is looking.",
  },
}

const hayfield = Stop {
  name: "The field of honor",
  place: :hayfield,
  company: :lieutenant,
  setting: "Lieutenant Finch is waiting, and looks about twelve.",
  about: :humility,
  reluctance: 1,
  habit: Act {
    label: "Demand satisfaction",
    deed: "He demands satisfaction, and ten paces.",
    gesture: :bluster,
    boast: "A Bray does not back down.",
  },
  change: Act {
    label: "Apologize",
    deed: "He takes off his hat, and says that it’s a perfectly good horse.",
    gesture: :bow,
    boast: "I’ve always been the first to admit a mistake.",
  },
}
