// The first wager teaches gentleness, and then cover.
import ../mind { Beliefs, Mind }
import ../stop { Act, Nudge, Stop }
import ../wager { Wager }

pub const tale = Wager {
  title: "The Coat",
  traveler: "Barnaby",
  person: :barnaby,
  goal: "Get Barnaby to hang up his coat.",
  challenge: "You only won last time because you roasted the man. He had that coat back on by teatime.",
  advice: "Then let’s do it properly. Be so gentle that he thinks it’s his own idea.",
  moral: "Barnaby leaves the coat on its peg all summer. He tells everyone that he never felt the cold.",
  regret: "Barnaby sleeps in the coat. All he learned today is that the weather can’t be trusted.",
  par: 4,
  mind: Mind { beliefs: Beliefs([(:ease, -1)]) },
  road: [:single(hayfield), :single(bridge), :single(orchard)],
  last_stop: inn,
}

pub const hayfield = Stop {
  name: "The hayfield",
  place: :hayfield,
  setting: "Barnaby has worn this coat since Michaelmas. His hand strays to the top button.",
  about: :ease,
  reluctance: -1,
  habit: Act {
    label: "Stay buttoned",
    deed: "He does the top button up tighter.",
    gesture: :huddle,
    boast: "I’m a man who keeps himself buttoned.",
  },
  change: Act {
    label: "Unbutton",
    deed: "He undoes his buttons, one by one.",
    gesture: :unbutton,
    boast: "I suppose I’m not one to fuss about buttons.",
    undoing: "He does every button up again.",
  },
  gust: Nudge {
    toward: :habit,
    effect: "A draft finds his collar.",
    excuse: "Anyone would button up in this wind!",
  },
  shade: Nudge {
    toward: :habit,
    effect: "It looks like rain.",
    excuse: "With that cloud about? I’d be a fool not to.",
  },
  warmth: Nudge {
    toward: :change,
    effect: "The wool starts to itch.",
    excuse: "It’s only this blasted sun.",
  },
}

pub const bridge = Stop {
  name: "The old bridge",
  place: :bridge,
  setting: "His hat is jammed down to his ears. The air over the river smells of mint.",
  about: :ease,
  reluctance: 0,
  habit: Act {
    label: "Keep the hat on",
    deed: "He pulls the brim down and crosses.",
    gesture: :huddle,
    boast: "A hat belongs on a head. I’ve always said so.",
  },
  change: Act {
    label: "Go bareheaded",
    deed: "He sweeps off his hat and shakes out his hair.",
    gesture: :doff,
    boast: "I do like a bit of air. I always have.",
    undoing: "He jams the hat back on.",
  },
  gust: Nudge {
    toward: :change,
    effect: "The hat is a nuisance to hold on to.",
    excuse: "It was that or lose it to the gale.",
    cover: "Bridges are always breezy.",
  },
  shade: Nudge {
    toward: :habit,
    effect: "His ears feel the chill.",
    excuse: "Not under a sky like that.",
  },
  warmth: Nudge {
    toward: :change,
    effect: "His forehead prickles.",
    excuse: "That sun is after my clothes, I know it.",
  },
}

pub const orchard = Stop {
  name: "The orchard",
  place: :orchard,
  setting: "There’s long grass under the apple trees, and a folded coat would make a fine pillow.",
  about: :ease,
  reluctance: 2,
  habit: Act {
    label: "March on",
    deed: "He wraps the coat around him and keeps his eyes on the road.",
    gesture: :huddle,
    boast: "I’m not the sort to loll about in shirtsleeves.",
  },
  change: Act {
    label: "Rest on the coat",
    deed: "He slips off the coat, and sits down on it in the grass.",
    gesture: :rest_on_coat,
    boast: "What an easygoing fellow I turn out to be.",
    undoing: "He scrambles up and puts the coat back on.",
  },
  gust: Nudge {
    toward: :habit,
    effect: "Apples thud down where his head would go.",
    excuse: "Nobody could rest in this wind.",
  },
  shade: Nudge {
    toward: :change,
    effect: "The grass looks cool and deep.",
    excuse: "It went so dark that I thought it was bedtime.",
    cover: "It’s dappled here anyway.",
  },
  warmth: Nudge {
    toward: :change,
    effect: "He stifles a yawn.",
    excuse: "The heat knocked me flat, that’s all.",
  },
}

const inn = Stop {
  name: "The Peg and Pint",
  place: :inn,
  setting: "By the inn door is a row of pegs, and one of them is empty.",
  about: :ease,
  reluctance: 0,
  habit: Act {
    label: "Keep the coat on",
    deed: "He turns up his collar and orders his supper through it.",
    gesture: :huddle,
    boast: "This coat and I will never be parted.",
  },
  change: Act {
    label: "Hang it up",
    deed: "He hangs the coat on the peg, whistling.",
    gesture: :hang_coat,
    boast: "I can’t think why I brought it. I’m really not a coat person.",
  },
}
