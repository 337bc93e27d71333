// Captain Bray's stops, which make sense in any order.
import ../stop { Act, Nudge, Onlooker, Stop }
import ../tales/duelist
import ./travelers { Traveler }

pub const traveler = Traveler {
  tale: duelist.tale,
  challenge: "The Captain has called out Lieutenant Finch again. It’s about the same horse.",
  advice: "Let him be wrong in small ways first. Where he can’t be stopped, give him something to blame.",
  stops: [
    duelist.forge,
    duelist.bridge,
    duelist.inn,
    duelist.chapel,
    duelist.orchard,
    crossroads,
    well,
    fair,
  ],
}

const crossroads = Stop {
  name: "The crossroads",
  place: :crossroads,
  company: :carrier,
  setting: "The Captain is lost, which is impossible. A carrier is standing by, who knows every road in the county.",
  about: :humility,
  reluctance: 0,
  habit: Act {
    label: "Correct the signpost",
    deed: "He tells the signpost that it has been misinformed.",
    gesture: :bluster,
    boast: "A Bray is never lost. It’s the country that’s in the wrong place.",
  },
  change: Act {
    label: "Ask the way",
    deed: "He asks the way, and listens to the whole answer.",
    gesture: :bow,
    boast: "A good officer knows when to ask. I’m a very good officer.",
    undoing: "He says that he was only testing the fellow.",
  },
  gust: Nudge {
    toward: :change,
    effect: "His map keeps folding itself up.",
    excuse: "One can’t read a map in a gale.",
    cover: "It’s always blowy at a crossroads.",
  },
  shade: Nudge {
    toward: :change,
    effect: "He can’t steer by the sun.",
    excuse: "I’d have known perfectly well, but for that cloud.",
  },
  warmth: Nudge {
    toward: :habit,
    effect: "It reminds him of a campaign that he won.",
    excuse: "The glare was on the signpost. Anyone would have shouted.",
  },
  onlooker: Onlooker {
    name: "The major",
    person: :major,
    explains: :habit,
    hidden_by: :shade,
    clue: "No officer could ask the way in front of him, which is a fine excuse. Any shade would send him home for his cape.",
    excuse: "One can’t ask the way in front of a major.",
  },
}

const well = Stop {
  name: "The well",
  place: :well,
  company: :widow,
  setting: "He has been telling a widow how to work a windlass. The bucket is now at the bottom, with the rope.",
  about: :humility,
  reluctance: 0,
  habit: Act {
    label: "Blame the rope",
    deed: "He says that the rope was of civilian manufacture.",
    gesture: :bluster,
    boast: "My method was faultless. It always is.",
  },
  change: Act {
    label: "Let her show him",
    deed: "He stands aside, and watches her fish it up with a hook.",
    gesture: :bow,
    boast: "I’m never too proud to learn.",
    undoing: "He explains to her what she has just done.",
  },
  gust: Nudge {
    toward: :habit,
    effect: "The rope was swinging, now that he thinks of it.",
    excuse: "A crosswind. It would have beaten anybody.",
  },
  shade: Nudge {
    toward: :change,
    effect: "It looks a long way down.",
    excuse: "I couldn’t see a thing, or I’d have done it myself.",
    cover: "It’s always dark down a well.",
  },
  warmth: Nudge {
    toward: :change,
    effect: "He would really like a drink.",
    excuse: "I’d have agreed to anything, with such a thirst.",
  },
  onlooker: Onlooker {
    name: "The parson",
    person: :parson,
    explains: :change,
    hidden_by: :gust,
    clue: "He’d think that he was minding his manners for the church. Any gust would send the parson chasing his sermon.",
    excuse: "One has to be meek in front of the clergy.",
  },
}

const fair = Stop {
  name: "The fair",
  place: :fair,
  company: :boy,
  setting: "He has missed the coconut six times. A boy has just hit it with his first throw.",
  about: :humility,
  reluctance: 0,
  habit: Act {
    label: "Demand an inquiry",
    deed: "He demands to have the coconut examined.",
    gesture: :bluster,
    boast: "I do not miss. I am cheated.",
  },
  change: Act {
    label: "Salute the winner",
    deed: "He takes off his hat to the boy, and says that it was well thrown.",
    gesture: :bow,
    boast: "I’m a splendid loser. I must do it more often.",
    undoing: "He adds that the boy was standing nearer.",
  },
  gust: Nudge {
    toward: :habit,
    effect: "It might have spoiled his aim.",
    excuse: "Six throws, and a squall for every one!",
    cover: "The flags are always flapping here.",
  },
  shade: Nudge {
    toward: :change,
    effect: "Fewer people seem to be looking.",
    excuse: "It was so dark that I thought I had won.",
  },
  warmth: Nudge {
    toward: :change,
    effect: "He’s too hot to make a scene.",
    excuse: "I took my hat off because of the heat.",
  },
}
