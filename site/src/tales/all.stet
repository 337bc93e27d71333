// The wagers, from the easiest to the hardest.
import ../wager { Wager }
import ./coat
import ./duelist
import ./miser
import ./runaway
import ./skeptic

pub const wagers: List<Wager> = [coat.tale, miser.tale, runaway.tale, duelist.tale, skeptic.tale]

const only_skeptic_remembers: Bool =
  wagers.all(wager => (wager.mind.memory == :long) == (wager.title == "The Skeptic"))

const nobody_starts_wary: Bool = wagers.all(wager => wager.mind.watching.is_empty())

pub proof fn travelers_set_out_as_told() { claim only_skeptic_remembers and nobody_starts_wary }

const last_stops_are_unwatched: Bool = wagers.all(wager => wager.last_stop.onlooker is none)

// An onlooker there could take the credit for the very change that wins the wager.
pub proof fn nobody_watches_the_calm() { claim last_stops_are_unwatched }
