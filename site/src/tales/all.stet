// The wagers, from the easiest to the hardest.
import ../wager { Wager }
import ./coat
import ./duelist
import ./miser
import ./runaway
import ./skeptic

pub const wagers: List<Wager> = [coat.tale, miser.tale, runaway.tale, duelist.tale, skeptic.tale]
