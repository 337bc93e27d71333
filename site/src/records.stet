// The player's best wins, which are kept in the browser.
import json { Json }

// The least breath that each wager has been won with, by its title.
pub type Records { least_breath: Map<Text, Int> = Map() }
pub Records is Json

pub fn Records.new() -> Records {
  claim every title: Text { result.best(title) is none }

  Records {}
}

pub fn Records.best(self, title: Str) -> Int? { @least_breath.get(title) }

pub fn Records.add_win(edit self, title: Str, breath: Int) {
  claim @best(title) == some(min(breath, (old self).best(title) else breath))

  // No record is ever lost, or replaced by a worse one.
  claim every other, before in old @least_breath { @best(other) is some(after) and after <= before }

  // A win neither adds nor improves a record for any other wager.
  claim every other: Text { other == title or @best(other) == (old self).best(other) }

  @least_breath[title] = min(breath, @best(title) else breath)
}
