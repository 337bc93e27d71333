// The player's best wins, which are kept in the browser.
import json { Json }

pub type Win { pub readonly title: Text, pub readonly breath: Int }
pub Win is Json

pub fn Win.new(take title: Text, breath: Int) -> Win {
  claim result.title == title and result.breath == breath

  Win { title, breath }
}

// Only equal wins share a key, so no tab's save can replace a different win.
pub fn Win.key(self) -> Text { "{@title}/{@breath}" }

// No win can be lighter than par, but a record in storage might be.
pub fn earns_feather(breath: Int, par: Int) -> Bool { breath <= par }

// The least breath that each wager has been won with, by its title.
pub type Records { least_breath: Map<Text, Int> = Map() }
pub Records is Json

pub fn Records.new() -> Records {
  claim every title: Text { result.best(title) is none }

  Records {}
}

pub fn Records.best(self, title: Str) -> Int? { @least_breath.get(title) }

pub fn Records.with_wins(self, wins: [Win]) -> Records {
  // No win and no record is ever lost, or replaced by a worse one.
  claim every win in wins { result.best(win.title) is some(best) and best <= win.breath }
  claim every title: Text {
    if @best(title) is some(before) { result.best(title) is some(best) and best <= before }
  }

  // Each record was there already, or is a win of that very wager.
  claim every title: Text {
    result.best(title) == @best(title)
      or (any win in wins {
        win.title == title and result.best(title) == some(win.breath)
      })
  }

  var records = self
  for win in wins { records.add_win(win.title, win.breath) }

  records
}

fn Records.add_win(edit self, title: Str, breath: Int) {
  claim @best(title) == some(min(breath, (old self).best(title) else breath))

  // No record is ever lost, or replaced by a worse one.
  claim every other, before in old @least_breath { @best(other) is some(after) and after <= before }

  // A win neither adds nor improves a record for any other wager.
  claim every other: Text { other == title or @best(other) == (old self).best(other) }

  @least_breath[title] = min(breath, @best(title) else breath)
}
