// Steps that the page's tests share.
import json { Json }
import test_tabs { BrowserTab, css, open_tab, wait }
import ./tales/all { wagers }

// Every frame has to be run, so the tests get by on few.
pub fn open_game() -> BrowserTab {
  tab = open_tab("/")
  tab.set_frame_rate(1)
  tab
}

pub fn walk_on(tab: BrowserTab) {
  tab.click(css("#go-on"))
  wait(2500ms)
}

// Presses some of the weather's buttons, and waits until the scene is over.
pub fn play_stop(tab: BrowserTab, buttons: [Text]) {
  for button in buttons { tab.click(button) }
  tab.click(css("#go-on"))
  wait(4100ms)
}

// Plays a whole wager from its prologue to its verdict.
pub fn play_wager(tab: BrowserTab, stops: [List<Text>]) {
  for buttons in stops {
    walk_on(tab)
    play_stop(tab, buttons)
  }

  walk_on(tab)
  wait(6600ms)
}

pub const light_coat: List<List<Text>> = [["Gentle warmth"], ["Gentle gust"], ["Firm shade"]]

data Saved { title: Text, breath: Int }
Saved is Json

pub fn is_saved(tab: BrowserTab, title: Str, breath: Int) -> Bool {
  file = tab.stored_file("wins/{title}/{breath}") else return false
  expect json.try_decode<Saved>(file.text()) == some(Saved { title, breath })
  true
}

// Every win in the browser's storage, in order. A test can't list files, so this tries each key
// that a journey could have, which takes over a second.
pub fn saved_wins(tab: BrowserTab) -> List<(Text, Int)> {
  var found = List<(Text, Int)>()
  for wager in wagers {
    for breath in 0..=9 * wager.road.size {
      if is_saved(tab, wager.title, breath) { found.push((wager.title, breath)) }
    }
  }

  found.sorted()
}
