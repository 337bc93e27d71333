// Steps that the page's tests share.
import json { Json }
import test_tabs { BrowserTab, css, open_tab, wait }

// Every frame has to be run, so the tests get by on few.
pub fn open_game() -> BrowserTab {
  tab = open_tab("/")
  tab.set_frame_rate(1)
  tab
}

pub fn walk_on(tab: BrowserTab) {
  tab.click(css("#go-on"))
  wait(2500ms)
}

// Presses some of the weather's buttons, and waits until the scene is over.
pub fn play_stop(tab: BrowserTab, buttons: [Text]) {
  for button in buttons { tab.click(button) }
  tab.click(css("#go-on"))
  wait(4100ms)
}

// Plays a whole wager from its prologue to its verdict.
pub fn play_wager(tab: BrowserTab, stops: [List<Text>]) {
  for buttons in stops {
    walk_on(tab)
    play_stop(tab, buttons)
  }

  walk_on(tab)
  wait(6600ms)
}

pub const light_coat: List<List<Text>> = [["Gentle warmth"], ["Gentle gust"], ["Firm shade"]]

data Saved { least_breath: Map<Text, Int> }
Saved is Json

// The records in the browser's storage, in the order of their titles.
pub fn saved_wins(tab: BrowserTab) -> List<(Text, Int)> {
  text = tab.stored(:local, "records") else return []
  saved = json.try_decode<Saved>(text) else panic("the records can't be read")
  saved.least_breath.map((title, breath) => (title, breath)).sorted()
}
