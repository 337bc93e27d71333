// Steps that the page's tests share.
import json { Json }
import test_tabs { BrowserTab, css, open_blank_tab, open_tab, wait }
import ./hints { weather_in }
import ./roads/atlas { RoadNumber }
import ./tales/all { wagers }
import ./weather { Element, Weather }

// Every frame has to be run, so the tests get by on few.
pub fn open_game(address: Str = "/", browser: Str = "tab") -> BrowserTab {
  tab = open_tab(address, browser: browser)
  tab.set_frame_rate(1)
  tab
}

pub fn open_touch_game() -> BrowserTab {
  tab = open_blank_tab()
  tab.add_touch_screen()
  tab.visit("/")
  tab.set_frame_rate(1)
  tab
}

pub fn go_to_road(tab: BrowserTab, typed: Str) {
  tab.type("Road number", typed)
  tab.press("enter")
}

pub fn click_each(tab: BrowserTab, buttons: [Text]) {
  for button in buttons { tab.click(button) }
}

pub fn walk_on(tab: BrowserTab) {
  tab.click(css("#go-on"))
  wait(2500ms)
}

// Presses the button for each element that has any strength, and leaves the other dials alone.
pub fn make_weather(tab: BrowserTab, weather: Weather) {
  for element in Element.all {
    for i, word in ["Gentle", "Firm", "Fierce"] {
      if weather.strength(element) == i + 1 { tab.click("{word} {element.name}") }
    }
  }
}

// Lets the traveler choose, and waits until the scene is over.
pub fn play_stop(tab: BrowserTab, weather: Weather) {
  make_weather(tab, weather)
  tab.click(css("#go-on"))
  wait(4100ms)
}

// Walks on to each stop, and plays it.
pub fn play_stops(tab: BrowserTab, weathers: [Weather]) {
  for weather in weathers {
    walk_on(tab)
    play_stop(tab, weather)
  }
}

// Walks on to the next stop, and plays it with the weather that its hint names.
pub fn follow_hint(tab: BrowserTab) {
  walk_on(tab)
  tab.click("Hint")
  play_stop(tab, weather_in(tab.texts(css(".hint"))[0]))
}

// Plays the stops that are left, and then the calm scene, as far as the verdict.
pub fn play_wager(tab: BrowserTab, weathers: [Weather]) {
  play_stops(tab, weathers)
  walk_on(tab)
  wait(6600ms)
}

// The stop or the opening that's shown, the breath, and what the main button offers.
pub fn whereabouts(tab: BrowserTab) -> List<Text> { tab.texts(css(".story h2, .breath, #go-on")) }

pub const at_hayfield: List<Text> = ["The hayfield", "Breath 0, par 4", "Let Barnaby choose"]

// The strengths that are chosen for gust, shade and warmth.
pub fn dials(tab: BrowserTab) -> List<Text> { tab.texts(css(".dial [aria-pressed=true]")) }

// What the meter says, on a road that has only one.
pub fn belief(tab: BrowserTab) -> Text? { tab.attribute(css(".belief"), "aria-label") }

pub const feather: Text? = "won with the lightest touch"
pub const check_mark: Text? = "won"

// The label of the mark beside one of the five wagers' titles.
pub fn mark_on(tab: BrowserTab, title: Str) -> Text? {
  index = wagers.find_where(wager => wager.title == title) else panic("there's no such wager")
  tab.attribute(css("nav button:nth-child({index + 1}) svg"), "aria-label")
}

data Saved { title: Text, breath: Int }
Saved is Json

pub fn store_win(tab: BrowserTab, title: Str, breath: Int) {
  tab.store_file("wins/{title}/{breath}", json.fill(`{"title":?,"breath":?}`, title, breath))
}

pub fn is_saved(tab: BrowserTab, title: Str, breath: Int) -> Bool {
  file = tab.stored_file("wins/{title}/{breath}") else return false
  expect json.try_decode<Saved>(file.text()) == some(Saved { title, breath })
  true
}

// Every win in the browser's storage for the five wagers and these roads, in order. A test can't
// list files, so this tries each key that a journey could have, which takes over a second.
pub fn saved_wins(tab: BrowserTab, roads: [RoadNumber] = []) -> List<(Text, Int)> {
  var found = List<(Text, Int)>()
  for wager in wagers + atlas.numbers.filter(number => roads.has(number)).map(atlas.road) {
    for breath in 0..=9 * wager.road.size {
      if is_saved(tab, wager.title, breath) { found.push((wager.title, breath)) }
    }
  }

  found.sorted()
}
