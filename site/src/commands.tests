import test_tabs { BrowserTab, css, role, wait }
import ./playing { open_game, walk_on }

with test_tabs

fn dials(tab: BrowserTab) -> List<Text> { tab.texts(css(".dial [aria-pressed=true]")) }

test "a stop can be played and taken back from the keyboard" {
  tab = open_game()
  tab.press("enter")
  wait(3s)
  for key in ["g", "g", "g", "g", "s", "w", "w"] { tab.press(key) }
  expect dials(tab) == ["None", "Gentle", "Firm"]

  tab.press("n")
  tab.press("g")
  expect dials(tab) == ["None", "Gentle", "Firm"] and tab.is_disabled("Gentle gust")
  wait(5s)
  expect tab.texts(css(".credited .cause")) == ["The warmth"]

  tab.press("b")
  tab.press("h")
  expect tab.is_visible("Try gentle warmth.")
}

test "holding Enter doesn't play a stop" {
  tab = open_game()
  tab.key_down("enter")
  wait(3s)
  tab.key_repeat("enter")
  tab.key_up("enter")
  expect tab.is_visible("Let Barnaby choose")
}

test "the guide keeps the game's keys to itself until it's closed" {
  tab = open_game()
  walk_on(tab)
  tab.click("How to play")
  tab.press("g")
  expect tab.count(role(:dialog)) == 1
  tab.click("Back to the road")
  tab.press("s")
  expect tab.count(role(:dialog)) == 0 and dials(tab) == ["None", "Gentle", "None"]
}
