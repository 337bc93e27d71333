import test_tabs { css, role, wait }
import ./playing { dials, open_game, walk_on }

with test_tabs

test "a stop can be played and taken back from the keyboard" {
  tab = open_game()
  tab.press("enter")
  wait(3s)
  for key in ["g", "g", "g", "g", "s", "w", "w"] { tab.press(key) }
  expect dials(tab) == ["None", "Gentle", "Firm"]

  tab.press("n")
  tab.press("g")
  expect dials(tab) == ["None", "Gentle", "Firm"] and tab.is_disabled("Gentle gust")
  wait(5s)
  expect tab.texts(css(".credited .cause")) == ["The warmth"]

  tab.press("b")
  tab.press("h")
  expect tab.is_visible("Try gentle warmth.")
}

test "the guide keeps the game's keys to itself until it's closed" {
  tab = open_game()
  walk_on(tab)
  tab.click("How to play")
  tab.press("g")
  expect tab.count(role(:dialog)) == 1
  tab.click("Back to the road")
  tab.press("s")
  expect tab.count(role(:dialog)) == 0 and dials(tab) == ["None", "Gentle", "None"]
}
