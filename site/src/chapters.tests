import test_tabs { css, wait }
import ./playing { belief, dials, open_game, play_wager, walk_on }
import ./winning

with test_tabs

test "a win leads on to the next wager" {
  tab = open_game()
  play_wager(tab, winning.coat)
  tab.click("Next wager")
  expect tab.texts(css(".goal")) == ["Get Crake to share his supper."]
  expect belief(tab) == some("Tight-fisted, 2 of 3")
}

test "choosing another wager in the middle of a scene leaves nothing of the first" {
  tab = open_game()
  walk_on(tab)
  tab.click("Fierce gust")
  tab.click("Let Barnaby choose")
  tab.click("The Miser")
  wait(5s)
  tab.click("Take the wager")
  expect dials(tab) == ["None", "None", "None"]
  expect tab.is_disabled("Step back")
}

test "choosing the wager that's being played doesn't throw it away" {
  tab = open_game()
  walk_on(tab)
  tab.click("The Coat")
  expect tab.is_visible("Let Barnaby choose")
}
