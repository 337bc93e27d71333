import test_tabs { css, wait }
import ./playing {
  belief, dials, follow_hint, open_game, play_stop, play_stops, play_wager, walk_on,
}
import ./weather { Weather }
import ./winning

with test_tabs

test "stepping back restores the stop, with its dials as they were left" {
  tab = open_game()
  walk_on(tab)
  expect tab.is_disabled("Step back")
  play_stop(tab, Weather { gust: 1 })
  walk_on(tab)
  tab.click("Fierce shade")
  tab.click("Step back")
  expect tab.is_visible("The hayfield") and tab.is_focused("Let Barnaby choose")
  expect dials(tab) == ["Gentle", "None", "None"]
  expect belief(tab) == some("Buttoned up, 1 of 3")
  expect tab.count(css(".watched")) == 0
}

test "stepping back or starting over in the middle of a scene stops it" {
  tab = open_game()
  walk_on(tab)
  tab.click("Let Barnaby choose")
  wait(1s)
  tab.click("Step back")
  wait(6s)
  expect tab.is_visible("Let Barnaby choose")

  tab.click("Let Barnaby choose")
  wait(2s)
  tab.click("Start over")
  wait(6s)
  expect tab.is_visible("Take the wager") and tab.count(css(".thought")) == 0
}

test "stepping back from the verdict goes to the last stop that had weather" {
  tab = open_game()
  play_wager(tab, winning.coat)
  tab.click("Step back")
  expect tab.is_visible("The orchard") and tab.count(css(".verdict")) == 0
}

test "a hint is for one stop, and says when there's no way left to win" {
  tab = open_game()
  walk_on(tab)
  tab.click("Hint")
  expect tab.texts(css(".hint")) == ["Try gentle warmth."]
  play_stop(tab, Weather {})
  walk_on(tab)
  expect tab.count(css(".hint")) == 0
  tab.click("Hint")
  expect tab.texts(css(".hint")) == ["The wager can’t be won from here. Step back, or start over."]
}

test "a hint can be to make no weather, and the map marks just the stop that it's for" {
  tab = open_game()
  tab.click("The Duelist")
  play_stops(tab, winning.duelist[..2])
  walk_on(tab)
  tab.click("Hint")
  expect tab.texts(css(".hint, .breath")) == ["Leave the weather alone here.", "Breath 5, par 10"]
  expect tab.texts(css(".route [aria-current]")) == ["Peg and Pint"]
}

test "of two hints that are equally light, the one whose change lasts is given" {
  set_time_limit(120s)
  tab = open_game()
  tab.click("The Runaway")
  play_stops(tab, winning.runaway[..3])

  walk_on(tab)
  tab.click("Hint")
  expect tab.texts(css(".story h2, .hint")) == ["The county bridge", "Try gentle gust."]
  play_stop(tab, Weather { gust: 1 })
  expect tab.texts(css(".deed"))
    == ["She asks him to say that she’s all right, and has her scarf on."]
  expect tab.texts(css(".outcome"))
    == ["Wren takes the credit, and moves a step toward “Misses home.”"]
  play_wager(tab, [])
  expect tab.texts(css(".score")) == ["6 breaths: the lightest touch there is."]
}

test "the road marks how each stop went" {
  tab = open_game()
  expect tab.texts(css(".route li")) == ["Hayfield", "Old bridge", "Orchard", "Peg and Pint"]
  play_wager(tab, [Weather { warmth: 1 }, Weather { gust: 3 }, Weather {}])
  marks = ["changed", "disowned", "hardened", "hardened"]
  for i, mark in marks {
    expect tab.count(css(".route li:nth-child({i + 1}).{mark}")) == 1
  }
}

test "the map's labels are the stops' names" {
  tab = open_game()
  tab.click("The Duelist")
  expect tab.texts(css(".route li"))
    == ["Forge", "Narrow bridge", "Peg and Pint", "Chapel", "Orchard", "Field of honor"]
  tab.click("The Miser")
  expect tab.texts(css(".route li"))
    == ["Crake’s orchard", "Chapel", "Toll bridge", "Peg and Pint", "Well"]
}

test "the map keeps a fork's secret until the scene before it is over" {
  tab = open_game()
  tab.click("The Runaway")
  walk_on(tab)
  tab.click("Gentle gust")
  tab.click("Let Wren choose")
  expect tab.texts(css(".route li"))[1] == "Fork"
  wait(5s)
  expect tab.texts(css(".route li"))[1] == "Peg and Pint"
  expect tab.attribute(css(".belief:first-child"), "aria-label") == some("Undecided")
  expect tab.attribute(css(".belief:last-child"), "aria-label") == some("Never going back, 1 of 3")
}

test "following the hints wins the hardest wager at par" {
  set_time_limit(120s)
  tab = open_game()
  tab.click("The Skeptic")
  for _ in 0..5 { follow_hint(tab) }

  play_wager(tab, [])
  expect tab.texts(css(".score")) == ["8 breaths: the lightest touch there is."]
  expect tab.is_visible("Take the open road")
}

test "the breath that's shown counts the dials once, before and after they're used" {
  tab = open_game()
  walk_on(tab)
  tab.click("Firm warmth")
  expect tab.texts(css(".breath")) == ["Breath 2, par 4"]
  tab.click("Let Barnaby choose")
  expect tab.texts(css(".breath")) == ["Breath 2, par 4"]
  tab.click("Step back")
  play_stop(tab, Weather { warmth: 1 })
  walk_on(tab)
  tab.click("Firm gust")
  expect tab.texts(css(".breath")) == ["Breath 3, par 4"]
}
