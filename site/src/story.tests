// What the story tells of each act, and of the reason that the traveler gives for it.
import test_tabs { BrowserTab, css, wait }
import ./playing { belief, open_game, play_stop, play_stops, play_wager, walk_on }
import ./weather { Weather }
import ./winning

with test_tabs

test "a gentle sun lets Barnaby take the credit" {
  tab = open_game()
  play_stops(tab, [Weather { warmth: 1 }])
  expect tab.texts(css(".deed")) == ["He undoes his buttons, one by one."]
  expect tab.texts(css(".thought")) == ["I suppose I’m not one to fuss about buttons."]
  expect tab.texts(css(".outcome"))
    == ["Barnaby takes the credit, and moves a step toward “Easygoing.”"]
}

test "the traveler acts first, and finds a reason afterward" {
  tab = open_game()
  walk_on(tab)
  tab.click("Let Barnaby choose")
  wait(1s)
  expect tab.count(css(".deed")) == 1 and tab.count(css(".thought, .ledger")) == 0
  wait(1s)
  expect tab.count(css(".thought, .ledger")) == 2 and tab.count(css(".outcome")) == 0
}

test "a fierce sun gets the blame, and he buttons up again" {
  tab = open_game()
  play_stops(tab, [Weather { warmth: 3 }])
  expect tab.texts(css(".thought")) == ["It’s only this blasted sun."]
  expect tab.texts(css(".outcome"))
    == ["Barnaby puts it down to the warmth, so it doesn’t last. He does every button up again."]
}

test "the parson gets the credit for Crake's penny, unless a gust sends him away" {
  tab = open_game()
  tab.click("The Miser")
  play_stops(tab, winning.miser[..1])
  walk_on(tab)
  expect tab.is_visible("The parson is watching.")
  play_stop(tab, Weather { shade: 2 })
  expect tab.texts(css(".thought")) == ["Well, the parson was looking straight at me."]
  expect tab.texts(css(".credited .cause")) == ["The parson"]

  tab.click("Step back")
  tab.click("Gentle gust")
  expect tab.is_visible("The parson is out of sight.")
  play_stop(tab, Weather {})
  expect tab.texts(css(".credited .cause")) == ["Own character"]
  expect tab.texts(css(".onlooker .finding")) == ["Went unnoticed"]
}

test "a belief that can go no further is said to stay as it is" {
  tab = open_game()
  tab.click("The Miser")
  for outcome in [
    "Crake takes the credit, and moves a step toward “Tight-fisted.”",
    "Crake takes the credit, and is as sure as ever of “Tight-fisted.”",
  ] {
    play_stops(tab, [Weather {}])
    expect tab.texts(css(".aim small, .outcome")) == ["4 steps of belief to go", outcome]
    expect belief(tab) == some("Tight-fisted, 3 of 3")
  }
}

test "Wren's story says where two beliefs count, and that she's alone at the last stop" {
  set_time_limit(120s)
  tab = open_game()
  tab.click("The Runaway")
  expect tab.texts(css(".count")) == ["Wager 3 of 5"]

  both = "Two beliefs count here: “Misses home” and “Likes company.”"
  told: List<List<Text>> = [
    ["The crossroads"],
    ["The Peg and Pint"],
    ["The orchard", both],
    ["The county bridge", both],
  ]
  for i, weather in winning.runaway {
    walk_on(tab)
    expect tab.texts(css(".story h2, .helped")) == told[i]
    expect tab.count(css(".hands-off")) == 0 and not tab.is_disabled("Hint")
    play_stop(tab, weather)
  }

  tab.click("Walk on")
  expect tab.texts(css(".story h2, .hands-off"))
    == ["The last hilltop", "No more weather. Whatever Wren does now, Wren does alone."]
  expect tab.is_disabled("Hint")
}

fn reach_skeptics_bridge(tab: BrowserTab) {
  tab.click("The Skeptic")
  play_stops(tab, winning.skeptic_another_way[..4])

  walk_on(tab)
}

test "Dr. Quill keeps a habit that she blames on the shade, though she was ready to change" {
  set_time_limit(120s)
  tab = open_game()
  reach_skeptics_bridge(tab)
  play_stop(tab, Weather { shade: 1 })
  expect tab.texts(css(".deed")) == ["She uses his stick to gauge the current."]
  expect tab.texts(css(".outcome"))
    == ["Dr. Quill puts it down to the shade, and thinks no more about it."]
  expect belief(tab) == some("Follows a fancy, 2 of 3")

  play_wager(tab, [])
  expect tab.is_visible("The wager is lost")
  expect tab.texts(css(".score")) == ["Dr. Quill reached the calm 1 step of belief short."]
}

test "Dr. Quill undoes a change that she blames on her publisher, and keeps one that's her own" {
  set_time_limit(120s)
  tab = open_game()
  reach_skeptics_bridge(tab)
  play_stop(tab, Weather {})
  expect tab.texts(css(".outcome")) == [
    "Dr. Quill puts it down to her publisher, so it doesn’t last. She records it as an experiment.",
  ]

  tab.click("Step back")
  play_stop(tab, Weather { gust: 1, shade: 1 })
  expect tab.texts(css(".outcome"))
    == ["Dr. Quill takes the credit, and moves a step toward “Follows a fancy.”"]
  play_wager(tab, [])
  expect tab.texts(css(".score")) == ["8 breaths: the lightest touch there is."]
}
