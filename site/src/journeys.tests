import random
import test_tabs { BrowserTab, css, wait }
import ./playing {
  belief, dials, feather, go_to_road, mark_on, open_game, play_stop, play_stops, play_wager,
  saved_wins, walk_on, whereabouts,
}
import ./winning

with test_tabs

const coat_opening: List<Text> = ["The Coat", "Breath 0, par 4", "Take the wager"]

test "a reload comes back to the last outcome, without the dials or a stop that was stepped back" {
  tab = open_game()
  play_stops(tab, winning.coat[..2])
  walk_on(tab)
  tab.click("Firm shade")
  tab.click("Hint")
  tab.reload()
  expect whereabouts(tab) == ["The old bridge", "Breath 2, par 4", "Walk on"]
  expect tab.texts(css(".outcome"))
    == ["Barnaby takes the credit, and moves a step toward “Easygoing.”"]
  expect belief(tab) == some("Easygoing, 1 of 3")
  expect tab.is_focused("Walk on")

  tab.click("Step back")
  expect tab.is_visible("The old bridge") and tab.count(css(".hint")) == 0
  expect dials(tab) == ["Gentle", "None", "None"]
  expect tab.count(css(".warmth .watched")) == 1
  tab.reload()
  expect whereabouts(tab) == ["The hayfield", "Breath 1, par 4", "Walk on"]

  tab.click("Step back")
  tab.reload()
  expect whereabouts(tab) == coat_opening
}

test "each wager keeps its own journey, and a reload opens the wager that was open" {
  tab = open_game()
  play_stops(tab, winning.coat[..1])
  tab.click("The Miser")
  play_stops(tab, winning.miser[..1])
  tab.reload()
  expect whereabouts(tab) == ["Crake’s orchard", "Breath 2, par 8", "Walk on"]

  tab.click("Start over")
  tab.click("The Coat")
  expect whereabouts(tab) == ["The hayfield", "Breath 1, par 4", "Walk on"]
  tab.click("The Miser")
  expect whereabouts(tab) == ["The Miser", "Breath 0, par 8", "Take the wager"]
}

test "a calm scene that's left by a reload plays again in full, and its verdict ends the journey" {
  set_time_limit(120s)
  tab = open_game()
  play_stops(tab, winning.coat)
  tab.click("Walk on")
  wait(8s)
  tab.reload()
  wait(30s)
  expect whereabouts(tab) == ["The orchard", "Breath 4, par 4", "Walk on"]
  expect saved_wins(tab).is_empty()

  tab.click("Walk on")
  wait(8850ms)
  expect tab.count(css(".verdict")) == 0
  wait(100ms)
  expect tab.is_visible("The wager is won")
  tab.reload()
  expect whereabouts(tab) == coat_opening and mark_on(tab, "The Coat") == feather
}

test "stepping back from a verdict keeps the journey again, and Next wager finds its own" {
  set_time_limit(120s)
  tab = open_game()
  tab.click("The Miser")
  play_stops(tab, winning.miser[..1])
  tab.click("The Coat")
  play_wager(tab, winning.coat)
  tab.click("Step back")
  tab.reload()
  expect whereabouts(tab) == ["The old bridge", "Breath 2, par 4", "Walk on"]

  play_wager(tab, winning.coat[2..])
  tab.click("Next wager")
  expect whereabouts(tab) == ["Crake’s orchard", "Breath 2, par 8", "Walk on"]
  tab.reload()
  expect whereabouts(tab) == ["Crake’s orchard", "Breath 2, par 8", "Walk on"]
  tab.click("The Coat")
  expect whereabouts(tab) == coat_opening
}

fn calm_stops(count: Size) -> Text {
  json.encode(Kept { weathers: List.filled(count, Weather {}) })
}

test "a kept journey that can't be read or doesn't fit its road is ignored, and harms no win" {
  set_time_limit(120s)
  tab = open_game()
  play_wager(tab, winning.coat)
  tab.store_file("journeys/The Coat", calm_stops(3))
  tab.reload()
  expect whereabouts(tab) == ["The orchard", "Breath 0, par 4", "Walk on"]

  unfit: List<Text> = [
    "nonsense",
    `{"weathers":[{"gust":4}]}`,
    `{"weathers":[{"warmth":1},{"shade":-1}]}`,
    calm_stops(4),
    calm_stops(9),
    calm_stops(100_000),
  ]
  for text in unfit {
    tab.store_file("journeys/The Coat", text)
    tab.reload()
    expect whereabouts(tab) == coat_opening and mark_on(tab, "The Coat") == feather
  }

  for text in ["nonsense", `"The Tortoise"`] {
    tab.store_file("open/wager", text)
    tab.reload()
    expect whereabouts(tab) == coat_opening
  }

  play_stops(tab, winning.coat[..1])
  tab.reload()
  expect whereabouts(tab) == ["The hayfield", "Breath 1, par 4", "Walk on"]
  expect saved_wins(tab) == [("The Coat", 4)]
}

test "play goes on while storage is full, and the journey is kept once there's room" {
  set_time_limit(120s)
  tab = open_game()
  play_wager(tab, winning.coat)
  tab.set_storage_full(true)
  tab.click("Start over")
  play_stops(tab, winning.coat[..1])
  tab.click("The Miser")
  tab.click("The Coat")
  expect whereabouts(tab) == ["The hayfield", "Breath 1, par 4", "Walk on"]
  expect not tab.screen().contains("couldn't be saved")

  tab.set_storage_full(false)
  play_stops(tab, winning.coat[1..2])
  tab.reload()
  expect whereabouts(tab) == ["The old bridge", "Breath 2, par 4", "Walk on"]
  expect saved_wins(tab) == [("The Coat", 4)]
}

test "Start over ends the kept journey even while storage is full" {
  tab = open_game()
  play_stops(tab, winning.coat[..1])
  tab.set_storage_full(true)
  tab.click("Start over")
  tab.reload()
  expect whereabouts(tab) == coat_opening
}

test "two tabs on one wager each show their own journey, and a reload gets the last that was saved" {
  set_time_limit(120s)
  (first, second) = (open_game(), open_game())
  play_stops(first, winning.coat[..2])
  expect whereabouts(second) == coat_opening
  play_stops(second, [Weather { warmth: 3 }])
  expect whereabouts(first) == ["The old bridge", "Breath 2, par 4", "Walk on"]

  // Walking on, using the dials and leaving the wager don't save the older journey again.
  walk_on(first)
  first.click("Firm shade")
  first.click("The Miser")
  first.click("The Coat")
  first.reload()
  expect whereabouts(first) == ["The hayfield", "Breath 3, par 4", "Walk on"]

  first.click("Start over")
  expect whereabouts(second) == ["The hayfield", "Breath 3, par 4", "Walk on"]
  second.reload()
  expect whereabouts(second) == coat_opening
}

test "a tab with no stop played leaves another tab's journey alone, unless it starts over" {
  (idle, busy) = (open_game(), open_game())
  play_stops(busy, winning.coat[..1])
  walk_on(idle)
  idle.press("b")
  busy.reload()
  expect whereabouts(busy) == ["The hayfield", "Breath 1, par 4", "Walk on"]

  idle.click("Start over")
  idle.reload()
  expect whereabouts(idle) == coat_opening
}

test "Try again leaves alone a journey that another tab has kept since the verdict" {
  set_time_limit(120s)
  (judged, busy) = (open_game(), open_game())
  play_wager(judged, [Weather {}, Weather {}, Weather {}])
  play_stops(busy, winning.coat[..1])
  judged.click("Try again")
  expect whereabouts(judged) == coat_opening
  judged.reload()
  expect whereabouts(judged) == ["The hayfield", "Breath 1, par 4", "Walk on"]
}

test "two wagers played at once are both kept, and a reload opens the one that was played last" {
  (first, second) = (open_game(), open_game())
  second.click("The Miser")
  for tab in [second, first] { walk_on(tab) }
  for tab in [second, first] {
    tab.click("Gentle warmth")
    tab.press("n")
  }

  first.reload()
  expect whereabouts(first) == ["The hayfield", "Breath 1, par 4", "Walk on"]
  first.click("The Miser")
  expect whereabouts(first) == ["Crake’s orchard", "Breath 1, par 8", "Walk on"]
}

// All that the page says of a journey.
fn account(tab: BrowserTab) -> (List<Text>, List<Text>) {
  beliefs = List.filled_by(tab.count(css(".belief")), i => {
    tab.name_of(css(".belief:nth-child({i + 1})"))
  })

  (tab.texts(css(".story, .aim, .thought, .ledger, .route, .breath, #go-on")), beliefs)
}

fn open(tab: BrowserTab, chapter: Chapter) {
  if chapter is :road(number) { go_to_road(tab, "{number}") } else { tab.click(chapter.title()) }
}

fn leave_and_return(tab: BrowserTab, chapter: Chapter, edit rng: random.Rng) {
  if rng.chance(0.5) { return tab.reload() }
  tab.click(if chapter == :tale(0) { "The Miser" } else { "The Coat" })
  if rng.chance(0.5) { tab.reload() }
  open(tab, chapter)
}

test "whenever a journey is left, it comes back as it was played, and can be stepped back" {
  set_time_limit(4m)

  // Road 253 has five stops and a fork.
  chapters = List.filled_by(5, index => Chapter.tale(index)) + [:road(253)]
  index = each(0..6)
  (tab, chapter) = (open_game(), chapters[index])
  wager = chapter.wager()
  open(tab, chapter)
  var rng = random.new(index), accounts = [account(tab)].list()
  for _ in wager.road {
    walk_on(tab)
    for key in ["g", "s", "w"] {
      for _ in 0..rng.below(3) { tab.press(key) }
    }

    play_stop(tab, Weather {})
    accounts.push(account(tab))

    // The stop is played again, and left anywhere from its act to the next stop's dials.
    tab.press("b")
    tab.press("n")
    for key in ["h", "n", "g"][..rng.below(4)] {
      wait(Duration.from_ms(2100 + rng.below(1000)))
      tab.press(key)
    }

    leave_and_return(tab, chapter, edit rng)
    expect accounts.last() == account(tab)
  }

  for earlier in reverse accounts[..wager.road.size] {
    tab.click("Step back")
    leave_and_return(tab, chapter, edit rng)
    expect account(tab) == earlier
  }
}
