import random
import test_tabs { BrowserTab, css, wait }
import ./playing { light_coat, open_game, play_stop, saved_wins, walk_on }
import ./tales/all { wagers }

with test_tabs

fn play_stops(tab: BrowserTab, stops: [List<Text>]) {
  for buttons in stops {
    walk_on(tab)
    play_stop(tab, buttons)
  }
}

// The stop or the opening that's shown, the breath, and what the main button offers.
fn whereabouts(tab: BrowserTab) -> List<Text> { tab.texts(css(".story h2, .breath, #go-on")) }

const coat_opening: List<Text> = ["The Coat", "Breath 0, par 4", "Take the wager"]

fn has_coat_feather(tab: BrowserTab) -> Bool {
  tab.attribute(css("nav button:first-child svg"), "aria-label")
    == some("won with the lightest touch")
}

test "a reload comes back to the last outcome, without the dials or a stop that was stepped back" {
  tab = open_game()
  play_stops(tab, light_coat[..2])
  walk_on(tab)
  tab.click("Firm shade")
  tab.click("Hint")
  tab.reload()
  expect whereabouts(tab) == ["The old bridge", "Breath 2, par 4", "Walk on"]
  expect tab.texts(css(".outcome"))
    == ["Barnaby takes the credit, and moves a step toward “Easygoing.”"]
  expect tab.attribute(css(".belief"), "aria-label") == some("Easygoing, 1 of 3")
  expect tab.is_focused("Walk on")

  tab.click("Step back")
  expect tab.is_visible("The old bridge") and tab.count(css(".hint")) == 0
  expect tab.texts(css(".dial [aria-pressed=true]")) == ["Gentle", "None", "None"]
  expect tab.count(css(".warmth .watched")) == 1
  tab.reload()
  expect whereabouts(tab) == ["The hayfield", "Breath 1, par 4", "Walk on"]

  tab.click("Step back")
  tab.reload()
  expect whereabouts(tab) == coat_opening
}

test "each wager keeps its own journey, and a reload opens the wager that was open" {
  tab = open_game()
  play_stops(tab, light_coat[..1])
  tab.click("The Miser")
  play_stops(tab, [["Gentle gust", "Gentle warmth"]])
  tab.reload()
  expect whereabouts(tab) == ["Crake’s orchard", "Breath 2, par 8", "Walk on"]

  tab.click("Start over")
  tab.click("The Coat")
  expect whereabouts(tab) == ["The hayfield", "Breath 1, par 4", "Walk on"]
  tab.click("The Miser")
  expect whereabouts(tab) == ["The Miser", "Breath 0, par 8", "Take the wager"]
}

test "a calm scene that's left by a reload plays again in full, and its verdict ends the journey" {
  set_time_limit(120s)
  tab = open_game()
  play_stops(tab, light_coat)
  tab.click("Walk on")
  wait(8s)
  tab.reload()
  wait(30s)
  expect whereabouts(tab) == ["The orchard", "Breath 4, par 4", "Walk on"]
  expect saved_wins(tab).is_empty()

  tab.click("Walk on")
  wait(8850ms)
  expect tab.count(css(".verdict")) == 0
  wait(100ms)
  expect tab.is_visible("The wager is won")
  tab.reload()
  expect whereabouts(tab) == coat_opening and has_coat_feather(tab)
}

// All that the page says of a journey.
fn account(tab: BrowserTab) -> (List<Text>, List<Text>) {
  beliefs = List.filled_by(tab.count(css(".belief")), i => {
    tab.name_of(css(".belief:nth-child({i + 1})"))
  })

  (tab.texts(css(".story, .aim, .thought, .ledger, .route, .breath, #go-on")), beliefs)
}

fn leave_and_return(tab: BrowserTab, title: Str, edit rng: random.Rng) {
  if rng.chance(0.5) { return tab.reload() }
  tab.click(if title == "The Coat" { "The Miser" } else { "The Coat" })
  if rng.chance(0.5) { tab.reload() }
  tab.click(title)
}

test "whenever a journey is left, it comes back as it was played, and can be stepped back" {
  set_time_limit(4m)
  chapter = each(0..wagers.size)
  (tab, wager) = (open_game(), wagers[chapter])
  tab.click(wager.title)
  var rng = random.new(chapter), accounts = [account(tab)].list()
  for _ in wager.road {
    walk_on(tab)
    for key in ["g", "s", "w"] {
      for _ in 0..rng.below(3) { tab.press(key) }
    }

    play_stop(tab, [])
    accounts.push(account(tab))

    // The stop is played again, and left anywhere from its act to the next stop's dials.
    tab.press("b")
    tab.press("n")
    for key in ["h", "n", "g"][..rng.below(4)] {
      wait(Duration.from_ms(2100 + rng.below(1000)))
      tab.press(key)
    }

    leave_and_return(tab, wager.title, edit rng)
    expect accounts.last() == account(tab)
  }

  for earlier in reverse accounts[..wager.road.size] {
    tab.click("Step back")
    leave_and_return(tab, wager.title, edit rng)
    expect account(tab) == earlier
  }
}
