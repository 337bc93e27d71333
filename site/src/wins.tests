// No win is ever lost, whatever the player does, and even if storage is full for a while.
import random
import test_tabs { BrowserTab, css, wait }
import ./journey { Journey }
import ./planner
import ./playing {
  check_mark, feather, follow_hint, go_to_road, is_saved, mark_on, open_game, play_stops,
  play_wager, saved_wins, store_win, walk_on,
}
import ./roads/atlas
import ./tales/all { wagers }
import ./wager { Wager }
import ./weather { Weather }
import ./winning

with test_tabs

test "a win is scored against par, and is remembered after a reload" {
  tab = open_game()
  play_wager(tab, winning.coat_over_par)
  expect tab.texts(css(".score")) == ["6 breaths. It can be done in 4."]
  tab.reload()
  expect mark_on(tab, "The Coat") == check_mark and tab.count(css("nav svg")) == 1
}

test "a lighter win replaces a record, and a heavier one doesn't" {
  set_time_limit(120s)
  tab = open_game()
  tab.store(:local, "records", `{"least_breath":{"The Coat":5}}`)
  expect mark_on(tab, "The Coat") == check_mark
  play_wager(tab, winning.coat)
  expect tab.texts(css(".score")) == ["4 breaths: the lightest touch there is."]
  expect mark_on(tab, "The Coat") == feather

  tab.click("Start over")
  play_wager(tab, winning.coat_over_par)
  expect mark_on(tab, "The Coat") == feather
  expect saved_wins(tab) == [("The Coat", 4), ("The Coat", 6)]
}

test "losing a wager doesn't take away the feather that it had" {
  set_time_limit(120s)
  tab = open_game()
  tab.click("The Miser")
  play_wager(tab, winning.miser)
  expect tab.texts(css(".score")) == ["8 breaths: the lightest touch there is."]

  tab.click("Start over")
  play_wager(tab, [Weather {}, Weather {}, Weather {}, Weather {}])
  expect tab.is_visible("The wager is lost")
  expect mark_on(tab, "The Miser") == feather
  tab.reload()
  expect mark_on(tab, "The Miser") == feather
}

test "wins in two tabs at once are each saved under their own wager, beside the older records" {
  set_time_limit(120s)
  (first, second) = (open_game(), open_game())
  first.store(:local, "records", `{"least_breath":{"The Miser":11}}`)
  second.click("The Runaway")
  play_stops(first, winning.coat)
  play_stops(second, winning.runaway)
  first.click("Walk on")
  second.click("Walk on")
  wait(10s)
  expect saved_wins(second) == [("The Coat", 4), ("The Runaway", 6)]
  expect second.stored(:local, "records") == some(`{"least_breath":{"The Miser":11}}`)
  expect first.count(css("nav svg")) == 3 and second.count(css("nav svg")) == 3
}

test "two tabs that win different roads at once each save their own win" {
  set_time_limit(120s)
  (first, second) = (open_game(address: "/?road=2"), open_game(address: "/?road=7"))
  for _ in 0..4 {
    for tab in [first, second] { follow_hint(tab) }
  }

  for tab in [first, second] { tab.click("Walk on") }

  wait(10s)
  expect saved_wins(first, roads: [2, 7]) == [("Road 2", 5), ("Road 7", 7)]
  first.click("Next road")
  expect first.texts(css(".best, .tally")) == ["2 of 500 roads won, 2 with a feather"]
}

// Local storage has no lock and is written to disk late, so either can undo a save that's in it.
test "a win isn't lost to another tab's save of the same moment, or to a killed browser" {
  set_time_limit(120s)
  tab = open_game()
  play_wager(tab, winning.coat)
  for left_behind in [some(`{"least_breath":{"The Miser":11}}`), none] {
    tab.store(:local, "records", left_behind)
    tab.reload()
    expect mark_on(tab, "The Coat") == feather
  }
}

test "records that can't be read don't stop the game" {
  tab = open_game()
  tab.store(:local, "records", "not json")
  tab.store_file("wins/The Coat/4", "not json".bytes)
  tab.reload()
  walk_on(tab)
  expect tab.is_visible("Let Barnaby choose")
}

// Each wager's lightest win, the next lightest, and the heaviest that there could be.
fn earlier_wins() -> List<(Text, Int)> {
  (wagers + [atlas.road(2), atlas.road(3)]).flat_map(wager => {
    [wager.par, wager.par + 1, 9 * wager.road.size].map(breath => (copy wager.title, breath))
  })
}

fn lost_wins(tab: BrowserTab) -> List<(Text, Int)> {
  earlier_wins().filter(((title, breath)) => not is_saved(tab, title, breath))
}

test "no saved win is lost when any wager is lost, won, stepped back, started over or left" {
  set_time_limit(4m)
  tab = open_game()
  for (title, breath) in earlier_wins() { store_win(tab, title, breath) }

  tab.reload()
  for index, wager in wagers + [atlas.road(2)] {
    if index < wagers.size {
      tab.click(css("nav button:nth-child({index + 1})"))
    } else {
      go_to_road(tab, "2")
    }

    play_wager(tab, List.filled(wager.road.size, Weather {}))
    expect tab.is_visible("The wager is lost") and lost_wins(tab).is_empty()

    tab.click("Step back")
    tab.click("Start over")
    expect lost_wins(tab).is_empty()

    plan = planner.lightest_win(Journey(wager)) else panic("every wager can be won")
    play_wager(tab, plan.weathers)
    expect tab.is_visible("The wager is won")
    tab.click(css("#go-on"))
    tab.reload()
    expect lost_wins(tab).is_empty() and tab.count(css("nav svg")) == wagers.size
  }
}

test "a win that there's no room for is reported, shows its feather, and isn't lost to a later one" {
  set_time_limit(120s)
  tab = open_game()
  tab.set_storage_full(true)
  play_wager(tab, winning.coat)
  expect tab.screen().contains("couldn't be saved") and saved_wins(tab).is_empty()
  expect mark_on(tab, "The Coat") == feather

  tab.set_storage_full(false)
  tab.click("Start over")
  play_wager(tab, winning.coat_over_par)
  expect saved_wins(tab) == [("The Coat", 4), ("The Coat", 6)]
}

test "wins that there was no room for are saved once there is, with nothing to press" {
  set_time_limit(120s)
  tab = open_game()
  tab.set_storage_full(true)
  play_wager(tab, winning.coat)
  tab.click("The Open Road")
  play_wager(tab, [
    Weather { gust: 1, warmth: 1 },
    Weather { gust: 1, warmth: 1 },
    Weather { shade: 1 },
    Weather { gust: 1 },
  ])
  expect tab.screen().contains("couldn't be saved")

  tab.set_storage_full(false)
  wait(10s)
  expect not tab.screen().contains("couldn't be saved")
  tab.reload()
  expect mark_on(tab, "The Coat") == feather
  expect tab.texts(css(".tally")) == ["1 of 500 roads won, 1 with a feather"]
}

// Something that a player might do next, short of winning again.
fn carry_on(tab: BrowserTab, edit rng: random.Rng) {
  match rng.below(7) {
    0 => tab.click(css("nav button:nth-child({rng.below(6) + 1})"))
    1 => {
      tab.click("How to play")
      tab.click("Back to the road")
    }
    2 => {
      tab.hide()
      tab.show()
    }
    3 => tab.store_file("wins/The Skeptic/9", none)
    else => tab.press(["n", "b", "g"][rng.below(3)])
  }
}

fn win_quickly(tab: BrowserTab, wager: Wager) {
  tab.click(wager.title)
  plan = planner.lightest_win(Journey(wager)) else panic("every wager can be won")
  for weather in plan.weathers {
    keys = "g".repeat(weather.gust) + "s".repeat(weather.shade) + "w".repeat(weather.warmth)
    for key in "nn{keys}nn".chars { tab.press("{key}") }
  }

  tab.click("Walk on")
  wait(9s)
}

test "however long storage is full, and whatever the player does, each win is saved in ten seconds" {
  set_time_limit(4m)
  seed = each(0..4)
  (tab, won) = (open_game(), wagers[..seed % 2 + 1])
  var rng = random.new(seed)

  // The last win may be one that's there already.
  if seed == 3 { store_win(tab, wagers[1].title, wagers[1].par) }
  tab.set_storage_full(true)
  for wager in won { win_quickly(tab, wager) }

  // On a phone the notice lies over the main button, so trying again mustn't bring it back.
  tab.click("Dismiss")
  for _ in 0..3 * seed {
    carry_on(tab, edit rng)
    wait(Duration.from_ms(rng.below(20_000)))
    expect not tab.screen().contains("couldn't be saved")
  }

  tab.set_storage_full(false)
  for _ in 0..20 {
    if seed > 0 { carry_on(tab, edit rng) }
    wait(500ms)
  }

  expect won.all(wager => is_saved(tab, wager.title, wager.par))
}

test "a win isn't tried again behind the guide or in a hidden tab, but is once the player is back" {
  set_time_limit(120s)
  (tab, is_hidden) = (open_game(), each(false, true))
  tab.set_storage_full(true)
  win_quickly(tab, wagers[0])
  if is_hidden { tab.hide() } else { tab.click("How to play") }
  tab.set_storage_full(false)
  wait(20s)
  expect not is_saved(tab, "The Coat", 4)

  if is_hidden { tab.show() } else { tab.click("Back to the road") }
  wait(1s)
  expect is_saved(tab, "The Coat", 4)
}
