import random
import test_tabs { BrowserTab, css, wait }
import ./journey { Journey }
import ./planner
import ./playing { feather, go_to_road, is_saved, mark_on, open_game, play_wager, store_win }
import ./roads/atlas
import ./tales/all { wagers }
import ./wager { Wager }
import ./weather { Weather }
import ./winning

with test_tabs

// Each wager's lightest win, the next lightest, and the heaviest that there could be.
fn earlier_wins() -> List<(Text, Int)> {
  (wagers + [atlas.road(2), atlas.road(3)]).flat_map(wager => {
    [wager.par, wager.par + 1, 9 * wager.road.size].map(breath => (copy wager.title, breath))
  })
}

fn lost_wins(tab: BrowserTab) -> List<(Text, Int)> {
  earlier_wins().filter(((title, breath)) => not is_saved(tab, title, breath))
}

test "no saved win is lost when any wager is lost, won, stepped back, started over or left" {
  set_time_limit(4m)
  tab = open_game()
  for (title, breath) in earlier_wins() { store_win(tab, title, breath) }

  tab.reload()
  for index, wager in wagers + [atlas.road(2)] {
    if index < wagers.size {
      tab.click(css("nav button:nth-child({index + 1})"))
    } else {
      go_to_road(tab, "2")
    }

    play_wager(tab, List.filled(wager.road.size, Weather {}))
    expect tab.is_visible("The wager is lost") and lost_wins(tab).is_empty()

    tab.click("Step back")
    tab.click("Start over")
    expect lost_wins(tab).is_empty()

    plan = planner.lightest_win(Journey(wager)) else panic("every wager can be won")
    play_wager(tab, plan.weathers)
    expect tab.is_visible("The wager is won")
    tab.click(css("#go-on"))
    tab.reload()
    expect lost_wins(tab).is_empty() and tab.count(css("nav svg")) == wagers.size
  }
}

test "wins that there was no room for are saved once there is, with nothing to press" {
  set_time_limit(120s)
  tab = open_game()
  tab.set_storage_full(true)
  play_wager(tab, winning.coat)
  tab.click("The Open Road")
  play_wager(tab, [
    Weather { gust: 1, warmth: 1 },
    Weather { gust: 1, warmth: 1 },
    Weather { shade: 1 },
    Weather { gust: 1 },
  ])
  expect tab.screen().contains("couldn't be saved")

  tab.set_storage_full(false)
  wait(10s)
  expect not tab.screen().contains("couldn't be saved")
  tab.reload()
  expect mark_on(tab, "The Coat") == feather
  expect tab.texts(css(".tally")) == ["1 of 500 roads won, 1 with a feather"]
}

// Something that a player might do next, short of winning again.
fn carry_on(tab: BrowserTab, edit rng: random.Rng) {
  match rng.below(7) {
    0 => tab.click(css("nav button:nth-child({rng.below(6) + 1})"))
    1 => {
      tab.click("How to play")
      tab.click("Back to the road")
    }
    2 => {
      tab.hide()
      tab.show()
    }
    3 => tab.store_file("wins/The Skeptic/9", none)
    else => tab.press(["n", "b", "g"][rng.below(3)])
  }
}

fn win_quickly(tab: BrowserTab, wager: Wager) {
  tab.click(wager.title)
  plan = planner.lightest_win(Journey(wager)) else panic("every wager can be won")
  for weather in plan.weathers {
    keys = "g".repeat(weather.gust) + "s".repeat(weather.shade) + "w".repeat(weather.warmth)
    for key in "nn{keys}nn".chars { tab.press("{key}") }
  }

  tab.click("Walk on")
  wait(9s)
}

test "however long storage is full, and whatever the player does, each win is saved in ten seconds" {
  set_time_limit(4m)
  seed = each(0..4)
  (tab, won) = (open_game(), wagers[..seed % 2 + 1])
  var rng = random.new(seed)

  // The last win may be one that's there already.
  if seed == 3 { store_win(tab, wagers[1].title, wagers[1].par) }
  tab.set_storage_full(true)
  for wager in won { win_quickly(tab, wager) }

  // On a phone the notice lies over the main button, so trying again mustn't bring it back.
  tab.click("Dismiss")
  for _ in 0..3 * seed {
    carry_on(tab, edit rng)
    wait(Duration.from_ms(rng.below(20_000)))
    expect not tab.screen().contains("couldn't be saved")
  }

  tab.set_storage_full(false)
  for _ in 0..20 {
    if seed > 0 { carry_on(tab, edit rng) }
    wait(500ms)
  }

  expect won.all(wager => is_saved(tab, wager.title, wager.par))
}

test "a win isn't tried again behind the guide or in a hidden tab, but is once the player is back" {
  set_time_limit(120s)
  (tab, is_hidden) = (open_game(), each(false, true))
  tab.set_storage_full(true)
  win_quickly(tab, wagers[0])
  if is_hidden { tab.hide() } else { tab.click("How to play") }
  tab.set_storage_full(false)
  wait(20s)
  expect not is_saved(tab, "The Coat", 4)

  if is_hidden { tab.show() } else { tab.click("Back to the road") }
  wait(1s)
  expect is_saved(tab, "The Coat", 4)
}
