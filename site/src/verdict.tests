import test_tabs { css, wait }
import ./playing {
  check_mark, feather, mark_on, open_game, play_stop, play_stops, play_wager, saved_wins, walk_on,
}
import ./weather { Weather }
import ./winning

with test_tabs

test "a win is scored against par, and is remembered after a reload" {
  tab = open_game()
  play_wager(tab, winning.coat_over_par)
  expect tab.texts(css(".score")) == ["6 breaths. It can be done in 4."]
  tab.reload()
  expect mark_on(tab, "The Coat") == check_mark and tab.count(css("nav svg")) == 1
}

test "a lighter win replaces a record, and a heavier one doesn't" {
  set_time_limit(120s)
  tab = open_game()
  tab.store(:local, "records", `{"least_breath":{"The Coat":5}}`)
  expect mark_on(tab, "The Coat") == check_mark
  play_wager(tab, winning.coat)
  expect tab.texts(css(".score")) == ["4 breaths: the lightest touch there is."]
  expect mark_on(tab, "The Coat") == feather

  tab.click("Start over")
  play_wager(tab, winning.coat_over_par)
  expect mark_on(tab, "The Coat") == feather
  expect saved_wins(tab) == [("The Coat", 4), ("The Coat", 6)]
}

test "wins in two tabs at once are each saved under their own wager, beside the older records" {
  set_time_limit(120s)
  (first, second) = (open_game(), open_game())
  first.store(:local, "records", `{"least_breath":{"The Miser":11}}`)
  second.click("The Runaway")
  play_stops(first, winning.coat)
  play_stops(second, winning.runaway)
  first.click("Walk on")
  second.click("Walk on")
  wait(10s)
  expect saved_wins(second) == [("The Coat", 4), ("The Runaway", 6)]
  expect second.stored(:local, "records") == some(`{"least_breath":{"The Miser":11}}`)
  expect first.count(css("nav svg")) == 3 and second.count(css("nav svg")) == 3
}

// Local storage has no lock and is written to disk late, so either can undo a save that's in it.
test "a win isn't lost to another tab's save of the same moment, or to a killed browser" {
  set_time_limit(120s)
  tab = open_game()
  play_wager(tab, winning.coat)
  for left_behind in [some(`{"least_breath":{"The Miser":11}}`), none] {
    tab.store(:local, "records", left_behind)
    tab.reload()
    expect mark_on(tab, "The Coat") == feather
  }
}

test "a loss leaves no record, and the traveler's account has one reason for each act" {
  tab = open_game()
  play_wager(tab, [Weather { warmth: 1 }, Weather { gust: 3 }, Weather {}])
  expect tab.count(css("nav svg")) == 0
  expect tab.texts(css(".score")) == ["Barnaby reached the calm 2 steps of belief short."]
  expect tab.texts(css(".memoir li")) == [
    "I suppose I’m not one to fuss about buttons.",
    "It was that or lose it to the gale.",
    "I’m not the sort to loll about in shirtsleeves.",
    "This coat and I will never be parted.",
  ]
}

test "the traveler's account follows the fork that was taken" {
  set_time_limit(120s)
  tab = open_game()
  tab.click("The Runaway")
  play_wager(tab, [Weather { gust: 1 }, Weather {}, Weather {}, Weather {}])
  expect tab.texts(css(".memoir li"))[1] == "I can look after myself."
}

test "the breath that's shown counts the dials once, before and after they're used" {
  tab = open_game()
  walk_on(tab)
  tab.click("Firm warmth")
  expect tab.texts(css(".breath")) == ["Breath 2, par 4"]
  tab.click("Let Barnaby choose")
  expect tab.texts(css(".breath")) == ["Breath 2, par 4"]
  tab.click("Step back")
  play_stop(tab, Weather { warmth: 1 })
  walk_on(tab)
  tab.click("Firm gust")
  expect tab.texts(css(".breath")) == ["Breath 3, par 4"]
}

test "a win that there's no room for is reported, and is saved with the next" {
  set_time_limit(120s)
  tab = open_game()
  tab.set_storage_full(true)
  play_wager(tab, winning.coat)
  expect tab.screen().contains("couldn't be saved") and saved_wins(tab).is_empty()
  expect mark_on(tab, "The Coat") == feather

  tab.set_storage_full(false)
  tab.click("Start over")
  play_wager(tab, winning.coat_over_par)
  expect saved_wins(tab) == [("The Coat", 4), ("The Coat", 6)]
}

test "records that can't be read don't stop the game" {
  tab = open_game()
  tab.store(:local, "records", "not json")
  tab.store_file("wins/The Coat/4", "not json".bytes)
  tab.reload()
  walk_on(tab)
  expect tab.is_visible("Let Barnaby choose")
}

test "losing a wager doesn't take away the feather that it had" {
  set_time_limit(120s)
  tab = open_game()
  tab.click("The Miser")
  play_wager(tab, winning.miser)
  expect tab.texts(css(".score")) == ["8 breaths: the lightest touch there is."]

  tab.click("Start over")
  play_wager(tab, [Weather {}, Weather {}, Weather {}, Weather {}])
  expect tab.is_visible("The wager is lost")
  expect mark_on(tab, "The Miser") == feather
  tab.reload()
  expect mark_on(tab, "The Miser") == feather
}
