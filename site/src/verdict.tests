import test_tabs { BrowserTab, css, wait }
import ./playing { feather, mark_on, open_game, play_stop, play_wager, walk_on }
import ./weather { Weather }
import ./winning

with test_tabs

test "the verdict waits for the whole of a calm scene, which has no dials" {
  tab = open_game()
  for weather in winning.coat {
    walk_on(tab)
    expect tab.count(css(".dial")) == 3
    play_stop(tab, weather)
  }

  tab.click("Walk on")
  for second in 0..8 {
    expect tab.count(css(".dial")) == 0 and tab.count(css(".verdict")) == 0

    // Any sooner, this would skip the walk.
    if second >= 3 { tab.press("enter") }
    wait(1s)
  }

  wait(1s)
  expect tab.is_visible("The wager is won")
}

// The verdict's icon has no label, so it's known by its outline.
const check_outline: Text? = "M20 6 9 17l-5-5"

fn outline(tab: BrowserTab, within: Str) -> Text? { tab.attribute(css("{within} svg path"), "d") }

test "a win has its moral, with a check mark over par and a feather at par" {
  set_time_limit(120s)
  tab = open_game()
  play_wager(tab, winning.coat_over_par)
  expect tab.texts(css(".verdict p")) == [
    "Barnaby leaves the coat on its peg all summer. He tells everyone that he never felt the cold.",
    "6 breaths. It can be done in 4.",
  ]
  expect outline(tab, ".score") == check_outline

  tab.click("Start over")
  play_wager(tab, winning.coat)
  expect tab.texts(css(".score")) == ["4 breaths: the lightest touch there is."]
  expect outline(tab, ".score") != check_outline
  expect outline(tab, ".score") == outline(tab, "nav") and mark_on(tab, "The Coat") == feather
}

test "a loss has its regret and the steps that were missing, with no mark" {
  tab = open_game()
  play_wager(tab, [Weather {}, Weather {}, Weather {}])
  expect tab.texts(css(".verdict p, #go-on")) == [
    "Barnaby sleeps in the coat. All he learned today is that the weather can’t be trusted.",
    "Barnaby reached the calm 4 steps of belief short.",
    "Try again",
  ]
  expect tab.count(css(".verdict svg")) == 0
}

test "force loses the wager, which can be tried again" {
  set_time_limit(120s)
  tab = open_game()
  play_wager(tab, [Weather { warmth: 3 }, Weather { warmth: 3 }, Weather { warmth: 3 }])
  expect tab.is_visible("The wager is lost")
  tab.click("Try again")
  play_wager(tab, winning.coat)
  expect tab.is_visible("The wager is won")
}

test "a loss leaves no record, and the traveler's account has one reason for each act" {
  tab = open_game()
  play_wager(tab, [Weather { warmth: 1 }, Weather { gust: 3 }, Weather {}])
  expect tab.count(css("nav svg")) == 0
  expect tab.texts(css(".score")) == ["Barnaby reached the calm 2 steps of belief short."]
  expect tab.texts(css(".memoir li")) == [
    "I suppose I’m not one to fuss about buttons.",
    "It was that or lose it to the gale.",
    "I’m not the sort to loll about in shirtsleeves.",
    "This coat and I will never be parted.",
  ]
}

test "the traveler's account follows the fork that was taken" {
  set_time_limit(120s)
  tab = open_game()
  tab.click("The Runaway")
  play_wager(tab, [Weather { gust: 1 }, Weather {}, Weather {}, Weather {}])
  expect tab.texts(css(".memoir li"))[1] == "I can look after myself."
}
