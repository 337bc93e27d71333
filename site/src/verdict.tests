import test_tabs { css }
import ./playing { open_game, play_wager }
import ./weather { Weather }

with test_tabs

test "a loss leaves no record, and the traveler's account has one reason for each act" {
  tab = open_game()
  play_wager(tab, [Weather { warmth: 1 }, Weather { gust: 3 }, Weather {}])
  expect tab.count(css("nav svg")) == 0
  expect tab.texts(css(".score")) == ["Barnaby reached the calm 2 steps of belief short."]
  expect tab.texts(css(".memoir li")) == [
    "I suppose I’m not one to fuss about buttons.",
    "It was that or lose it to the gale.",
    "I’m not the sort to loll about in shirtsleeves.",
    "This coat and I will never be parted.",
  ]
}

test "the traveler's account follows the fork that was taken" {
  set_time_limit(120s)
  tab = open_game()
  tab.click("The Runaway")
  play_wager(tab, [Weather { gust: 1 }, Weather {}, Weather {}, Weather {}])
  expect tab.texts(css(".memoir li"))[1] == "I can look after myself."
}
