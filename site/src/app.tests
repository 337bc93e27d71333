import test_tabs { css, wait }
import ./playing { click_each, open_game }

with test_tabs

test "The Coat is won as README.md shows" {
  tab = open_game()
  for (onward, stop, weather, deed) in [
    ("Take the wager", "The hayfield", "Gentle warmth", "He undoes his buttons"),
    ("Walk on", "The old bridge", "Gentle gust", "He sweeps off his hat"),
    ("Walk on", "The orchard", "Firm shade", "He slips off the coat"),
  ] {
    tab.click(onward)
    wait(3s)
    click_each(tab, [weather, "Let Barnaby choose"])
    wait(5s)
    expect tab.texts(css(".story h2")) == [stop] and tab.has_text(css(".deed"), deed)
    expect tab.is_visible("Barnaby takes the credit, and moves a step toward “Easygoing.”")
  }

  tab.click("Walk on")
  wait(9s)
  expect tab.texts(css(".verdict h2, .score"))
    == ["The wager is won", "4 breaths: the lightest touch there is."]
}

test "the page stands up to being pressed at random" {
  set_time_limit(120s)
  open_game().run_random_steps(80)
}
