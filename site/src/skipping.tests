// The player can skip any wait but the calm scene.
import test_tabs { css, wait }
import ./playing {
  at_hayfield, belief, click_each, dials, go_to_road, is_saved, make_weather, open_game,
  whereabouts,
}
import ./winning

with test_tabs

test "a walk is skipped to the stop's dials, where the story waits" {
  tab = open_game()
  tab.click("Take the wager")
  expect tab.texts(css("#go-on")) == ["Skip"] and not tab.is_disabled("Skip")
  tab.click("Skip")
  expect whereabouts(tab) == at_hayfield
  wait(10s)
  expect whereabouts(tab) == at_hayfield
}

test "an act or its explanation is skipped to the outcome, with the reason shown" {
  tab = open_game()
  click_each(tab, ["Take the wager", "Skip", "Gentle warmth", "Let Barnaby choose"])
  wait(each(0s, 2s))
  tab.click("Skip")
  for _ in 0..2 {
    expect tab.texts(css(".outcome"))
      == ["Barnaby takes the credit, and moves a step toward “Easygoing.”"]
    expect tab.texts(css(".thought")) == ["I suppose I’m not one to fuss about buttons."]
    expect whereabouts(tab) == ["The hayfield", "Breath 1, par 4", "Walk on"]
    expect belief(tab) == some("Undecided")
    wait(5s)
  }
}

test "N skips too, and a blamed change is still undone and can be stepped back" {
  tab = open_game()
  click_each(tab, ["Take the wager", "Skip", "Fierce warmth", "Let Barnaby choose"])
  tab.press("n")
  expect tab.texts(css(".outcome"))
    == ["Barnaby puts it down to the warmth, so it doesn’t last. He does every button up again."]
  expect belief(tab) == some("Buttoned up, 1 of 3")

  tab.click("Step back")
  expect whereabouts(tab) == ["The hayfield", "Breath 3, par 4", "Let Barnaby choose"]
  expect dials(tab) == ["None", "None", "Fierce"]
}

test "weather and a hint from the walk are still there after a skip" {
  tab = open_game()
  go_to_road(tab, "37")
  click_each(tab, ["Take the wager", "Gentle warmth", "Hint", "Skip"])
  expect whereabouts(tab) == ["The forge", "Breath 1, par 6", "Let Crake choose"]
  expect dials(tab) == ["None", "None", "Gentle"]
  expect tab.texts(css(".hint")) == ["Try gentle warmth."]
}

test "a skipped scene takes its fork, and is kept" {
  tab = open_game()
  go_to_road(tab, "3")
  click_each(tab, ["Take the wager", "Skip", "Gentle gust", "Let Wren choose", "Skip"])
  click_each(tab, ["Walk on", "Skip"])
  expect whereabouts(tab) == ["The Peg and Pint", "Breath 1, par 5", "Let Wren choose"]
  tab.reload()
  expect whereabouts(tab) == ["The crossroads", "Breath 1, par 5", "Walk on"]
}

test "an act and a walk each take their whole time straight after a skip" {
  tab = open_game()
  tab.click("Take the wager")
  wait(1s)
  click_each(tab, ["Skip", "Gentle warmth", "Let Barnaby choose"])
  wait(3900ms)
  expect tab.texts(css("#go-on")) == ["Skip"]
  wait(200ms)
  expect tab.texts(css("#go-on")) == ["Walk on"]

  click_each(tab, ["Step back", "Let Barnaby choose"])
  wait(1s)
  click_each(tab, ["Skip", "Walk on"])
  wait(2300ms)
  expect tab.texts(css("#go-on")) == ["Skip"]
  wait(200ms)
  expect tab.texts(css("#go-on")) == ["Let Barnaby choose"]
}

test "N skips nothing behind the guide, which tells of it, or in the road's number field" {
  tab = open_game()
  click_each(tab, ["Take the wager", "How to play"])
  expect tab.has_text(css(".guide"), "Press Skip or N")
  tab.press("n")
  tab.click("Back to the road")
  expect tab.texts(css("#go-on")) == ["Skip"]

  tab.press_in("Road number", "n")
  expect tab.texts(css("#go-on")) == ["Skip"]
}

test "a player who skips all that they can still sees the whole calm scene, and earns the feather" {
  set_time_limit(120s)
  tab = open_game()
  tab.click("Take the wager")
  for weather in winning.coat {
    tab.click("Skip")
    make_weather(tab, weather)
    click_each(tab, ["Let Barnaby choose", "Skip", "Walk on"])
  }

  wait(1s)
  tab.click("Skip")
  expect tab.is_visible("The weather holds its breath.")
  for _ in 0..8 {
    wait(800ms)
    tab.press("n")
    tab.press("enter")
    expect tab.texts(css("#go-on")) == ["Watching…"] and tab.is_disabled("Watching…")
    expect tab.count(css(".verdict")) == 0 and not is_saved(tab, "The Coat", 4)
  }

  wait(200ms)
  expect tab.texts(css(".score")) == ["4 breaths: the lightest touch there is."]
  expect is_saved(tab, "The Coat", 4)
}
