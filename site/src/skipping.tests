// The player can skip any wait but the calm scene.
import test_tabs { BrowserTab, css, wait }
import ./playing { go_to_road, is_saved, light_coat, open_game, open_touch_game, whereabouts }

with test_tabs

const at_hayfield: List<Text> = ["The hayfield", "Breath 0, par 4", "Let Barnaby choose"]

fn dials(tab: BrowserTab) -> List<Text> { tab.texts(css(".dial [aria-pressed=true]")) }

fn click_each(tab: BrowserTab, buttons: [Text]) {
  for button in buttons { tab.click(button) }
}

test "a walk is skipped to the stop's dials, where the story waits" {
  tab = open_game()
  tab.click("Take the wager")
  expect tab.texts(css("#go-on")) == ["Skip"] and not tab.is_disabled("Skip")
  tab.click("Skip")
  expect whereabouts(tab) == at_hayfield
  wait(10s)
  expect whereabouts(tab) == at_hayfield
}

test "an act or its explanation is skipped to the outcome, with the reason shown" {
  tab = open_game()
  click_each(tab, ["Take the wager", "Skip", "Gentle warmth", "Let Barnaby choose"])
  wait(each(0s, 2s))
  tab.click("Skip")
  for _ in 0..2 {
    expect tab.texts(css(".outcome"))
      == ["Barnaby takes the credit, and moves a step toward “Easygoing.”"]
    expect tab.texts(css(".thought")) == ["I suppose I’m not one to fuss about buttons."]
    expect whereabouts(tab) == ["The hayfield", "Breath 1, par 4", "Walk on"]
    expect tab.attribute(css(".belief"), "aria-label") == some("Undecided")
    wait(5s)
  }
}

test "N skips too, and a blamed change is still undone and can be stepped back" {
  tab = open_game()
  click_each(tab, ["Take the wager", "Skip", "Fierce warmth", "Let Barnaby choose"])
  tab.press("n")
  expect tab.texts(css(".outcome"))
    == ["Barnaby puts it down to the warmth, so it doesn’t last. He does every button up again."]
  expect tab.attribute(css(".belief"), "aria-label") == some("Buttoned up, 1 of 3")

  tab.click("Step back")
  expect whereabouts(tab) == ["The hayfield", "Breath 3, par 4", "Let Barnaby choose"]
  expect dials(tab) == ["None", "None", "Fierce"]
}

test "weather and a hint from the walk are still there after a skip" {
  tab = open_game()
  go_to_road(tab, "37")
  click_each(tab, ["Take the wager", "Gentle warmth", "Hint", "Skip"])
  expect whereabouts(tab) == ["The forge", "Breath 1, par 6", "Let Crake choose"]
  expect dials(tab) == ["None", "None", "Gentle"]
  expect tab.texts(css(".hint")) == ["Try gentle warmth."]
}

test "a skipped scene takes its fork, and is kept" {
  tab = open_game()
  go_to_road(tab, "3")
  click_each(tab, ["Take the wager", "Skip", "Gentle gust", "Let Wren choose", "Skip"])
  click_each(tab, ["Walk on", "Skip"])
  expect whereabouts(tab) == ["The Peg and Pint", "Breath 1, par 5", "Let Wren choose"]
  tab.reload()
  expect whereabouts(tab) == ["The crossroads", "Breath 1, par 5", "Walk on"]
}

test "an act and a walk each take their whole time straight after a skip" {
  tab = open_game()
  tab.click("Take the wager")
  wait(1s)
  click_each(tab, ["Skip", "Gentle warmth", "Let Barnaby choose"])
  wait(3900ms)
  expect tab.texts(css("#go-on")) == ["Skip"]
  wait(200ms)
  expect tab.texts(css("#go-on")) == ["Walk on"]

  click_each(tab, ["Step back", "Let Barnaby choose"])
  wait(1s)
  click_each(tab, ["Skip", "Walk on"])
  wait(2300ms)
  expect tab.texts(css("#go-on")) == ["Skip"]
  wait(200ms)
  expect tab.texts(css("#go-on")) == ["Let Barnaby choose"]
}

test "a key that's held down skips once, and doesn't go on to play the stop or to walk on" {
  key = each("n", "enter")
  tab = open_game()
  for (button, reached) in [
    ("Take the wager", "Let Barnaby choose"),
    ("Let Barnaby choose", "Walk on"),
  ] {
    expect tab.is_disabled("Step back")
    tab.click(button)
    tab.key_down(key)
    for _ in 0..5 {
      expect whereabouts(tab) == ["The hayfield", "Breath 0, par 4", reached]
      wait(1s)
      tab.key_repeat(key)
    }

    tab.key_up(key)
    expect whereabouts(tab) == ["The hayfield", "Breath 0, par 4", reached]
  }
}

type Press = double_click | held_mouse | held_space | short_space

// A held press lasts until the wait is over, when the button offers something else.
fn press_skip(tab: BrowserTab, press: Press) {
  match press {
    :double_click => tab.double_click("Skip")
    :held_mouse => {
      tab.point_at("Skip", 20, 10)
      tab.pointer_down()
      wait(5s)
      tab.pointer_up()
    }
    :held_space => {
      tab.key_down("space")
      wait(5s)
      tab.key_repeat("space")
      tab.key_up("space")
    }
    :short_space => tab.press("space")
  }
}

test "a press that begins on Skip neither plays the stop nor walks on, but the next press does" {
  set_time_limit(120s)
  press = Press.all[each(0..Press.all.size)]
  tab = open_game()
  tab.click("Take the wager")
  press_skip(tab, press)
  expect whereabouts(tab) == at_hayfield

  tab.click("Let Barnaby choose")
  press_skip(tab, press)
  expect whereabouts(tab) == ["The hayfield", "Breath 0, par 4", "Walk on"]

  tab.press("enter")
  expect tab.texts(css("#go-on")) == ["Skip"]
  press_skip(tab, press)
  tab.press("space")
  expect tab.count(css(".deed")) == 1
}

fn touch_skip_across_its_end(tab: BrowserTab, after: Duration) {
  wait(after)
  tab.finger_down("Skip", 20, 10)
  wait(200ms)
  tab.finger_up()
  wait(5s)
}

test "a finger that's on Skip as the walk ends doesn't play the stop, but a new tap does" {
  tab = open_touch_game()
  tab.tap("Take the wager")
  touch_skip_across_its_end(tab, 2300ms)
  expect whereabouts(tab) == at_hayfield and tab.is_disabled("Step back")
  tab.tap("Let Barnaby choose")
  expect tab.count(css(".deed")) == 1
}

test "a finger that's on Skip as the act ends doesn't walk on" {
  tab = open_touch_game()
  tab.tap("Take the wager")
  wait(3s)
  tab.tap("Fierce warmth")
  tab.tap("Let Barnaby choose")
  touch_skip_across_its_end(tab, 3900ms)
  expect tab.texts(css(".outcome, #go-on")) == [
    "Barnaby puts it down to the warmth, so it doesn’t last. He does every button up again.",
    "Walk on",
  ]
}

test "N skips nothing behind the guide, which tells of it, or in the road's number field" {
  tab = open_game()
  click_each(tab, ["Take the wager", "How to play"])
  expect tab.has_text(css(".guide"), "Press Skip or N")
  tab.press("n")
  tab.click("Back to the road")
  expect tab.texts(css("#go-on")) == ["Skip"]

  tab.press_in("Road number", "n")
  expect tab.texts(css("#go-on")) == ["Skip"]
}

test "a player who skips all that they can still sees the whole calm scene, and earns the feather" {
  set_time_limit(120s)
  tab = open_game()
  tab.click("Take the wager")
  for buttons in light_coat {
    tab.click("Skip")
    click_each(tab, buttons)
    click_each(tab, ["Let Barnaby choose", "Skip", "Walk on"])
  }

  wait(1s)
  tab.click("Skip")
  expect tab.is_visible("The weather holds its breath.")
  for _ in 0..8 {
    wait(800ms)
    tab.press("n")
    tab.press("enter")
    expect tab.texts(css("#go-on")) == ["Watching…"] and tab.is_disabled("Watching…")
    expect tab.count(css(".verdict")) == 0 and not is_saved(tab, "The Coat", 4)
  }

  wait(200ms)
  expect tab.texts(css(".score")) == ["4 breaths: the lightest touch there is."]
  expect is_saved(tab, "The Coat", 4)
}
