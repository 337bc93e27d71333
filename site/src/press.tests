// A press on the main button does what the button offered when it began, or nothing.
import test_tabs { BrowserTab, css, wait }
import ./playing { at_hayfield, open_game, open_touch_game, whereabouts }

with test_tabs

// Each of these takes effect when it's let go.
type Means = mouse | finger | space | shifted_space

fn hold(tab: BrowserTab, means: Means) {
  match means {
    :mouse => {
      tab.point_at(css("#go-on"), 20, 10)
      tab.pointer_down()
    }
    :finger => tab.finger_down(css("#go-on"), 60, 10)
    :space => tab.key_down("space")
    :shifted_space => {
      tab.key_down("shift")
      tab.key_down("space")
      tab.key_up("shift")
    }
  }
}

fn let_go(tab: BrowserTab, means: Means) {
  match means {
    :mouse => tab.pointer_up()
    :finger => tab.finger_up()
    :space | :shifted_space => tab.key_up("space")
  }
}

// Each point of The Coat with no weather: the stops that have been played, the presses of N and the
// pause that lead to it, and the button before and after a press.
table Point | stops: Size | keys: Int | pause: Duration | label: Str           | next: Str {
  opening   | 0           | 0         | 0s              | "Take the wager"     | "Skip"
  walk      | 0           | 1         | 2300ms          | "Skip"               | "Let Barnaby choose"
  dials     | 0           | 2         | 0s              | "Let Barnaby choose" | "Skip"
  act       | 0           | 3         | 1400ms          | "Skip"               | "Walk on"
  reason    | 0           | 3         | 3900ms          | "Skip"               | "Walk on"
  outcome   | 1           | 0         | 0s              | "Walk on"            | "Skip"
  last_walk | 3           | 1         | 2300ms          | "Skip"               | "Watching…"
  calm      | 3           | 2         | 6400ms          | "Watching…"          | "Watching…"
  verdict   | 3           | 2         | 7s              | "Try again"          | "Take the wager"
}

fn reach(tab: BrowserTab, point: Point) {
  weathers = List.filled(point.stops, `{}`).join(",")
  tab.store_file("journeys/The Coat", `{"weathers":[` + weathers + `]}`)
  tab.reload()
  for _ in 0..point.keys { tab.press("n") }

  wait(point.pause)
  expect tab.texts(css("#go-on")) == [point.label]
}

// The stop, whether it has been played, and the button.
fn shown(tab: BrowserTab) -> List<Text> { tab.texts(css(".story h2, .deed, #go-on")) }

test "whatever happens while the button is held, it does what it first offered or nothing" {
  set_time_limit(4m)
  (means, tab) = (Means.all[each(0..Means.all.size)], open_touch_game())
  for point in Point.all {
    for (keys, pause) in [("", 0s), ("", 200ms), ("nn", 0s), ("nnnn", 0s), ("b", 0s)] {
      reach(tab, point)
      first = shown(tab)
      hold(tab, means)
      for key in keys.chars { tab.press("{key}") }

      wait(pause)
      last = shown(tab)
      let_go(tab, means)
      if last == first {
        expect tab.texts(css("#go-on")) == [point.next]
      } else {
        expect shown(tab) == last
      }
    }
  }
}

test "a press that has outlasted its offer isn't revived by another that begins meanwhile" {
  set_time_limit(120s)
  tab = open_touch_game()
  for early in [Means.mouse, :finger, :space] {
    for late in [Means.mouse, :finger, :space].filter(other => other != early) {
      reach(tab, :walk)
      hold(tab, early)
      wait(200ms)
      hold(tab, late)
      let_go(tab, early)
      expect shown(tab) == ["The hayfield", "Let Barnaby choose"]
      let_go(tab, late)
    }
  }
}

test "a double click on the main button doesn't use up a stop" {
  tab = open_game()
  tab.double_click(css("#go-on"))
  wait(3s)
  expect tab.is_visible("Let Barnaby choose")
  tab.double_click(css("#go-on"))
  wait(10s)
  expect tab.is_visible("Walk on") and tab.is_visible("The hayfield")
}

test "holding Enter doesn't play a stop" {
  tab = open_game()
  tab.key_down("enter")
  wait(3s)
  tab.key_repeat("enter")
  tab.key_up("enter")
  expect tab.is_visible("Let Barnaby choose")
}

test "a key that's held down skips once, and doesn't go on to play the stop or to walk on" {
  key = each("n", "enter")
  tab = open_game()
  for (button, reached) in [
    ("Take the wager", "Let Barnaby choose"),
    ("Let Barnaby choose", "Walk on"),
  ] {
    expect tab.is_disabled("Step back")
    tab.click(button)
    tab.key_down(key)
    for _ in 0..5 {
      expect whereabouts(tab) == ["The hayfield", "Breath 0, par 4", reached]
      wait(1s)
      tab.key_repeat(key)
    }

    tab.key_up(key)
    expect whereabouts(tab) == ["The hayfield", "Breath 0, par 4", reached]
  }
}

type Way = double_click | short_space | held(Means)

// A held press lasts until the wait is over, when the button offers something else.
fn press_skip(tab: BrowserTab, way: Way, held_for: Duration = 5s) {
  expect tab.texts(css("#go-on")) == ["Skip"]
  match way {
    :double_click => tab.double_click("Skip")
    :short_space => tab.press("space")
    :held(means) => {
      hold(tab, means)
      wait(held_for)
      if means == :space { tab.key_repeat("space") }
      let_go(tab, means)
    }
  }
}

test "a press that begins on Skip neither plays the stop nor walks on, but the next press does" {
  set_time_limit(120s)
  way = each(Way.double_click, Way.short_space, Way.held(:mouse), Way.held(:space))
  tab = open_game()
  tab.click("Take the wager")
  press_skip(tab, way)
  expect whereabouts(tab) == at_hayfield

  tab.click("Let Barnaby choose")
  press_skip(tab, way)
  expect whereabouts(tab) == ["The hayfield", "Breath 0, par 4", "Walk on"]

  tab.press("enter")
  press_skip(tab, way)
  tab.press("space")
  expect tab.count(css(".deed")) == 1
}

test "a finger that's on Skip as the walk ends doesn't play the stop, but a new tap does" {
  tab = open_touch_game()
  tab.tap("Take the wager")
  wait(2300ms)
  press_skip(tab, :held(:finger), held_for: 200ms)
  wait(5s)
  expect whereabouts(tab) == at_hayfield and tab.is_disabled("Step back")
  tab.tap("Let Barnaby choose")
  expect tab.count(css(".deed")) == 1
}

test "a finger that's on Skip as the act ends doesn't walk on" {
  tab = open_touch_game()
  tab.tap("Take the wager")
  wait(3s)
  tab.tap("Fierce warmth")
  tab.tap("Let Barnaby choose")
  wait(3900ms)
  press_skip(tab, :held(:finger), held_for: 200ms)
  wait(5s)
  expect tab.texts(css(".outcome, #go-on")) == [
    "Barnaby puts it down to the warmth, so it doesn’t last. He does every button up again.",
    "Walk on",
  ]
}
