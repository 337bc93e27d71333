// A press on the main button does what the button offered when it began, or nothing.
import test_tabs { BrowserTab, css, wait }
import ./playing { open_touch_game }

with test_tabs

// Each of these takes effect when it's let go.
type Means = mouse | finger | space | shifted_space

fn hold(tab: BrowserTab, means: Means) {
  match means {
    :mouse => {
      tab.point_at(css("#go-on"), 20, 10)
      tab.pointer_down()
    }
    :finger => tab.finger_down(css("#go-on"), 60, 10)
    :space => tab.key_down("space")
    :shifted_space => {
      tab.key_down("shift")
      tab.key_down("space")
      tab.key_up("shift")
    }
  }
}

fn let_go(tab: BrowserTab, means: Means) {
  match means {
    :mouse => tab.pointer_up()
    :finger => tab.finger_up()
    :space | :shifted_space => tab.key_up("space")
  }
}

// Each point of The Coat with no weather: the stops that have been played, the presses of N and the
// pause that lead to it, and the button before and after a press.
table Point | stops: Size | keys: Int | pause: Duration | label: Str           | next: Str {
  opening   | 0           | 0         | 0s              | "Take the wager"     | "Skip"
  walk      | 0           | 1         | 2300ms          | "Skip"               | "Let Barnaby choose"
  dials     | 0           | 2         | 0s              | "Let Barnaby choose" | "Skip"
  act       | 0           | 3         | 1400ms          | "Skip"               | "Walk on"
  reason    | 0           | 3         | 3900ms          | "Skip"               | "Walk on"
  outcome   | 1           | 0         | 0s              | "Walk on"            | "Skip"
  last_walk | 3           | 1         | 2300ms          | "Skip"               | "Watching…"
  calm      | 3           | 2         | 6400ms          | "Watching…"          | "Watching…"
  verdict   | 3           | 2         | 7s              | "Try again"          | "Take the wager"
}

fn reach(tab: BrowserTab, point: Point) {
  weathers = List.filled(point.stops, `{}`).join(",")
  tab.store_file("journeys/The Coat", `{"weathers":[` + weathers + `]}`)
  tab.reload()
  for _ in 0..point.keys { tab.press("n") }

  wait(point.pause)
  expect tab.texts(css("#go-on")) == [point.label]
}

// The stop, whether it has been played, and the button.
fn offer(tab: BrowserTab) -> List<Text> { tab.texts(css(".story h2, .deed, #go-on")) }

test "whatever happens while the button is held, it does what it first offered or nothing" {
  set_time_limit(4m)
  (means, tab) = (Means.all[each(0..Means.all.size)], open_touch_game())
  for point in Point.all {
    for (keys, pause) in [("", 0s), ("", 200ms), ("nn", 0s), ("nnnn", 0s), ("b", 0s)] {
      reach(tab, point)
      first = offer(tab)
      hold(tab, means)
      for key in keys.chars { tab.press("{key}") }

      wait(pause)
      last = offer(tab)
      let_go(tab, means)
      if last == first {
        expect tab.texts(css("#go-on")) == [point.next]
      } else {
        expect offer(tab) == last
      }
    }
  }
}

test "a press that has outlasted its offer isn't revived by another that begins meanwhile" {
  set_time_limit(120s)
  tab = open_touch_game()
  for early in [Means.mouse, :finger, :space] {
    for late in [Means.mouse, :finger, :space].filter(other => other != early) {
      reach(tab, :walk)
      hold(tab, early)
      wait(200ms)
      hold(tab, late)
      let_go(tab, early)
      expect offer(tab) == ["The hayfield", "Let Barnaby choose"]
      let_go(tab, late)
    }
  }
}
