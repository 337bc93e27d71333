import test_tabs { BrowserTab, css, wait }
import ./playing {
  belief, dials, is_in_sight, open_game, play_stop, play_stops, play_wager, walk_on,
}
import ./weather { Weather }
import ./winning

with test_tabs

test "a gentle sun lets Barnaby take the credit" {
  tab = open_game()
  play_stops(tab, [Weather { warmth: 1 }])
  expect tab.texts(css(".deed")) == ["He undoes his buttons, one by one."]
  expect tab.texts(css(".thought")) == ["I suppose I’m not one to fuss about buttons."]
  expect tab.texts(css(".outcome"))
    == ["Barnaby takes the credit, and moves a step toward “Easygoing.”"]
}

test "the traveler acts first, and finds a reason afterward" {
  tab = open_game()
  walk_on(tab)
  tab.click("Let Barnaby choose")
  wait(1s)
  expect tab.count(css(".deed")) == 1 and tab.count(css(".thought, .ledger")) == 0
  wait(1s)
  expect tab.count(css(".thought, .ledger")) == 2 and tab.count(css(".outcome")) == 0
}

test "a fierce sun gets the blame, and he buttons up again" {
  tab = open_game()
  play_stops(tab, [Weather { warmth: 3 }])
  expect tab.texts(css(".thought")) == ["It’s only this blasted sun."]
  expect tab.texts(css(".outcome"))
    == ["Barnaby puts it down to the warmth, so it doesn’t last. He does every button up again."]
}

test "the dials say what each element does, what has cover and what's watched for" {
  tab = open_game()
  play_stops(tab, [Weather { warmth: 1 }])
  walk_on(tab)
  expect tab.texts(css(".toward")) == ["→ Go bareheaded", "→ Keep the hat on", "→ Go bareheaded"]
  expect tab.texts(css(".gust .tag")) == ["Seems a notch weaker. Bridges are always breezy."]
  expect tab.texts(css(".shade .tag")).is_empty()
  expect tab.texts(css(".warmth .tag")) == ["Seems a notch stronger. Barnaby noticed it before."]
  expect dials(tab) == ["None", "None", "None"]
}

test "the verdict waits for the whole of a calm scene, which has no dials" {
  tab = open_game()
  for weather in winning.coat {
    walk_on(tab)
    expect tab.count(css(".dial")) == 3
    play_stop(tab, weather)
  }

  tab.click("Walk on")
  for second in 0..8 {
    expect tab.count(css(".dial")) == 0 and tab.count(css(".verdict")) == 0

    // Any sooner, this would skip the walk.
    if second >= 3 { tab.press("enter") }
    wait(1s)
  }

  wait(1s)
  expect tab.is_visible("The wager is won")
}

test "force loses the wager, which can be tried again" {
  set_time_limit(120s)
  tab = open_game()
  play_wager(tab, [Weather { warmth: 3 }, Weather { warmth: 3 }, Weather { warmth: 3 }])
  expect tab.is_visible("The wager is lost")
  tab.click("Try again")
  play_wager(tab, winning.coat)
  expect tab.is_visible("The wager is won")
}

test "the parson gets the credit for Crake's penny, unless a gust sends him away" {
  tab = open_game()
  tab.click("The Miser")
  play_stops(tab, winning.miser[..1])
  walk_on(tab)
  expect tab.is_visible("The parson is watching.")
  play_stop(tab, Weather { shade: 2 })
  expect tab.texts(css(".thought")) == ["Well, the parson was looking straight at me."]
  expect tab.texts(css(".credited .cause")) == ["The parson"]

  tab.click("Step back")
  tab.click("Gentle gust")
  expect tab.is_visible("The parson is out of sight.")
  play_stop(tab, Weather {})
  expect tab.texts(css(".credited .cause")) == ["Own character"]
  expect tab.texts(css(".rival .finding")) == ["Went unnoticed"]
}

fn reach_skeptics_bridge(tab: BrowserTab) {
  tab.click("The Skeptic")
  play_stops(tab, winning.skeptic_another_way[..4])

  walk_on(tab)
}

test "Dr. Quill keeps a habit that she blames on the shade, though she was ready to change" {
  set_time_limit(120s)
  tab = open_game()
  reach_skeptics_bridge(tab)
  play_stop(tab, Weather { shade: 1 })
  expect tab.texts(css(".deed")) == ["She uses his stick to gauge the current."]
  expect tab.texts(css(".outcome"))
    == ["Dr. Quill puts it down to the shade, and thinks no more about it."]
  expect belief(tab) == some("Follows a fancy, 2 of 3")

  play_wager(tab, [])
  expect tab.is_visible("The wager is lost")
  expect tab.texts(css(".score")) == ["Dr. Quill reached the calm 1 step of belief short."]
}

test "Dr. Quill undoes a change that she blames on her publisher, and keeps one that's her own" {
  set_time_limit(120s)
  tab = open_game()
  reach_skeptics_bridge(tab)
  play_stop(tab, Weather {})
  expect tab.texts(css(".outcome")) == [
    "Dr. Quill puts it down to her publisher, so it doesn’t last. She records it as an experiment.",
  ]

  tab.click("Step back")
  play_stop(tab, Weather { gust: 1, shade: 1 })
  expect tab.texts(css(".outcome"))
    == ["Dr. Quill takes the credit, and moves a step toward “Follows a fancy.”"]
  play_wager(tab, [])
  expect tab.texts(css(".score")) == ["8 breaths: the lightest touch there is."]
}

test "on a phone, nothing runs off the side and the main button stays on the screen" {
  tab = open_game()
  tab.resize(360, 700)
  tab.click("The Duelist")
  expect tab.count(css(".banter")) == 2
  walk_on(tab)
  expect not tab.overflows_horizontally(css("html"))
  button = tab.bounding_box(css("#go-on"))
  expect button.y + button.height <= 700 and not tab.overflows_horizontally(css("#go-on"))
  play_stop(tab, Weather { warmth: 3 })
  expect not tab.overflows_horizontally(css("html"))
}

test "the page stands up to being pressed at random" {
  set_time_limit(120s)
  open_game().run_random_steps(80)
}

fn reach_chapel(tab: BrowserTab) {
  tab.click("The Miser")
  play_stops(tab, winning.miser[..1])
  walk_on(tab)
}

test "on a phone, a hint isn't hidden behind the toolbar" {
  tab = open_game()
  reach_chapel(tab)
  tab.resize(360, 640)
  tab.click("Hint")
  wait(1s)
  expect is_in_sight(tab, css(".hint"), 640)
}

test "in a narrow window, the dial that Tab goes to isn't hidden behind the toolbar" {
  tab = open_game()
  tab.resize(800, 600)
  walk_on(tab)
  tab.press_in("How to play", "tab")
  expect tab.is_focused("No gust") and is_in_sight(tab, "No gust", 600)
}

test "in a window of any shape, what the player asks for comes into sight" {
  set_time_limit(120s)
  tab = open_game()
  reach_chapel(tab)
  for (width, height) in [
    (320, 580), (360, 640), (740, 340), (800, 600), (1000, 420), (1000, 580),
  ] {
    tab.resize(width, height)
    for (end, key) in [("No gust", "tab"), ("Fierce warmth", "shift+tab")] {
      tab.focus(end)
      for _ in 0..11 {
        tab.press(key)
        expect is_in_sight(tab, css(".dial :focus"), height)
      }
    }

    for edge in ["How to play", "Fierce warmth"] {
      tab.press_in(edge, "h")
      expect is_in_sight(tab, css(".hint"), height)
      tab.focus(edge)
      tab.click("Hint")
      expect is_in_sight(tab, css(".hint"), height)
    }
  }
}
