// What can be seen in small windows, and what is scrolled into sight.
import test_tabs { BoundingBox, BrowserTab, css, wait }
import ./playing { go_to_road, open_game, play_stop, play_stops, store_win, walk_on }
import ./tales/all { wagers }
import ./weather { Weather }
import ./winning

with test_tabs

fn is_inside(inner: BoundingBox, outer: BoundingBox) -> Bool {
  inner.x >= outer.x - 0.5
    and inner.x + inner.width <= outer.x + outer.width + 0.5
    and inner.y >= outer.y - 0.5
    and inner.y + inner.height <= outer.y + outer.height + 0.5
}

fn window_of(width: Int, height: Int) -> BoundingBox {
  BoundingBox { x: 0, y: 0, width: F64(width), height: F64(height) }
}

// Whether all of something is on the screen above the toolbar, and below or beside the picture.
fn is_in_sight(tab: BrowserTab, target: Str, window_height: Int) -> Bool {
  (box, stage) = (tab.bounding_box(target), tab.bounding_box(css(".stage")))
  is_beside = box.x + box.width <= stage.x or box.x >= stage.x + stage.width
  top = max(if is_beside { stage.y } else { stage.y + stage.height }, 0.0)
  bottom = min(tab.bounding_box(css("footer")).y, F64(window_height))
  top <= box.y + 1 and box.y + box.height - 1 <= bottom
}

// A feather makes an entry wider.
fn open_with_feathers() -> BrowserTab {
  tab = open_game()
  for wager in wagers { store_win(tab, wager.title, wager.par) }

  tab
}

test "on a phone, nothing runs off the side and the main button stays on the screen" {
  tab = open_game()
  tab.resize(360, 700)
  tab.click("The Duelist")
  expect tab.count(css(".banter")) == 2
  walk_on(tab)
  expect not tab.overflows_horizontally(css("html"))
  button = tab.bounding_box(css("#go-on"))
  expect button.y + button.height <= 700 and not tab.overflows_horizontally(css("#go-on"))
  play_stop(tab, Weather { warmth: 3 })
  expect not tab.overflows_horizontally(css("html"))
}

test "all six entries show whole, in a window of any width" {
  tab = open_with_feathers()
  for (width, height) in [(390, 800), (320, 580), (660, 800), (800, 390), (900, 700), (1280, 800)] {
    tab.resize(width, height)
    controls = tab.bounding_boxes(css("header button, header input"))
    expect tab.count(css("nav button")) == 6 and tab.count(css("nav svg")) == 5
    expect controls.all(box => is_inside(box, window_of(width, height)))
    expect controls.all(box => controls.count(other => other.overlaps(box)) == 1)
    expect not tab.overflows_horizontally(css("html, nav, nav button"))
  }
}

test "the road's number is in sight, however the page is scrolled" {
  set_time_limit(120s)
  tab = open_game()
  go_to_road(tab, "499")
  walk_on(tab)
  for (width, height) in [(390, 800), (360, 640), (800, 390), (1280, 580)] {
    tab.resize(width, height)
    for control in ["How to play", "Fierce warmth"] {
      tab.focus(control)
      expect is_inside(tab.bounding_box(css(".road-number")), window_of(width, height))
    }

    expect not tab.overflows_horizontally(css("html, #go-on"))
  }
}

// The picture has the traveler in its middle, from the road up to the balance.
fn expect_all_in_sight(tab: BrowserTab) {
  (header, footer) = (tab.bounding_box(css("header")), tab.bounding_box(css("footer")))
  between = BoundingBox {
    x: 0,
    y: header.y + header.height,
    width: 800,
    height: footer.y - header.y - header.height,
  }

  (picture, dials) = (tab.bounding_box(css("canvas")), tab.bounding_box(css(".dials")))
  expect is_inside(between, window_of(800, 390)) and is_inside(footer, window_of(800, 390))
  expect is_inside(picture, between) and is_inside(dials, between) and not picture.overlaps(dials)
  expect picture.width >= 280 and picture.height >= 280
  expect is_inside(tab.bounding_box(css(".balance")), picture)

  buttons = tab.bounding_boxes(css(".dial button"))
  expect buttons.size == 12 and buttons.all(box => is_inside(box, dials))
}

// All three elements are noticed at each stop, which gives the dials the most to say.
test "at 800 by 390, the traveler, the balance and the dials' buttons are seen together" {
  set_time_limit(4m)
  tab = open_with_feathers()
  tab.resize(800, 390)
  if each(false, true) { go_to_road(tab, "499") } else { tab.click("The Runaway") }

  for _ in 0..4 {
    walk_on(tab)
    tab.click("Hint")
    expect_all_in_sight(tab)
    play_stop(tab, Weather { gust: 2, shade: 2, warmth: 2 })
  }
}

test "a refused number's sentence covers no control, and neither the story nor the balance" {
  tab = open_game()
  walk_on(tab)
  go_to_road(tab, "0")
  for (width, height) in [(390, 800), (800, 390), (1280, 800)] {
    tab.resize(width, height)
    sentence = tab.bounding_box(css("#refusal p"))
    expect is_inside(sentence, window_of(width, height))
    expect not tab.bounding_boxes(css("button, input, .story, .balance"))
      .any(box => box.overlaps(sentence))
  }
}

fn reach_chapel(tab: BrowserTab) {
  tab.click("The Miser")
  play_stops(tab, winning.miser[..1])
  walk_on(tab)
}

test "on a phone, a hint isn't hidden behind the toolbar" {
  tab = open_game()
  reach_chapel(tab)
  tab.resize(360, 640)
  tab.click("Hint")
  wait(1s)
  expect is_in_sight(tab, css(".hint"), 640)
}

test "in a narrow window, the dial that Tab goes to isn't hidden behind the toolbar" {
  tab = open_game()
  tab.resize(800, 600)
  walk_on(tab)
  tab.press_in("How to play", "tab")
  expect tab.is_focused("No gust") and is_in_sight(tab, "No gust", 600)
}

test "in a window of any shape, what the player asks for comes into sight" {
  set_time_limit(120s)
  tab = open_game()
  reach_chapel(tab)
  for (width, height) in [
    (320, 580), (360, 640), (740, 340), (800, 600), (1000, 420), (1000, 580),
  ] {
    tab.resize(width, height)
    for (end, key) in [("No gust", "tab"), ("Fierce warmth", "shift+tab")] {
      tab.focus(end)
      for _ in 0..11 {
        tab.press(key)
        expect is_in_sight(tab, css(".dial :focus"), height)
      }
    }

    for edge in ["How to play", "Fierce warmth"] {
      tab.press_in(edge, "h")
      expect is_in_sight(tab, css(".hint"), height)
      tab.focus(edge)
      tab.click("Hint")
      expect is_in_sight(tab, css(".hint"), height)
    }
  }
}

fn scroll_page(tab: BrowserTab, down: F64) { tab.scroll_by(css("footer"), 0, down) }

test "on a phone, the landlady comes into sight, and the end of the walk doesn't scroll" {
  set_time_limit(120s)
  (tab, is_skipped) = (open_game(), each(false, true))
  tab.resize(390, 664)
  tab.click("The Miser")
  for _ in 0..3 {
    walk_on(tab)
    scroll_page(tab, 2000)
    play_stop(tab, Weather { gust: 1, warmth: 1 })
  }

  for scrolls_away in [false, true] {
    tab.click("Walk on")
    expect tab.texts(css(".story h2, .onlooker b"))
      == ["The Peg and Pint", "The landlady is watching."]
    expect is_in_sight(tab, css(".story"), 664)
    if scrolls_away { scroll_page(tab, 2000) }
    if is_skipped { tab.click("Skip") } else { wait(3s) }

    expect tab.is_focused("Let Crake choose")
    expect is_in_sight(tab, css(".story"), 664) != scrolls_away
    expect is_in_sight(tab, css(".dial.warmth"), 664) == scrolls_away
    for key in ["b", "n", "n"] { tab.press(key) }
  }
}

// Scrolls the page, and on a phone that's on its side the story's own panel, as far as they go.
fn scroll_away(tab: BrowserTab, down: F64) {
  scroll_page(tab, down)
  if tab.bounding_box(css(".story")).width < 200 { tab.scroll_by(css(".story"), 0, down) }
}

fn expect_turn(tab: BrowserTab, height: Int, down: F64, turn: fn()) {
  before = tab.texts(css(".story h2"))
  scroll_away(tab, down)
  turn()
  expect tab.texts(css(".story h2")) != before and tab.is_focused(css("#go-on"))
  for part in [":first-child", ":last-child"] {
    expect is_in_sight(tab, css(".story > {part}"), height)
  }
}

test "however the story turns to another stop, in a window of any shape, all its words are seen" {
  set_time_limit(4m)
  (width, height) = each((320, 580), (390, 664), (360, 500), (667, 331), (800, 600), (1280, 520))
  tab = open_game()
  tab.resize(width, height)
  for (title, stops, down) in [("The Miser", 4, 2000.0), ("The Duelist", 5, -2000.0)] {
    tab.click(title)
    for stop in 0..stops {
      expect_turn(tab, height, down, () => tab.press("n"))

      // A hint can make the story longer than its panel.
      for key in ["h", "n", "n", "n"] { tab.press(key) }

      if stop == 0 { continue }
      tab.press("b")
      expect_turn(tab, height, down, () => tab.press("b"))
      for key in "nnnnnn".chars { tab.press("{key}") }
    }

    expect_turn(tab, height, down, () => tab.press("n"))
  }

  expect_turn(tab, height, 2000, () => tab.click("The Miser"))
  tab.click("The Coat")
  expect_turn(tab, height, 2000, () => {
    tab.click("The Duelist")
    tab.reload()
  })
}
