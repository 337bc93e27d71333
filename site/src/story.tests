// A new stop's words come into sight, wherever the page had been scrolled.
import test_tabs { BrowserTab, css, wait }
import ./playing { is_in_sight, open_game, play_stop, walk_on }
import ./weather { Weather }

with test_tabs

fn scroll_page(tab: BrowserTab, down: F64) { tab.scroll_by(css("footer"), 0, down) }

test "on a phone, the landlady comes into sight, and the end of the walk doesn't scroll" {
  set_time_limit(120s)
  (tab, is_skipped) = (open_game(), each(false, true))
  tab.resize(390, 664)
  tab.click("The Miser")
  for _ in 0..3 {
    walk_on(tab)
    scroll_page(tab, 2000)
    play_stop(tab, Weather { gust: 1, warmth: 1 })
  }

  for scrolls_away in [false, true] {
    tab.click("Walk on")
    expect tab.texts(css(".story h2, .rival b"))
      == ["The Peg and Pint", "The landlady is watching."]
    expect is_in_sight(tab, css(".story"), 664)
    if scrolls_away { scroll_page(tab, 2000) }
    if is_skipped { tab.click("Skip") } else { wait(3s) }

    expect tab.is_focused("Let Crake choose")
    expect is_in_sight(tab, css(".story"), 664) != scrolls_away
    expect is_in_sight(tab, css(".dial.warmth"), 664) == scrolls_away
    for key in ["b", "n", "n"] { tab.press(key) }
  }
}

// Scrolls the page, and on a phone that's on its side the story's own panel, as far as they go.
fn scroll_away(tab: BrowserTab, down: F64) {
  scroll_page(tab, down)
  if tab.bounding_box(css(".story")).width < 200 { tab.scroll_by(css(".story"), 0, down) }
}

fn expect_turn(tab: BrowserTab, height: Int, down: F64, turn: fn()) {
  before = tab.texts(css(".story h2"))
  scroll_away(tab, down)
  turn()
  expect tab.texts(css(".story h2")) != before and tab.is_focused(css("#go-on"))
  for part in [":first-child", ":last-child"] {
    expect is_in_sight(tab, css(".story > {part}"), height)
  }
}

test "however the story turns to another stop, in a window of any shape, all its words are seen" {
  set_time_limit(4m)
  (width, height) = each((320, 580), (390, 664), (360, 500), (667, 331), (800, 600), (1280, 520))
  tab = open_game()
  tab.resize(width, height)
  for (title, stops, down) in [("The Miser", 4, 2000.0), ("The Duelist", 5, -2000.0)] {
    tab.click(title)
    for stop in 0..stops {
      expect_turn(tab, height, down, () => tab.press("n"))

      // A hint can make the story longer than its panel.
      for key in ["h", "n", "n", "n"] { tab.press(key) }

      if stop == 0 { continue }
      tab.press("b")
      expect_turn(tab, height, down, () => tab.press("b"))
      for key in "nnnnnn".chars { tab.press("{key}") }
    }

    expect_turn(tab, height, down, () => tab.press("n"))
  }

  expect_turn(tab, height, 2000, () => tab.click("The Miser"))
  tab.click("The Coat")
  expect_turn(tab, height, 2000, () => {
    tab.click("The Duelist")
    tab.reload()
  })
}
