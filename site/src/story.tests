// A new stop's words come into sight, wherever the page had been scrolled.
import test_tabs { BrowserTab, css, wait }
import ./playing { is_in_sight, open_game, play_stop, walk_on }

with test_tabs

fn scroll_page(tab: BrowserTab, down: F64) { tab.scroll_by(css("footer"), 0, down) }

test "on a phone, the landlady comes into sight, and the end of the walk doesn't scroll" {
  set_time_limit(120s)
  (tab, is_skipped) = (open_game(), each(false, true))
  tab.resize(390, 664)
  tab.click("The Miser")
  for _ in 0..3 {
    walk_on(tab)
    scroll_page(tab, 2000)
    play_stop(tab, ["Gentle gust", "Gentle warmth"])
  }

  for scrolls_away in [false, true] {
    tab.click("Walk on")
    expect tab.texts(css(".story h2, .rival b"))
      == ["The Peg and Pint", "The landlady is watching."]
    expect is_in_sight(tab, css(".story"), 664)
    if scrolls_away { scroll_page(tab, 2000) }
    if is_skipped { tab.click("Skip") } else { wait(3s) }

    expect tab.is_focused("Let Crake choose")
    expect is_in_sight(tab, css(".story"), 664) != scrolls_away
    expect is_in_sight(tab, css(".dial.warmth"), 664) == scrolls_away
    for key in ["b", "n", "n"] { tab.press(key) }
  }
}
