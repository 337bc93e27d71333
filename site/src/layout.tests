// What can be seen in small windows.
import test_tabs { BoundingBox, BrowserTab, css }
import ./playing { go_to_road, open_game, play_stop, store_win, walk_on }
import ./tales/all { wagers }
import ./weather { Weather }

with test_tabs

fn is_inside(inner: BoundingBox, outer: BoundingBox) -> Bool {
  inner.x >= outer.x - 0.5
    and inner.x + inner.width <= outer.x + outer.width + 0.5
    and inner.y >= outer.y - 0.5
    and inner.y + inner.height <= outer.y + outer.height + 0.5
}

fn window_of(width: Int, height: Int) -> BoundingBox {
  BoundingBox { x: 0, y: 0, width: F64(width), height: F64(height) }
}

// A feather makes an entry wider.
fn open_with_feathers() -> BrowserTab {
  tab = open_game()
  for wager in wagers { store_win(tab, wager.title, wager.par) }

  tab
}

test "all six entries show whole, in a window of any width" {
  tab = open_with_feathers()
  for (width, height) in [(390, 800), (320, 580), (660, 800), (800, 390), (900, 700), (1280, 800)] {
    tab.resize(width, height)
    controls = tab.bounding_boxes(css("header button, header input"))
    expect tab.count(css("nav button")) == 6 and tab.count(css("nav svg")) == 5
    expect controls.all(box => is_inside(box, window_of(width, height)))
    expect controls.all(box => controls.count(other => other.overlaps(box)) == 1)
    expect not tab.overflows_horizontally(css("html, nav, nav button"))
  }
}

test "the road's number is in sight, however the page is scrolled" {
  set_time_limit(120s)
  tab = open_game()
  go_to_road(tab, "499")
  walk_on(tab)
  for (width, height) in [(390, 800), (360, 640), (800, 390), (1280, 580)] {
    tab.resize(width, height)
    for control in ["How to play", "Fierce warmth"] {
      tab.focus(control)
      expect is_inside(tab.bounding_box(css(".road-number")), window_of(width, height))
    }

    expect not tab.overflows_horizontally(css("html, #go-on"))
  }
}

// The picture has the traveler in its middle, from the road up to the balance.
fn expect_all_in_sight(tab: BrowserTab) {
  (header, footer) = (tab.bounding_box(css("header")), tab.bounding_box(css("footer")))
  between = BoundingBox {
    x: 0,
    y: header.y + header.height,
    width: 800,
    height: footer.y - header.y - header.height,
  }

  (picture, dials) = (tab.bounding_box(css("canvas")), tab.bounding_box(css(".dials")))
  expect is_inside(between, window_of(800, 390)) and is_inside(footer, window_of(800, 390))
  expect is_inside(picture, between) and is_inside(dials, between) and not picture.overlaps(dials)
  expect picture.width >= 280 and picture.height >= 280
  expect is_inside(tab.bounding_box(css(".balance")), picture)

  buttons = tab.bounding_boxes(css(".dial button"))
  expect buttons.size == 12 and buttons.all(box => is_inside(box, dials))
}

// All three elements are noticed at each stop, which gives the dials the most to say.
test "at 800 by 390, the traveler, the balance and the dials' buttons are seen together" {
  set_time_limit(4m)
  tab = open_with_feathers()
  tab.resize(800, 390)
  if each(false, true) { go_to_road(tab, "499") } else { tab.click("The Runaway") }

  for _ in 0..4 {
    walk_on(tab)
    tab.click("Hint")
    expect_all_in_sight(tab)
    play_stop(tab, Weather { gust: 2, shade: 2, warmth: 2 })
  }
}

test "a refused number's sentence covers no control, and neither the story nor the balance" {
  tab = open_game()
  walk_on(tab)
  go_to_road(tab, "0")
  for (width, height) in [(390, 800), (800, 390), (1280, 800)] {
    tab.resize(width, height)
    sentence = tab.bounding_box(css("#refusal p"))
    expect is_inside(sentence, window_of(width, height))
    expect not tab.bounding_boxes(css("button, input, .story, .balance"))
      .any(box => box.overlaps(sentence))
  }
}
