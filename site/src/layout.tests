// What can be seen in small windows.
import test_tabs { BoundingBox, BrowserTab, css }
import ./playing { go_to_road, open_game, store_win, walk_on }
import ./tales/all { wagers }

with test_tabs

fn is_inside(inner: BoundingBox, outer: BoundingBox) -> Bool {
  inner.x >= outer.x - 0.5
    and inner.x + inner.width <= outer.x + outer.width + 0.5
    and inner.y >= outer.y - 0.5
    and inner.y + inner.height <= outer.y + outer.height + 0.5
}

fn window_of(width: Int, height: Int) -> BoundingBox {
  BoundingBox { x: 0, y: 0, width: F64(width), height: F64(height) }
}

// A feather makes an entry wider.
fn open_with_feathers() -> BrowserTab {
  tab = open_game()
  for wager in wagers { store_win(tab, wager.title, wager.par) }

  tab
}

test "all six entries show whole, in a window of any width" {
  tab = open_with_feathers()
  for (width, height) in [(390, 800), (320, 580), (660, 800), (800, 390), (900, 700), (1280, 800)] {
    tab.resize(width, height)
    controls = tab.bounding_boxes(css("header button, header input"))
    expect tab.count(css("nav button")) == 6 and tab.count(css("nav svg")) == 5
    expect controls.all(box => is_inside(box, window_of(width, height)))
    expect controls.all(box => controls.count(other => other.overlaps(box)) == 1)
    expect not tab.overflows_horizontally(css("html, nav, nav button"))
  }
}

test "the road's number is in sight, however the page is scrolled" {
  set_time_limit(120s)
  tab = open_game()
  go_to_road(tab, "499")
  walk_on(tab)
  for (width, height) in [(390, 800), (360, 640), (800, 390), (1280, 580)] {
    tab.resize(width, height)
    for control in ["How to play", "Fierce warmth"] {
      tab.focus(control)
      expect is_inside(tab.bounding_box(css(".road-number")), window_of(width, height))
    }

    expect not tab.overflows_horizontally(css("html, #go-on"))
  }
}
