import test_tabs { BrowserTab, TestColor, css, wait }
import ./playing { open_game, walk_on }

with test_tabs

// A patch of sky that no face or bubble covers.
fn sky_color(tab: BrowserTab) -> TestColor { tab.color_at(css("canvas"), 8, 8) }

test "shade darkens the picture, and warmth turns it golden" {
  tab = open_game()
  walk_on(tab)
  calm = sky_color(tab)
  expect calm.b > calm.r + 50

  tab.click("Fierce shade")
  wait(2s)
  expect sky_color(tab).g < calm.g - 50

  tab.click("No shade")
  tab.click("Fierce warmth")
  wait(2s)
  expect sky_color(tab).r > sky_color(tab).b + 30
}

test "pressing a face in the sky stirs its element, and pressing the road does nothing" {
  tab = open_game()
  walk_on(tab)
  box = tab.bounding_box(css("canvas"))
  unit = box.height / 420
  for (x, y) in [
    (88 * unit, 88 * unit),
    (box.width - 88 * unit, 82 * unit),
    (box.width - 88 * unit, 82 * unit),
    (300.0, box.height - 60),
  ] {
    tab.point_at(css("canvas"), x, y)
    tab.pointer_down()
    tab.pointer_up()
  }

  expect tab.texts(css(".dial [aria-pressed=true]")) == ["Gentle", "None", "Firm"]
}
