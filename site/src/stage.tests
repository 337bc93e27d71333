import test_tabs { BrowserTab, TestColor, css, wait }
import ./playing { click_each, dials, open_game, play_stop, play_stops, walk_on }
import ./weather { Weather }
import ./winning

with test_tabs

// A patch of sky that no face or bubble covers.
fn sky_color(tab: BrowserTab) -> TestColor { tab.color_at(css("canvas"), 8, 8) }

test "shade darkens the picture, and warmth turns it golden" {
  tab = open_game()
  walk_on(tab)
  calm = sky_color(tab)
  expect calm.b > calm.r + 50

  tab.click("Fierce shade")
  wait(2s)
  expect sky_color(tab).g < calm.g - 50

  tab.click("No shade")
  tab.click("Fierce warmth")
  wait(2s)
  expect sky_color(tab).r > sky_color(tab).b + 30
}

// Dusk eases in frame by frame, so this waits for it to settle and takes a whole number of frames.
fn sky_in_last_act(tab: BrowserTab, keys: [Text]) -> TestColor {
  wait(20400ms)
  play_stop(tab, Weather {})
  walk_on(tab)
  for key in keys { tab.press(key) }

  wait(3s)
  sky_color(tab)
}

test "the last scene's sky is the same, whatever was blowing before it or is pressed during it" {
  set_time_limit(120s)
  tab = open_game()
  tab.set_reduced_motion(true)
  play_stops(tab, winning.coat[..2])

  walk_on(tab)
  calm = sky_in_last_act(tab, [])

  tab.click("Step back")
  tab.click("Fierce shade")
  wait(2s)
  expect sky_color(tab).g < calm.g - 20
  expect sky_in_last_act(tab, ["s", "s", "w"]) == calm
}

fn press_picture(tab: BrowserTab, x: F64, y: F64) {
  tab.point_at(css(".overlay"), x, y)
  tab.pointer_down()
  tab.pointer_up()
}

test "pressing a face in the sky stirs its element, and pressing the road does nothing" {
  tab = open_game()
  walk_on(tab)
  box = tab.bounding_box(css("canvas"))
  unit = box.height / 420
  for (x, y) in [
    (88 * unit, 88 * unit),
    (box.width - 88 * unit, 82 * unit),
    (box.width - 88 * unit, 82 * unit),
    (300.0, box.height - 60),
  ] {
    press_picture(tab, x, y)
  }

  expect dials(tab) == ["Gentle", "None", "Firm"]
}

test "the cloud's face turns the shade up a notch at a time, and then back to none" {
  tab = open_game()
  walk_on(tab)
  box = tab.bounding_box(css("canvas"))
  unit = box.height / 420
  for (shade, breath) in [("Gentle", 1), ("Firm", 2), ("Fierce", 3), ("None", 0)] {
    press_picture(tab, box.width - 263 * unit, 66 * unit)
    expect dials(tab) == ["None", shade, "None"]
    expect tab.texts(css(".breath")) == ["Breath {breath}, par 4"]
  }
}

// Whether the ring of blame is round the face that's so many units from an edge of the picture.
fn is_ringed(tab: BrowserTab, from_left: Bool, down: F64) -> Bool {
  box = tab.bounding_box(css("canvas"))
  unit = box.height / 420
  color = tab.color_at(
    css("canvas"),
    if from_left { 88 * unit } else { box.width - 88 * unit },
    (down + 64) * unit,
  )
  (color.r, color.g, color.b) == (0xb5, 0x40, 0x2f)
}

test "the picture rings the face that was blamed, and no other" {
  tab = open_game()
  play_stops(tab, [Weather { gust: 1, warmth: 3 }])
  wait(1s)
  expect is_ringed(tab, false, 82) and not is_ringed(tab, true, 88)

  tab.click("Step back")
  play_stop(tab, Weather { gust: 2, warmth: 1 })
  wait(1s)
  expect is_ringed(tab, true, 88) and not is_ringed(tab, false, 82)

  tab.click("Step back")
  tab.click("No gust")
  play_stop(tab, Weather {})
  wait(1s)
  expect not is_ringed(tab, true, 88) and not is_ringed(tab, false, 82)
}

// The color at a point that's given in the picture's units, from the road under the traveler.
fn color_by_road(tab: BrowserTab, x: F64, y: F64) -> TestColor {
  box = tab.bounding_box(css("canvas"))
  unit = box.height / 420
  tab.color_at(css("canvas"), box.width / 2 + x * unit, box.height + (y - 72) * unit)
}

fn shows_shirt(tab: BrowserTab) -> Bool { color_by_road(tab, 14, -60).g > 200 }

fn shows_river(tab: BrowserTab) -> Bool {
  water = color_by_road(tab, 112, 38)
  water.b > water.r + 40
}

test "the picture follows Barnaby to the bridge with his coat open, and back again" {
  tab = open_game()
  tab.set_reduced_motion(true)
  walk_on(tab)
  expect not shows_shirt(tab) and not shows_river(tab)

  play_stop(tab, Weather { warmth: 1 })
  walk_on(tab)
  expect shows_shirt(tab) and shows_river(tab)

  tab.click("Step back")
  tab.click("No warmth")
  wait(3s)
  expect not shows_shirt(tab) and not shows_river(tab)
}

fn shows_boot(tab: BrowserTab, x: F64) -> Bool {
  color = color_by_road(tab, x, 3)
  (color.r, color.g, color.b) == (0x33, 0x27, 0x1f)
}

test "a traveler who reaches a stop behind the guide stands there, and doesn't march on the spot" {
  tab = open_game()
  tab.click("Take the wager")
  tab.click("How to play")
  wait(5s)
  for _ in 0..4 {
    wait(1s)
    expect shows_boot(tab, -8) and shows_boot(tab, 14)
  }
}

// A frame or two is too short for anything to ease in.
fn skip_and_look(tab: BrowserTab) {
  tab.click("Skip")
  wait(40ms)
}

test "a skip takes the picture straight to the stop, and then to the outcome" {
  tab = open_game()
  tab.set_frame_rate(30)
  tab.click("Take the wager")
  wait(300ms)
  calm = sky_color(tab)
  skip_and_look(tab)
  expect shows_boot(tab, -8) and shows_boot(tab, 14)

  // The coat is opened by force, so it's shut again at the outcome, when the sun has gone in.
  click_each(tab, ["Fierce warmth", "Let Barnaby choose"])
  wait(1s)
  expect shows_shirt(tab) and sky_color(tab) != calm and not is_ringed(tab, false, 82)
  skip_and_look(tab)
  expect not shows_shirt(tab) and sky_color(tab) == calm and is_ringed(tab, false, 82)

  // The next walk isn't cut short.
  tab.click("Walk on")
  wait(100ms)
  expect not shows_river(tab)
  skip_and_look(tab)
  expect shows_river(tab)
}
