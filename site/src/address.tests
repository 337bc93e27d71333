// Gets from road to road, by typing and by the address.
import random
import test_tabs { BrowserTab, css }
import ./playing { dials, go_to_road, open_game, play_stops, walk_on, whereabouts }
import ./weather { Weather }
import ./winning

with test_tabs

const refusal = "Choose a road from 1 to 500."

fn alerts(tab: BrowserTab) -> List<Text> { tab.texts(css("#refusal p")) }

// The road, its journey, its dials and the address.
fn shown(tab: BrowserTab) -> List<Text> {
  tab.texts(css(".story, .road-number, .breath, #go-on")) + dials(tab) + [tab.address()]
}

test "anything but a road's number is refused, and changes nothing" {
  set_time_limit(120s)
  tab = open_game()
  go_to_road(tab, "7")
  expect tab.is_focused("Take the wager") and tab.value("Road number") == ""
  play_stops(tab, [Weather { shade: 1 }])
  walk_on(tab)
  tab.click("Firm gust")
  before = shown(tab)
  expect before.has("Road 7") and before.has("Firm") and before.has("/?road=7")

  // The letters of "news" and "ghb" are also the game's keys.
  for typed in ["0", "501", "-3", "2.5", "", "news", "ghb"] {
    tab.type("Road number", typed)
    expect alerts(tab).is_empty()
    tab.click("Go to road")
    expect alerts(tab) == [refusal] and shown(tab) == before
  }

  go_to_road(tab, "7")
  expect alerts(tab).is_empty() and shown(tab) == before
  tab.click("The Open Road")
  expect shown(tab) == before
}

test "a traveler's roads and wager each keep their own journey, and an address outranks the rest" {
  set_time_limit(120s)
  tab = open_game()
  go_to_road(tab, "37")
  laid_out = tab.texts(css(".route li, .breath"))
  play_stops(tab, [Weather { gust: 1 }, Weather { shade: 2 }])
  on_37 = whereabouts(tab)
  go_to_road(tab, "42")
  play_stops(tab, [Weather { warmth: 1 }])
  on_42 = whereabouts(tab)
  expect on_37 == ["Crake’s wood", "Breath 3, par 6", "Walk on"]
  expect on_42 == ["Crake’s orchard", "Breath 1, par 6", "Walk on"]
  tab.click("The Miser")
  play_stops(tab, winning.miser[..1])
  expect tab.address() == "/"
  tab.reload()
  expect whereabouts(tab) == ["Crake’s orchard", "Breath 2, par 8", "Walk on"]

  tab.click("The Open Road")
  expect whereabouts(tab) == on_42 and tab.address() == "/?road=42"
  expect whereabouts(open_game(address: "/?road=37")) == on_37

  fresh = open_game(address: "/?road=37", browser: "fresh")
  expect fresh.texts(css(".title")) == ["Road 37"]
  expect fresh.texts(css(".route li, .breath")) == laid_out
}

test "a road that's opened by its address is remembered, and each tab's address keeps its own" {
  set_time_limit(120s)
  (first, second) = (open_game(address: "/?road=37"), open_game(address: "/?road=42"))
  expect open_game().address() == "/?road=42"
  first.click("The Open Road")
  first.reload()
  expect first.texts(css(".title")) == ["Road 37"] and second.texts(css(".title")) == ["Road 42"]

  second.click("The Coat")
  second.click("The Open Road")
  expect second.address() == "/?road=37"
}

test "an address is cut down to its road's number, and to nothing for one of the five wagers" {
  tab = open_game(address: "/?from=letter&road=037")
  expect tab.texts(css(".count, .title")) == ["The Open Road", "Road 37"]
  expect tab.address() == "/?road=37"
  tab.click("The Coat")
  expect tab.texts(css(".count, .title")) == ["Wager 1 of 5", "The Coat"] and tab.address() == "/"
}

test "with a bad number in the address, the page opens as usual and says so" {
  set_time_limit(120s)
  for bad in ["501", "0", "", "2.5", "news"] {
    tab = open_game(address: "/?road={bad}", browser: "fresh")
    expect whereabouts(tab) == ["The Coat", "Breath 0, par 4", "Take the wager"]
    expect alerts(tab) == [refusal] and tab.address() == "/"
    tab.click("Take the wager")
    expect alerts(tab).is_empty()
    tab.close()
  }

  tab = open_game(address: "/?road=9")
  tab.visit("/?road=501")
  expect tab.texts(css(".title")) == ["Road 9"]
  expect alerts(tab) == [refusal] and tab.address() == "/?road=9"
}

test "a remembered road that can't be used gives road 1" {
  set_time_limit(120s)
  tab = open_game()
  for text in ["nonsense", `"Road 501"`, `"The Miser"`] {
    tab.store_file("open/road", text)
    tab.reload()
    tab.click("The Open Road")
    expect tab.address() == "/?road=1"
    tab.click("The Coat")
  }
}

fn open_road_5_twice() -> BrowserTab {
  tab = open_game(address: "/?road=5")
  tab.visit("/?road=5#top")
  tab
}

test "after Back within the page, the road stays as it is, and the address names it" {
  tab = open_road_5_twice()
  go_to_road(tab, "9")
  play_stops(tab, [Weather { gust: 1 }])
  before = shown(tab)
  expect before.has("Road 9") and before.has("Walk on") and before.has("/?road=9")
  tab.back()
  expect shown(tab) == before
  tab.reload()
  expect shown(tab) == before
}

test "after Back within the page, one of the five wagers stays open, under no road's address" {
  tab = open_road_5_twice()
  tab.click("The Miser")
  tab.back()
  expect tab.texts(css(".title")) == ["The Miser"] and tab.address() == "/"
}

test "however the player goes back and forward within the page, the address names the open road" {
  set_time_limit(120s)
  seed = each(0..3)
  tab = open_game(address: "/?road=5")
  var rng = random.new(seed), title = "Road 5", behind = 0, ahead = 0
  for step in 0..40 {
    match rng.below(8) {
      0 => {
        tab.visit("{tab.address().cut('#').0}#{step}")
        (behind, ahead) = (behind + 1, 0)
      }
      1 => {
        title = ["The Coat", "The Miser"][rng.below(2)]
        tab.click(title)
      }
      2 | 3 => {
        number = rng.below(500) + 1
        title = "Road {number}"
        go_to_road(tab, "{number}")
      }
      4 | 5 => if behind > 0 {
        tab.back()
        (behind, ahead) = (behind - 1, ahead + 1)
      }
      else => if ahead > 0 {
        tab.forward()
        (behind, ahead) = (behind + 1, ahead - 1)
      }
    }

    expect tab.texts(css(".title")) == [title]
    expect tab.address().cut('#').0
      == (if title.strip_prefix("Road ") is some(number) { "/?road={number}" } else { "/" })
  }
}
