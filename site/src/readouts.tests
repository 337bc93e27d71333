// Reads back the balance, the ledger and the beliefs, against answers that were worked out by hand.
import test_tabs { BrowserTab, css, wait }
import ./playing { belief, open_game, play_stop, play_stops, walk_on }
import ./weather { Weather }

with test_tabs

fn balance(tab: BrowserTab) -> List<Text> { tab.texts(css(".favorite, .balance small")) }

test "the balance follows the dials" {
  tab = open_game()
  walk_on(tab)
  expect balance(tab) == ["Stay buttoned", "1 notch from tipping over"]
  tab.click("Firm gust")
  expect balance(tab) == ["Stay buttoned", "3 notches from tipping over"]
  tab.click("Fierce warmth")
  expect balance(tab) == ["Unbutton", "1 notch from tipping back"]

  // The marker is in the first of the six notches to the right of the middle.
  wait(1s)
  (track, marker) = (tab.bounding_box(css(".track")), tab.bounding_box(css(".track i")))
  expect ((marker.x + marker.width / 2 - track.x) / track.width).is_near(6.5 / 12, 0.01)
}

test "the ledger shows how plain each cause was, and what became of it" {
  tab = open_game()
  play_stops(tab, [Weather { warmth: 1 }, Weather { gust: 1, shade: 1, warmth: 2 }])
  expect tab.texts(css(".cause")) == ["Own character", "The gust", "The shade", "The warmth"]
  expect tab.texts(css(".finding")) == [
    "Noticed, but passed over",
    "Went unnoticed",
    "Noticed, but pushed the other way",
    "Gets the credit",
  ]

  // The gust had cover, and the warmth was watched for.
  for row, plainness in [3, 0, 2, 6] {
    bar = ".ledger li:nth-child({row + 1}) .bar"
    expect tab.attribute(css(bar), "aria-label") == some("{plainness} of 8 for plainness")
    expect tab.attribute(css("{bar} i"), "style") == some("width: {F64(plainness) * 12.5}%;")
  }
}

test "a belief moves once the scene is over, and only if the traveler took the credit" {
  tab = open_game()
  walk_on(tab)
  tab.click("Gentle warmth")
  tab.click("Let Barnaby choose")
  wait(3s)
  expect belief(tab) == some("Buttoned up, 1 of 3") and tab.count(css(".scale .habit")) == 1
  wait(2s)
  expect belief(tab) == some("Undecided") and tab.count(css(".scale .habit, .scale .change")) == 0

  play_stops(tab, [Weather { gust: 3 }])
  expect belief(tab) == some("Undecided")

  play_stops(tab, [Weather { shade: 2, warmth: 1 }])
  expect belief(tab) == some("Easygoing, 1 of 3") and tab.count(css(".scale .change")) == 1
}

test "the goal counts the steps of belief that are still needed" {
  tab = open_game()
  walk_on(tab)
  expect tab.texts(css(".aim small")) == ["2 steps of belief to go"]
  play_stop(tab, Weather { warmth: 1 })
  expect tab.texts(css(".aim small")) == ["1 step of belief to go"]
  play_stops(tab, [Weather { gust: 1 }])
  expect tab.texts(css(".aim small")) == ["Enough belief, if it holds"]
}
