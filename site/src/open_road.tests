// Plays the numbered roads on the page.
import test_tabs { BrowserTab, css, wait }
import ./playing {
  check_mark, feather, follow_hint, go_to_road, is_saved, mark_on, open_game, play_wager, store_win,
  whereabouts,
}
import ./roads/atlas
import ./weather { Weather }
import ./winning

with test_tabs

// The title, the goal, any best win and the tally.
fn opening(tab: BrowserTab) -> List<Text> { tab.texts(css(".title, .goal, .best, .tally")) }

fn win_by_hints(tab: BrowserTab, stops: Int) {
  for _ in 0..stops { follow_hint(tab) }

  tab.click("Walk on")
  wait(8800ms)
  expect tab.count(css(".verdict")) == 0
  wait(200ms)
  expect tab.texts(css(".score"))[0].ends_with("the lightest touch there is.")
}

const barnabys_goal = "Get Barnaby to hang up his coat."
const crakes_goal = "Get Crake to share his supper."

test "the open road starts at road 1, and a win there leads on to road 2" {
  set_time_limit(120s)
  tab = open_game()
  tab.click("The Open Road")
  expect opening(tab) == ["Road 1", barnabys_goal, "0 of 500 roads won, 0 with a feather"]
  expect tab.texts(css("nav [aria-current=true]")) == ["The Open Road"]
  expect tab.address() == "/?road=1"

  win_by_hints(tab, 4)
  expect is_saved(tab, "Road 1", 6) and tab.texts(css(".road-number")) == ["Road 1"]
  tab.click("Next road")
  expect opening(tab) == ["Road 2", crakes_goal, "1 of 500 roads won, 1 with a feather"]
  expect tab.count(css("nav svg")) == 0

  tab.click("The Coat")
  expect tab.count(css(".road-number, .tally")) == 0
  tab.reload()
  tab.click("The Open Road")
  expect opening(tab)[0] == "Road 2"
}

test "an opening shows the road's best win, with a feather only at par" {
  tab = open_game()
  for breath in [9, 7] { store_win(tab, "Road 1", breath) }

  tab.click("The Open Road")
  expect opening(tab)[2..]
    == ["Your best win here: 7 breaths", "1 of 500 roads won, 0 with a feather"]
  expect tab.attribute(css(".best svg"), "aria-label") == check_mark

  store_win(tab, "Road 1", 6)
  tab.reload()
  expect opening(tab)[2..]
    == ["Your best win here: 6 breaths", "1 of 500 roads won, 1 with a feather"]
  expect tab.attribute(css(".best svg"), "aria-label") == feather
}

test "winning the last road that's left offers to play it again" {
  set_time_limit(120s)
  tab = open_game()
  others = atlas.numbers[1..].map(number => `"Road ` + "{number}" + `":20`)
  tab.store(:local, "records", `{"least_breath":{` + others.join(",") + "}}")
  tab.click("The Open Road")
  win_by_hints(tab, 4)
  tab.click("Play again")
  expect opening(tab) == [
    "Road 1",
    barnabys_goal,
    "Your best win here: 6 breaths",
    "500 of 500 roads won, 1 with a feather",
  ]
}

test "what was saved before there were roads still counts, and The Skeptic leads to the open road" {
  set_time_limit(120s)
  tab = open_game()
  tab.store_file("wins/The Coat/4", `{"title":"The Coat","breath":4}`)
  tab.store_file(
    "journeys/The Miser",
    `{"weathers":[{"gust":1,"shade":0,"warmth":1},{"gust":1,"shade":2,"warmth":0}]}`,
  )
  tab.store_file("open/wager", `"The Miser"`)
  tab.reload()
  expect whereabouts(tab) == ["The chapel", "Breath 5, par 8", "Walk on"]
  expect mark_on(tab, "The Coat") == feather

  tab.click("The Skeptic")
  play_wager(tab, winning.skeptic_another_way)
  tab.click("Take the open road")
  expect opening(tab) == ["Road 1", barnabys_goal, "0 of 500 roads won, 0 with a feather"]
}

test "roads 250, 251 and 500 are lost with no weather, and with gentle warmth all day" {
  set_time_limit(4m)
  (number, goal, stops) = each(
    (250, "Get Dr. Quill to dance.", 4),
    (251, barnabys_goal, 5),
    (500, "Get Dr. Quill to dance.", 5),
  )
  tab = open_game()
  go_to_road(tab, "{number}")
  expect opening(tab)[..2] == ["Road {number}", goal] and tab.count(css(".route li")) == stops + 1
  for weather in [Weather {}, Weather { warmth: 1 }] {
    play_wager(tab, List.filled(stops, weather))
    expect tab.is_visible("The wager is lost")
    tab.click("Try again")
  }
}

test "Next road goes round from 500, and neither a loss nor a second win changes the tally" {
  set_time_limit(4m)
  tab = open_game()
  for number in 1..=2 { store_win(tab, "Road {number}", atlas.par(number)) }

  go_to_road(tab, "500")
  win_by_hints(tab, 5)
  tab.click("Next road")
  tally = "3 of 500 roads won, 3 with a feather"
  expect opening(tab) == ["Road 3", "Get Wren to turn for home.", tally]

  go_to_road(tab, "1")
  play_wager(tab, [Weather {}, Weather {}, Weather {}, Weather {}])
  expect tab.is_visible("The wager is lost")
  go_to_road(tab, "2")
  win_by_hints(tab, 4)
  tab.reload()
  expect opening(tab) == ["Road 2", crakes_goal, "Your best win here: 5 breaths", tally]
}

test "How to play explains the roads" {
  tab = open_game()
  tab.click("How to play")
  expect tab.has_text(css(".guide"), "The Open Road has 500 numbered roads")
}
