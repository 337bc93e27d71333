import test_tabs { css }
import ./playing { dials, open_game, play_stops, walk_on }
import ./weather { Weather }

with test_tabs

test "the dials say what each element does, what has cover and what's watched for" {
  tab = open_game()
  play_stops(tab, [Weather { warmth: 1 }])
  walk_on(tab)
  expect tab.texts(css(".toward")) == ["→ Go bareheaded", "→ Keep the hat on", "→ Go bareheaded"]
  expect tab.texts(css(".gust .tag")) == ["Seems a notch weaker. Bridges are always breezy."]
  expect tab.texts(css(".shade .tag")).is_empty()
  expect tab.texts(css(".warmth .tag")) == ["Seems a notch stronger. Barnaby noticed it before."]
  expect dials(tab) == ["None", "None", "None"]
}
