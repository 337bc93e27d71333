import ./samples { grove, walker }

// A grove, then a fork, and then a last stop that takes a belief of two.
fn forked_road() -> Journey {
  fork = wager.Leg.fork(Stop { ..grove(), name: "Low road" }, Stop { ..grove(), name: "High road" })
  Journey(Wager { mind: walker(), road: [:single(grove()), fork], last_stop: grove(reluctance: 1) })
}

test "a wager isn't judged until the calm scene has been played" {
  var journey = forked_road()
  journey.play(Weather { warmth: 1 })
  journey.play(Weather { shade: 2 })
  expect journey.verdict() is none
  journey.play(Weather {})
  expect journey.verdict() == some(:won) and journey.breath() == 3
}

test "force at every stop loses, even if it's kept up to the end" {
  var journey = forked_road()
  for _ in 0..5 { journey.play(Weather { warmth: 3 }) }

  expect journey.scenes.map(scene => scene.choice) == [:change, :change, :habit]
  expect journey.verdict() == some(:lost) and journey.breath() == 6
}

test "a fork follows the choice that was kept, and not one that was undone" {
  var journey = forked_road()
  expect journey.itinerary(0).map(stop => stop is none) == [false, true, false]
  journey.play(Weather { warmth: 3 })
  expect journey.itinerary(0)[1] is none
  expect journey.itinerary(1)[1]?.name == "Low road"
  expect journey.stop_at(1).name == "Low road"
  journey.rewind(0)
  journey.play(Weather { warmth: 1 })
  expect journey.stop_at(1).name == "High road"
}

test "rewinding takes back beliefs, wariness and breath" (weathers: List<Weather>) {
  var journey = forked_road()
  for weather in weathers { journey.play(weather) }

  journey.rewind(0)
  expect journey.mind() == walker() and journey.breath() == 0 and journey.verdict() is none
}
