import ../journey { Journey, Verdict }
import ../planner
import ../reasons { Cause }
import ../weather { Element, Weather }
import ../winning

fn walk(wager: Wager, weathers: [Weather]) -> Journey {
  var journey = Journey(wager)
  for weather in weathers { journey.play(weather) }

  journey.play(Weather {})
  journey
}

test "each wager can be won at par, and the planner finds nothing lighter" {
  lightest_wins = [winning.coat, winning.miser, winning.runaway, winning.duelist, winning.skeptic]
  expect lightest_wins.size == wagers.size
  for i, wager in wagers {
    journey = walk(wager, lightest_wins[i])
    expect journey.verdict() == some(:won) and journey.breath() == wager.par
    expect planner.lightest_win(Journey(wager))?.breath == journey.breath()
  }
}

test "no wager after the first is won by keeping the same weather all day" (weather: Weather) {
  for wager in wagers[1..] {
    expect walk(wager, List.filled(wager.road.size, weather)).verdict() == some(:lost)
  }
}

test "every stop on the road has all of its words, and the last has nothing to blame" {
  for wager in wagers {
    for stop in wager.stops() {
      is_last = stop == wager.last_stop
      for act in [stop.habit, stop.change] {
        expect [act.label, act.deed, act.boast].all(words => not words.is_blank())
      }

      expect stop.habit.undoing.is_blank() and stop.change.undoing.is_blank() == is_last
      for element in Element.all { expect (stop.nudge(element) is none) == is_last }
    }

    expect wager.last_stop.onlooker is none
  }
}

test "the runaway can be brought home through the wood too, if she doesn't blame herself for it" {
  rest = [Weather { shade: 1 }, Weather { gust: 1, shade: 2 }, Weather { gust: 1, warmth: 1 }]
  excused = walk(runaway.tale, [Weather { warmth: 2 }] + rest)
  expect excused.stop_at(1).place == :wood and excused.verdict() == some(:won)
  expect walk(runaway.tale, [Weather {}] + rest).verdict() == some(:lost)
}

test "the duelist is lost unless he's given an excuse at the forge" (weather: Weather) {
  var journey = Journey(duelist.tale)
  journey.play(weather)
  if journey.scenes[0].reason == :character { expect planner.lightest_win(journey) is none }
}

test "at the forge, the skeptic is still watching for the warmth that she noticed at the mill" {
  between = winning.skeptic[1..4]
  expect walk(skeptic.tale, [Weather { gust: 1 }] + between).scenes[3].reason == :character
  expect walk(skeptic.tale, [Weather { warmth: 1 }] + between).scenes[3].reason == :weather(:warmth)
}

test "the skeptic goes back on a change that she blames, even one that she was ready to make" {
  to_bridge = winning.skeptic[..4]
  for (weather, blamed) in [
    (Weather { gust: 3, shade: 1 }, Cause.weather(:gust)),
    (Weather {}, Cause.onlooker),
  ] {
    scene = walk(skeptic.tale, to_bridge + [weather]).scenes[4]
    expect scene.choice == :change and scene.reason == blamed
    expect scene.kept == :habit
  }
}

test "the titles are those that players' records are already saved under" {
  expect wagers.map(wager => wager.title)
    == ["The Coat", "The Miser", "The Runaway", "The Duelist", "The Skeptic"]
}
