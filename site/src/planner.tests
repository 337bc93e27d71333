import ./samples { grove, walker, watched_grove }
import ./tales/coat

test "the coat comes off for four breaths" {
  plan = lightest_win(Journey(coat.tale)) else panic("the coat can be won")
  expect plan.breath == 4
  expect plan.weathers[..2] == [Weather { warmth: 1 }, Weather { gust: 1 }]
}

test "there's no plan once the wager is out of reach" {
  var journey = Journey(coat.tale)
  journey.play(Weather {})
  journey.play(Weather {})
  expect lightest_win(journey) is none
}

// Tries every weather at every stop, with nothing remembered.
fn least_breath_by_trying(journey: Journey) -> Int? {
  if journey.verdict() is some(verdict) {
    return if verdict == :won { journey.breath() } else { none }
  }

  choices = if journey.scenes.size == journey.wager.road.size { 1 } else { 64 }
  var totals = List<Int>()
  for n in 0..choices {
    var next = copy journey
    next.play(Weather { gust: n % 4, shade: n / 4 % 4, warmth: n / 16 })
    if least_breath_by_trying(next) is some(total) { totals.push(total) }
  }

  totals.min()
}

test "the plan wins, and trying everything finds nothing lighter" {
  for first in -1..=2 {
    for last in -2..=2 {
      road: List<wager.Leg> = [:single(grove(i8(first))), :fork(grove(1), watched_grove())]
      var journey = Journey(Wager { mind: walker(), road, last_stop: grove(i8(last)) })
      plan = lightest_win(journey)
      expect plan?.breath == least_breath_by_trying(journey)

      weathers = plan?.weathers else continue
      for weather in weathers + [Weather {}] { journey.play(weather) }
      expect journey.verdict() == some(:won) and journey.breath() == plan?.breath
    }
  }
}
