import ./mind { Trait }
import ./model { Walker }
import ./roads/atlas
import ./samples { grove, walker, watched_grove }
import ./tales/all { wagers }
import ./tales/coat
import ./winning

test "the coat comes off for four breaths" {
  plan = lightest_win(Journey(coat.tale)) else panic("the coat can be won")
  expect plan.breath == 4
  expect plan.weathers[..2] == winning.coat[..2]
}

test "there's no plan once the wager is out of reach" {
  var journey = Journey(coat.tale)
  journey.play(Weather {})
  journey.play(Weather {})
  expect lightest_win(journey) is none
}

// Tries every weather at every stop, with nothing remembered.
fn least_breath_by_trying(journey: Journey) -> Int? {
  if journey.verdict() is some(verdict) {
    return if verdict == :won { journey.breath() } else { none }
  }

  choices = if journey.scenes.size == journey.wager.road.size { 1 } else { 64 }
  var totals = List<Int>()
  for n in 0..choices {
    var next = copy journey
    next.play(Weather { gust: n % 4, shade: n / 4 % 4, warmth: n / 16 })
    if least_breath_by_trying(next) is some(total) { totals.push(total) }
  }

  totals.min()
}

test "the plan wins, and trying everything finds nothing lighter" {
  for first in -1..=2 {
    for last in -2..=2 {
      road: List<wager.Leg> = [:single(grove(i8(first))), :fork(grove(1), watched_grove())]
      var journey = Journey(Wager { mind: walker(), road, last_stop: grove(i8(last)) })
      plan = lightest_win(journey)
      expect plan?.breath == least_breath_by_trying(journey)

      weathers = plan?.weathers else continue
      for weather in weathers + [Weather {}] { journey.play(weather) }
      expect journey.verdict() == some(:won) and journey.breath() == plan?.breath
    }
  }
}

fn as_walker(journey: Journey) -> Walker {
  mind = journey.mind()
  Walker {
    position: journey.scenes.size,
    beliefs: Trait.all.map(about => Int(mind.beliefs.in_trait(about))),
    is_wary: [mind.watching.has(:gust), mind.watching.has(:shade), mind.watching.has(:warmth)],
    kept: journey.scenes.last()?.kept else :habit,
  }
}

// One journey for each state that any weather at all can bring the traveler to.
fn every_state(wager: Wager) -> List<Journey> {
  var found: List<Journey> = [Journey(wager)], seen = Set<Walker>(), done = 0
  while done < found.size {
    var journey = copy found[done]
    done += 1
    walker = as_walker(journey)
    if walker.position == wager.road.size { continue }
    for weather in model.all_weathers {
      journey.play(weather)
      next = walker.after(wager, weather)
      expect as_walker(journey) == next
      if not seen.has(next) { found.push(journey) }
      seen.add(next)
      journey.rewind(walker.position)
    }
  }

  found
}

test "from every state of every real wager, the plan is the model's lightest win" {
  check_every_state(wagers[each(0..wagers.size)])
}

test "from every state of every road, the plan is the model's lightest win" {
  set_time_limit(4m)
  check_every_state(atlas.road(each(1..=500)))
}

fn check_every_state(wager: Wager) {
  var known = Map<Walker, Int?>()
  states = every_state(wager)
  expect as_walker(states[0]) == model.set_out(wager)
  for state in states {
    plan = lightest_win(state)
    expect plan?.breath == as_walker(state).least_breath(wager, edit known)

    found = plan else continue
    expect found.weathers.size == wager.road.size - state.scenes.size
    if found.weathers.first() is some(first) {
      expect (as_walker(state).after(wager, first).kept == :change)
        == as_walker(state).can_keep_change(wager, edit known)
    }

    var journey = copy state
    for weather in found.weathers + [Weather {}] { journey.play(weather) }
    expect journey.verdict() == some(:won) and journey.breath() == state.breath() + found.breath
  }

  // Some mistakes can be made up for, and some can't.
  expect known.any((_, least) => least is none)
  expect known.any((walker, least) => walker.position > 0 and least is not none)
}
