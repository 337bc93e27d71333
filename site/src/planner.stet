// Finds the win that takes the least breath, for hints and for each wager's par.
import ./journey { Journey }
import ./mind { Choice, Mind }
import ./reasons
import ./scene { Scene }
import ./wager { Wager }
import ./weather { Weather, fiercest }

part proofs/planner

// A plan has the weather for each stop that's still to come before the calm one.
pub data Plan {
  weathers: List<Weather> = [],
  breath: Int = 0,
  // Whether the traveler keeps the change at the first of those stops.
  starts_well: Bool = false,
}

// The search prefers less breath, and among equally light plans, one that starts well.
fn rank(breath: Int, starts_well: Bool) -> Int {
  2 * breath + (if starts_well { 0 } else { 1 })
}

// The rest of a journey depends only on this, so the search keeps one plan for each.
data Standing { mind: Mind, last_kept: Choice }

spec fn past_stop(wager: Wager, position: Size, standing: Standing, weather: Weather) -> Standing {
  scene = Scene(wager.stop_at(position, standing.last_kept), standing.mind, weather)
  Standing { mind: scene.after, last_kept: scene.kept }
}

// Where a journey would stand if it went on with these weathers.
spec fn standing_after(journey: Journey, weathers: [Weather]) -> Standing {
  last = weathers.last() else return Standing {
    mind: journey.mind(),
    last_kept: journey.scenes.last()?.kept else :habit,
  }

  earlier = weathers[..weathers.size - 1]
  past_stop(
    journey.wager,
    journey.scenes.size + earlier.size,
    standing_after(journey, earlier),
    last,
  )
}

spec fn breath_of(weathers: [Weather]) -> Int { weathers.sum(weather => weather.breath()) }

spec fn keeps_first_change(journey: Journey, weathers: [Weather]) -> Bool {
  weathers.first() is some(first)
    and Scene(journey.stop_at(journey.scenes.size), journey.mind(), first).kept == :change
}

spec fn is_winning(wager: Wager, standing: Standing) -> Bool {
  reasons.choose(wager.last_stop, standing.mind.beliefs, Weather {}) == :change
}

spec fn would_win(journey: Journey, weathers: [Weather]) -> Bool {
  journey.scenes.size + weathers.size == journey.wager.road.size
    and is_winning(journey.wager, standing_after(journey, weathers))
}

// Returns none if the wager can no longer be won.
pub fn lightest_win(journey: Journey) -> Plan? {
  // The plan wins, and takes the breath that it says.
  claim if not journey.is_over() and result is some(plan) {
    would_win(journey, plan.weathers) and plan.breath == breath_of(plan.weathers)
  }

  // If any weathers would win, there's a plan, and they take no less breath than it does.
  claim every weathers: List<Weather> {
    if would_win(journey, weathers) { result is some(plan) and plan.breath <= breath_of(weathers) }
  }

  // If any win that's as light has the traveler keep the change at this stop, so does the plan.
  claim every weathers: List<Weather> {
    if would_win(journey, weathers) and keeps_first_change(journey, weathers) {
      result is some(plan)
        and (plan.breath < breath_of(weathers) or keeps_first_change(journey, plan.weathers))
    }
  }

  if journey.verdict() is some(verdict) {
    return if verdict == :won { Plan {} } else { none }
  }

  var plans = Map<Standing, Plan>()
  plans[
    Standing { mind: journey.mind(), last_kept: journey.scenes.last()?.kept else :habit }
  ] = Plan {}
  for position in journey.scenes.size..journey.wager.road.size {
    invariant are_lightest(journey, position - journey.scenes.size, plans)

    plans = one_stop_further(journey, position, plans)
  }

  var wins = List<Plan>()
  for standing, plan in plans {
    invariant every win in wins {
      would_win(journey, win.weathers) and is_accurate(journey, win)
    }

    invariant every done, lightest in plans {
      _rest.has(done) or not is_winning(journey.wager, done) or wins.has(lightest)
    }

    if Scene(journey.wager.last_stop, standing.mind, Weather {}).choice == :change {
      wins.push(plan)
    }
  }

  best = copy wins.min_by(plan => rank(plan.breath, plan.starts_well))
  prove every standing, plan in plans {
    if is_winning(journey.wager, standing) {
      best is some(found) and is_as_good(found, plan.breath, plan.starts_well)
    }
  }

  best
}

fn one_stop_further(
  journey: Journey,
  position: Size,
  plans: Map<Standing, Plan>,
) -> Map<Standing, Plan> {
  spec count = position - journey.scenes.size
  proved require count >= 0 and are_accurate(journey, count, plans)
  claim are_accurate(journey, count + 1, result)
  proved require are_lightest(journey, count, plans)
  claim are_lightest(journey, count + 1, result)

  var further = Map<Standing, Plan>()
  for standing, plan in plans {
    invariant every done, lightest in plans {
      _rest.has(done)
        or is_extended(journey.wager, position, done, lightest, every_weather, further)
    }

    spec earlier = further
    for at, weather in every_weather {
      invariant are_accurate(journey, count + 1, further)
      invariant every reached, known in earlier {
        is_matched(further, reached, known.breath, known.starts_well)
      }

      invariant is_extended(journey.wager, position, standing, plan, every_weather[..at], further)

      scene = Scene(journey.wager.stop_at(position, standing.last_kept), standing.mind, weather)
      next = Standing { mind: scene.after, last_kept: scene.kept }
      breath = plan.breath + weather.breath()
      starts_well = if plan.weathers.is_empty() { scene.kept == :change } else { plan.starts_well }
      if further.get(next) is some(known)
          and rank(known.breath, known.starts_well) <= rank(breath, starts_well) {
        continue
      }

      further[next] = Plan { weathers: plan.weathers + [weather], breath, starts_well }
    }
  }

  prove every weathers: List<Weather> {
    if weathers.size == count + 1 { is_covered(journey, further, weathers) }
  } by {
    stays_matched(journey, position, plans, further, weathers)
  }

  further
}

const every_weather = list_weathers()

fn list_weathers() -> List<Weather> {
  claim every weather: Weather { result.has(weather) }

  var weathers = List<Weather>()
  for gust in 0..=fiercest {
    for shade in 0..=fiercest {
      for warmth in 0..=fiercest { weathers.push(Weather { gust, shade, warmth }) }
    }
  }

  weathers
}
