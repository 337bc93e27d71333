// Finds the win that takes the least breath, for hints and for each wager's par.
import ./journey { Journey }
import ./mind { Choice, Mind }
import ./scene { Scene }
import ./wager { Wager }
import ./weather { Weather, fiercest }

// A plan has the weather for each stop that's still to come before the calm one.
pub data Plan { weathers: List<Weather> = [], breath: Int = 0 }

// The rest of a journey depends only on this, so the search keeps one plan for each.
data Standing { mind: Mind, last_kept: Choice }

// Returns none if the wager can no longer be won.
pub fn lightest_win(journey: Journey) -> Plan? {
  if journey.verdict() is some(verdict) {
    return if verdict == :won { Plan {} } else { none }
  }

  var plans = Map<Standing, Plan>()
  plans[
    Standing { mind: journey.mind(), last_kept: journey.scenes.last()?.kept else :habit }
  ] = Plan {}
  for position in journey.scenes.size..journey.wager.road.size {
    plans = one_stop_further(journey.wager, position, plans)
  }

  var wins = List<Plan>()
  for standing, plan in plans {
    if Scene(journey.wager.last_stop, standing.mind, Weather {}).choice == :change {
      wins.push(plan)
    }
  }

  wins.min_by(plan => plan.breath)
}

fn one_stop_further(
  wager: Wager,
  position: Size,
  plans: Map<Standing, Plan>,
) -> Map<Standing, Plan> {
  var further = Map<Standing, Plan>()
  for standing, plan in plans {
    for weather in every_weather {
      scene = Scene(wager.stop_at(position, standing.last_kept), standing.mind, weather)
      next = Standing { mind: scene.after, last_kept: scene.kept }
      breath = plan.breath + weather.breath()
      if further.get(next) is some(known) and known.breath <= breath { continue }
      further[next] = Plan { weathers: plan.weathers + [weather], breath }
    }
  }

  further
}

const every_weather = list_weathers()

fn list_weathers() -> List<Weather> {
  var weathers = List<Weather>()
  for gust in 0..=fiercest {
    for shade in 0..=fiercest {
      for warmth in 0..=fiercest { weathers.push(Weather { gust, shade, warmth }) }
    }
  }

  weathers
}
