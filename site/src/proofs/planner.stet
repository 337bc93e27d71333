// Why the planner can keep just one plan for each standing, and miss no lighter win.
part of planner

spec fn is_accurate(journey: Journey, plan: Plan) -> Bool {
  plan.breath == breath_of(plan.weathers)
    and plan.starts_well == keeps_first_change(journey, plan.weathers)
}

// Each plan has so many weathers, and leads to the standing that it's kept under.
spec fn are_accurate(journey: Journey, count: Int, plans: Map<Standing, Plan>) -> Bool {
  every standing, plan in plans {
    plan.weathers.size == count
      and is_accurate(journey, plan)
      and standing == standing_after(journey, plan.weathers)
  }
}

// The plan is lighter, or else is as light and starts no worse.
spec fn is_as_good(plan: Plan, breath: Int, starts_well: Bool) -> Bool {
  plan.breath < breath or (plan.breath == breath and (plan.starts_well or not starts_well))
}

spec fn is_matched(
  plans: Map<Standing, Plan>,
  standing: Standing,
  breath: Int,
  starts_well: Bool,
) -> Bool {
  plans.get(standing) is some(plan) and is_as_good(plan, breath, starts_well)
}

spec fn is_covered(journey: Journey, plans: Map<Standing, Plan>, weathers: [Weather]) -> Bool {
  is_matched(
    plans,
    standing_after(journey, weathers),
    breath_of(weathers),
    keeps_first_change(journey, weathers),
  )
}

// However that many stops are played, some plan reaches the same standing at least as well.
spec fn are_lightest(journey: Journey, count: Int, plans: Map<Standing, Plan>) -> Bool {
  every weathers: List<Weather> {
    if weathers.size == count { is_covered(journey, plans, weathers) }
  }
}

// Each of these weathers has been tried as the next one after a plan.
spec fn is_extended(
  wager: Wager,
  position: Size,
  standing: Standing,
  plan: Plan,
  weathers: [Weather],
  further: Map<Standing, Plan>,
) -> Bool {
  every weather in weathers {
    next = past_stop(wager, position, standing, weather)
    starts_well = if plan.weathers.is_empty() {
      next.last_kept == :change
    } else {
      plan.starts_well
    }

    is_matched(further, next, plan.breath + weather.breath(), starts_well)
  }
}

proof fn stays_matched(
  journey: Journey,
  position: Size,
  plans: Map<Standing, Plan>,
  further: Map<Standing, Plan>,
  weathers: [Weather],
) {
  require position >= journey.scenes.size and weathers.size == position - journey.scenes.size + 1
  require are_accurate(journey, position - journey.scenes.size, plans)
  require are_lightest(journey, position - journey.scenes.size, plans)
  require every standing, plan in plans {
    is_extended(journey.wager, position, standing, plan, every_weather, further)
  }

  claim is_covered(journey, further, weathers)

  earlier = weathers[..weathers.size - 1]
  last = weathers[weathers.size - 1]
  prove is_covered(journey, plans, earlier)
  prove every_weather.has(last)
  prove breath_of(weathers) == breath_of(earlier) + last.breath()
}

proof fn stands_as_played(start: Journey, later: Journey, weathers: [Weather]) {
  spec played = start.scenes.size
  spec reached = played + weathers.size

  require identical(later.wager, start.wager) and reached <= later.scenes.size
  require later.scenes[..played] == start.scenes
  require every i in 0..weathers.size { later.scenes[played + i].weather == weathers[i] }

  claim standing_after(start, weathers)
    == if reached == 0 {
      Standing { mind: later.wager.mind, last_kept: :habit }
    } else {
      Standing { mind: later.scenes[reached - 1].after, last_kept: later.scenes[reached - 1].kept }
    }

  if weathers.size > 0 {
    stands_as_played(start, later, weathers[..weathers.size - 1])
  }
}

// What the planner counts as a win is just what the game does, when those weathers are played.
pub proof fn plans_are_judged_as_played(start: Journey, ended: Journey, weathers: [Weather]) {
  spec played = start.scenes.size

  require identical(ended.wager, start.wager) and ended.is_over()
  require played + weathers.size == ended.wager.road.size and ended.scenes[..played] == start.scenes
  require every i in 0..weathers.size { ended.scenes[played + i].weather == weathers[i] }

  claim would_win(start, weathers) == (ended.verdict() == some(:won))

  stands_as_played(start, ended, weathers)
}
