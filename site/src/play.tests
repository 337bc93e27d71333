import ./hints { weather_in }
import ./model { Walker }
import ./roads/atlas { RoadNumber }
import ./winning

// Plays a stop that the traveler is walking to or waiting at, and sets off for the next.
fn pass_stop(edit play: Play, weather: Weather) {
  play.end_beat()
  for element in Element.all { play.set_weather(element, weather.strength(element)) }

  play.let_choose()
  play.end_beat()
  play.end_beat()
  play.walk_on()
}

fn walked(chapter: Chapter, weathers: [Weather]) -> Play {
  var play = Play(chapter)
  play.walk_on()
  for weather in weathers { pass_stop(edit play, weather) }

  play
}

test "a win is neither shown nor saved until each beat of the calm scene has ended" {
  var play = walked(:tale(0), winning.coat)
  for expected in [Beat.walking, :lull, :acting, :explaining] {
    play.set_weather(:gust, 3)
    play.walk_on()
    play.let_choose()
    play.start_again()
    expect play.now == expected and play.sky.is_calm()
    expect play.verdict() is none and play.win() is none
    play.end_beat()
  }

  expect play.verdict() == some(:won) and play.win() == some(Win("The Coat", 4))
}

test "the walk to the calm scene can be skipped, but none of the scene itself" {
  var play = walked(:tale(0), winning.coat)
  for expected in [Beat.lull, :acting, :explaining, :judged] {
    play.skip()
    expect play.now == expected and not play.can_skip()
    play.end_beat()
  }
}

test "each beat has its offer, from the walk to the last stop with weather until the next wager" {
  var play = walked(:tale(0), winning.coat[..2])
  play.set_weather(:shade, 2)
  for expected in [
    Offer.skip_walk, :let_choose, :skip_act, :skip_act, :walk_on, :skip_walk, :watch_lull,
    :watch_act, :watch_act, :next_wager(1),
  ] {
    expect play.offer(Records(), 1) == expected
    match expected {
      :let_choose => play.let_choose()
      :walk_on => play.walk_on()
      else => play.end_beat()
    }
  }
}

// Lets time pass until the story waits for the player, or the calm scene begins.
fn wait_out(edit play: Play) {
  while play.now != :lull and beat.length(play.now) is not none { play.end_beat() }
}

test "a skip gives just what waiting would have, and another straight after it does nothing" (
  stops: [(Weather, Bool); 5],
  number: RoadNumber,
) {
  for chapter in List.filled_by(5, index => Chapter.tale(index)) + [:road(number)] {
    var hasty = walked(chapter, []), patient = walked(chapter, [])
    for (weather, sees_act) in stops[..chapter.wager().road.size] {
      for element in Element.all {
        hasty.set_weather(element, weather.strength(element))
        patient.set_weather(element, weather.strength(element))
      }

      for is_walk in [true, false] {
        if sees_act and not is_walk { hasty.end_beat() }
        wait_out(edit patient)
        for _ in 0..2 {
          hasty.skip()
          expect hasty == patient
        }

        if is_walk {
          hasty.let_choose()
          patient.let_choose()
        } else {
          hasty.walk_on()
          patient.walk_on()
        }
      }
    }
  }
}

test "a calm scene that's stepped out of has to be played again from its start" {
  var play = walked(:tale(0), winning.coat)
  for _ in 0..3 { play.end_beat() }

  play.step_back()
  play.end_beat()
  expect play.now == :choosing and play.position() == 2 and play.sky == Weather { shade: 2 }
  expect play.verdict() is none and play.journey.verdict() is none
}

test "a journey that's left at any beat of the calm scene comes back at the stop before it" {
  var play = walked(:tale(0), winning.coat)
  for _ in 0..4 {
    back = Play.resume(:tale(0), play.weather_to_keep())
    expect back.now == :settled and back.position() == 2 and back.journey.breath() == 4
    play.end_beat()
  }

  expect play.now == :judged and play.weather_to_keep().is_empty()
  play.step_back()
  expect play.weather_to_keep() == winning.coat[..2]
}

test "a kept journey with no stops, or with one too many, gives the opening" {
  expect Play.resume(:tale(0), []) == Play(:tale(0))
  expect Play.resume(:tale(0), winning.coat + [Weather {}]) == Play(:tale(0))
  expect Play.resume(:tale(1), winning.coat + [Weather {}]).now == :settled
}

test "a win on a road is that road's, and its journey comes back on that road" {
  plan = planner.lightest_win(Journey(atlas.road(37))) else panic("every road can be won")
  var play = walked(:road(37), plan.weathers)
  expect Play.resume(:road(37), play.weather_to_keep()).journey == play.journey
  for _ in 0..4 { play.end_beat() }

  expect play.win() == some(Win("Road 37", atlas.par(37)))
}

type Move = follow_hint | blunder(Weather) | step_back

test "after any blunders, the words of the hints lead to the lightest win that's left" (
  moves: List<Move>,
  number: RoadNumber,
) {
  for chapter in List.filled_by(5, index => Chapter.tale(index)) + [:road(number)] {
    wager = chapter.wager()
    var play = walked(chapter, []), made = List<Weather>(), known = Map<Walker, Int?>()
    for move in moves + List.filled(wager.road.size, Move.follow_hint) {
      if move == :step_back {
        play.step_back()
        _ = made.pop()
      } else if made.size < wager.road.size {
        expect play.hint is none
        play.ask_for_hint()
        hint = copy play.hint else panic("there's a hint at every stop but the last")
        walker = model.walk(wager, made)
        least = walker.least_breath(wager, edit known)
        expect hint.starts_with("The wager can’t be won") == (least is none)
        advised = weather_in(hint)
        rest = walker.after(wager, advised).least_breath(wager, edit known)
        expect rest.map(breath => breath + model.notches(advised)) == least

        weather = if move is :blunder(wrong) { wrong } else { advised }
        pass_stop(edit play, weather)
        made.push(weather)
      }
    }

    for _ in 0..4 { play.end_beat() }

    expect play.verdict() == some(if model.walk(wager, made).wins(wager) { :won } else { :lost })
    expect play.journey.breath() == made.sum(model.notches)
  }
}
