import ./model
import ./roads/atlas { RoadNumber }
import ./tales/all { wagers }
import ./tales/coat
import ./tales/miser
import ./tales/runaway

test "a coat that's opened by choice stays open down the road" {
  var journey = Journey(coat.tale)
  journey.play(Weather { warmth: 1 })
  expect traveler_pose(journey, 0, :settled).coat_open == 1
  expect traveler_pose(journey, 1, :walking).coat_open == 1
}

test "a coat that's opened by force is closed again when the weather passes" {
  var journey = Journey(coat.tale)
  journey.play(Weather { warmth: 3 })
  expect traveler_pose(journey, 0, :explaining).coat_open == 1
  expect traveler_pose(journey, 0, :settled).coat_open == 0
  expect traveler_pose(journey, 1, :walking).coat_open == 0
}

test "an onlooker leaves as soon as the weather hides them, and doesn't come back" {
  var journey = Journey(miser.tale)
  journey.play(Weather {})
  expect sites(journey, 1, :choosing, Weather { shade: 3 })[2].onlooker_gone == 0
  expect sites(journey, 1, :choosing, Weather { gust: 1 })[2].onlooker_gone == 1
  journey.play(Weather { gust: 1 })
  expect sites(journey, 1, :settled, Weather {})[2].onlooker_gone == 1
}

test "the boy is pleased with an apple until it's taken back" {
  var journey = Journey(miser.tale)
  journey.play(Weather { gust: 3 })
  expect sites(journey, 0, :explaining, Weather {})[1].is_company_pleased
  expect not sites(journey, 0, :settled, Weather {})[1].is_company_pleased
}

test "the picture keeps a fork's secret until the scene before it is over" {
  var journey = Journey(runaway.tale)
  journey.play(Weather { gust: 3 })
  for now in [Beat.acting, :explaining] {
    expect not sites(journey, 0, now, Weather { gust: 3 }).any(site => site.place == :wood)
  }

  expect sites(journey, 0, :settled, Weather {}).any(site => site.place == :wood)
}

// What the picture shows of a scene, apart from its weather and the credit.
fn staged(journey: Journey, position: Size, now: Beat) -> (Pose, List<Site>) {
  shown = sites(journey, position, now, Weather {}).map(site => Site { ..site, onlooker_gone: 0 })
  (traveler_pose(journey, position, now), shown)
}

test "until a scene is over, an act looks the same whatever will come of it" (
  earlier: [Weather; 5],
  number: RoadNumber,
) {
  for wager in wagers + [atlas.road(number)] {
    var journey = Journey(wager)
    for position in 0..wager.road.size {
      var looks = Map<(Choice, Beat), (Pose, List<Site>)>()
      for weather in model.all_weathers {
        journey.play(weather)
        for now in [Beat.acting, :explaining] {
          look = staged(journey, position, now)
          expect looks.get_or_insert((journey.scenes[position].choice, now), look) == look
        }

        journey.rewind(position)
      }

      journey.play(earlier[position])
    }
  }
}
