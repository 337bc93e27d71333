import ./model
import ./roads/atlas { RoadNumber }
import ./tales/all { wagers }
import ./tales/coat
import ./tales/miser
import ./tales/runaway

test "a coat that's opened by choice stays open down the road" {
  var trip = Journey(coat.tale)
  trip.play(Weather { warmth: 1 })
  expect traveler_pose(trip, 0, :settled).coat_open == 1
  expect traveler_pose(trip, 1, :walking).coat_open == 1
}

test "a coat that's opened by force is closed again when the weather passes" {
  var trip = Journey(coat.tale)
  trip.play(Weather { warmth: 3 })
  expect traveler_pose(trip, 0, :explaining).coat_open == 1
  expect traveler_pose(trip, 0, :settled).coat_open == 0
  expect traveler_pose(trip, 1, :walking).coat_open == 0
}

test "an onlooker leaves as soon as the weather hides them, and doesn't come back" {
  var trip = Journey(miser.tale)
  trip.play(Weather {})
  expect sites(trip, 1, :choosing, Weather { shade: 3 })[2].onlooker_gone == 0
  expect sites(trip, 1, :choosing, Weather { gust: 1 })[2].onlooker_gone == 1
  trip.play(Weather { gust: 1 })
  expect sites(trip, 1, :settled, Weather {})[2].onlooker_gone == 1
}

test "the boy is pleased with an apple until it's taken back" {
  var trip = Journey(miser.tale)
  trip.play(Weather { gust: 3 })
  expect sites(trip, 0, :explaining, Weather {})[1].is_company_pleased
  expect not sites(trip, 0, :settled, Weather {})[1].is_company_pleased
}

test "the picture keeps a fork's secret until the scene before it is over" {
  var trip = Journey(runaway.tale)
  trip.play(Weather { gust: 3 })
  for now in [Beat.acting, :explaining] {
    expect not sites(trip, 0, now, Weather { gust: 3 }).any(site => site.place == :wood)
  }

  expect sites(trip, 0, :settled, Weather {}).any(site => site.place == :wood)
}

// What the picture shows of a scene, apart from its weather and the credit.
fn staged(trip: Journey, position: Size, now: Beat) -> (Pose, List<Site>) {
  shown = sites(trip, position, now, Weather {}).map(site => Site { ..site, onlooker_gone: 0 })
  (traveler_pose(trip, position, now), shown)
}

test "until a scene is over, an act looks the same whatever will come of it" (
  earlier: [Weather; 5],
  number: RoadNumber,
) {
  for wager in wagers + [atlas.road(number)] {
    var trip = Journey(wager)
    for position in 0..wager.road.size {
      var looks = Map<(Choice, Beat), (Pose, List<Site>)>()
      for weather in model.all_weathers {
        trip.play(weather)
        for now in [Beat.acting, :explaining] {
          look = staged(trip, position, now)
          expect looks.get_or_insert((trip.scenes[position].choice, now), look) == look
        }

        trip.rewind(position)
      }

      trip.play(earlier[position])
    }
  }
}
