import ./tales/coat
import ./weather { Weather }

test "a coat that's opened by choice stays open down the road" {
  var trip = Journey(coat.tale)
  trip.play(Weather { warmth: 1 })
  expect traveler_pose(trip, 0, :settled).coat_open == 1
  expect traveler_pose(trip, 1, :walking).coat_open == 1
}

test "a coat that's opened by force is closed again when the weather passes" {
  var trip = Journey(coat.tale)
  trip.play(Weather { warmth: 3 })
  expect traveler_pose(trip, 0, :explaining).coat_open == 1
  expect traveler_pose(trip, 0, :settled).coat_open == 0
  expect traveler_pose(trip, 1, :walking).coat_open == 0
}
