// Decides what the picture should show at each beat of a journey.
import ./beat { Beat }
import ./cast { Gesture }
import ./journey { Journey }
import ./picture/places { Site }
import ./picture/pose { Pose }

// The traveler makes the gesture of the act, and then that of whichever act is kept.
pub fn traveler_pose(trip: Journey, position: Size, now: Beat) -> Pose {
  var dressed = Pose {}
  for i in 0..position {
    dressed = dressed.making(trip.stop_at(i).act(trip.scenes[i].kept).gesture)
  }

  scene = trip.scenes.get(position)
    else return Pose { ..dressed.making(Gesture.stand), pace: if now == :walking { 1 } else { 0 } }

  shown = if now.shows_outcome() { scene.kept } else { scene.choice }
  dressed.making(trip.stop_at(position).act(shown).gesture)
}

// The places along the road, leaving out any that's past a fork that hasn't been taken.
pub fn sites(trip: Journey) -> List<Site> {
  var found: List<Site> = [Site { position: -1, place: :milestone }]
  for position, stop in trip.itinerary() {
    if stop is some(known) { found.push(Site { position, place: known.place }) }
  }

  found
}
