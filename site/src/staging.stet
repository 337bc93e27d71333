// Decides what the picture should show at each beat of a journey.
import ./beat { Beat }
import ./cast { Gesture }
import ./journey { Journey }
import ./mind { Choice }
import ./picture/credit { Credit }
import ./picture/places { Site }
import ./picture/pose { Pose }
import ./reasons
import ./scene { Scene }
import ./weather { Weather }

// The traveler makes the gesture of the act, and then that of whichever act is kept.
pub fn traveler_pose(journey: Journey, position: Size, now: Beat) -> Pose {
  var dressed = Pose {}
  for i in 0..position {
    kept = journey.stop_at(i).act(journey.scenes[i].kept).gesture
    if kept.is_lasting() { dressed = dressed.making(kept) }
  }

  shown = shown_choice(journey, position, now.shows_outcome())
    else return Pose { ..dressed.making(Gesture.stand), pace: if now == :walking { 1 } else { 0 } }

  dressed.making(journey.stop_at(position).act(shown).gesture)
}

// The places along the road, leaving out any that's past a fork that hasn't been taken.
pub fn sites(journey: Journey, position: Size, now: Beat, sky: Weather) -> List<Site> {
  var found: List<Site> = [Site { position: -1, place: :milestone }]
  seen = now.scenes_seen(position)
  for i, known in journey.itinerary(seen) {
    stop = known else continue
    weather = journey.scenes.get(i)?.weather else (if i == position { sky } else { Weather {} })
    found.push(Site {
      position: i,
      place: stop.place,
      company: stop.company,
      is_company_pleased: shown_choice(journey, i, i < seen) == some(:change),
      onlooker: stop.onlooker?.person,
      onlooker_gone: if reasons.is_onlooker_in_sight(stop, weather) { 0 } else { 1 },
    })
  }

  found
}

fn shown_choice(journey: Journey, position: Size, is_over: Bool) -> Choice? {
  scene = try journey.scenes.get(position)
  if is_over { scene.kept } else { scene.choice }
}

pub fn credit_for(scene: Scene?, now: Beat) -> Credit? {
  if not now.shows_reason() { return none }
  scene.map(played => Credit { reason: played.reason, choice: played.choice })
}
