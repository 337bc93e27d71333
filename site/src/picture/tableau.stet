// Everything that stands on the road, and the painting of a whole frame.
import ../cast { Person }
import ./costume { Costume }
import ./credit { Credit }
import ./figure { Figure }
import ./frame { Frame }
import ./land
import ./light
import ./pen { Pen }
import ./places { Site }
import ./pose { Pose }
import ./sky

pub data Tableau {
  traveler: Person,
  pose: Pose,
  sites: List<Site>,
  credit: Credit?,
  credit_drawn: F64 = 0.0,
  is_sky_asleep: Bool,
}

// What this looks like after some seconds spent moving toward another tableau.
pub fn Tableau.toward(self, wanted: Tableau, seconds: F64) -> Tableau {
  var next = wanted
  next.pose = @pose.toward(wanted.pose, 1 - (-4 * seconds).exp())
  if wanted.credit == @credit { next.credit_drawn = min(@credit_drawn + seconds, 1.0) }
  for edit site in next.sites {
    was = @sites.first_where(
      other => other.position == site.position and other.onlooker == site.onlooker
    ) else continue
    site.onlooker_gone = min(site.onlooker_gone, was.onlooker_gone + seconds)
  }

  next
}

pub fn Tableau.paint(self, pen: Pen, frame: Frame) {
  sky.draw_sky(pen, frame)
  land.draw_land(pen, frame)
  places.draw_sites(pen, frame, @sites)
  Figure { costume: Costume.of(@traveler), pose: @pose }.draw(pen, frame)
  light.draw_light(pen, frame)
  sky.draw_faces(pen, frame, @is_sky_asleep)
  if @credit is some(given) { given.draw(pen, frame, @pose.step, @credit_drawn) }
}
