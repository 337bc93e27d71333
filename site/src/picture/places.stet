// Puts each place beside the road.
import ../cast { Person, Place }
import ./buildings
import ./countryside
import ./frame { Frame, stop_spacing }
import ./land
import ./pen { Pen }
import ./people
import ./workplaces

// A place, its position among the stops, and whoever is there.
pub data Site {
  position: Int,
  place: Place,
  company: Person? = none,
  is_company_pleased: Bool = false,
  onlooker: Person? = none,
  // This goes from 0 to 1 as the onlooker leaves.
  onlooker_gone: F64 = 0.0,
}

pub fn Site.x(self, frame: Frame) -> F64 { F64(@position) * stop_spacing - frame.distance }

pub fn draw_sites(pen: Pen, frame: Frame, sites: [Site]) {
  for site in sites {
    x = site.x(frame)
    if x.abs() > frame.bounds.right + stop_spacing * 0.6 { continue }
    pen.at(x, 0, () => {
      draw_place(pen, frame, site.place)
      if site.onlooker is some(person) {
        people.draw_onlooker(pen, frame, person, site.onlooker_gone)
      }

      if site.company is some(person) {
        people.draw_company(pen, frame, person, site.is_company_pleased)
      }
    })
  }

  land.draw_verge(pen, frame, x => {
    not sites.any(
      site => site.place == :bridge and (site.x(frame) - x).abs() < countryside.river_reach + 10
    )
  })
}

fn draw_place(pen: Pen, frame: Frame, place: Place) {
  match place {
    :milestone => countryside.draw_milestone(pen, frame)
    :hayfield => countryside.draw_hayfield(pen, frame)
    :orchard => countryside.draw_orchard(pen, frame)
    :bridge => countryside.draw_bridge(pen, frame)
    :chapel => buildings.draw_chapel(pen, frame)
    :well => buildings.draw_well(pen, frame)
    :crossroads => countryside.draw_crossroads(pen, frame)
    :wood => countryside.draw_wood(pen, frame)
    :hilltop => buildings.draw_hilltop(pen, frame)
    :forge => workplaces.draw_forge(pen, frame)
    :mill => workplaces.draw_mill(pen, frame)
    :fair => workplaces.draw_fair(pen, frame)
    :inn => buildings.draw_inn(pen, frame)
  }
}
