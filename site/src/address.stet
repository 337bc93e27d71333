// The page's address, which names the road that's open so that it can be shared.
import router
import ./chapter { Chapter }
import ./roads/atlas

pub fn road() -> Chapter? { :road(try atlas.read_number(try router.query("road"))) }

pub fn has_bad_number() -> Bool { router.query("road") is not none and road() is none }

pub fn show(open: Chapter) {
  if open is :road(number) {
    router.replace("?road={number}")
  } else if router.query("road") is not none {
    router.replace(Href.on_this_site(router.url.cut('?').0) else "/")
  }
}
