// The journeys in the browser's storage, and the wager and the road that were last open. All go by
// a wager's title.
import json { Json }
import storage
import ./chapter { Chapter }
import ./roads/atlas { RoadNumber }
import ./weather { Weather }

data Kept { weathers: List<Weather> }
Kept is Json

// Play goes on if these can't be saved, so the notice is left to mean that a win wasn't.
live kept = storage.records<Kept>("journeys", shows_notice: false)
live opened = storage.records<Text>("open", shows_notice: false)

pub live is_loading = @kept.is_loading or @opened.is_loading
pub live open_wager = remembered("wager")
pub live last_road: RoadNumber = remembered("road")?.road_number() else 1

fn remembered(key: Str) -> Chapter? { Chapter.titled(try @opened.all.get(key)) }

pub fn weather_of(wager: Chapter) -> List<Weather> {
  @kept.all.get(wager.title())?.weathers else []
}

pub fn note_open(wager: Chapter) { write_open(wager) }

pub fn keep(wager: Chapter, weathers: [Weather]) {
  write_journey(wager.title(), weathers)

  // Another tab may have opened another wager since this one was opened.
  note_open(wager)
}

pub fn are_found() -> Bool { not @is_loading }

fn write_open(wager: Chapter) {
  @opened.set("wager", wager.title())
  if wager is :road(_) { @opened.set("road", wager.title()) }
}

// Removing a journey that has ended works even when storage is full.
fn write_journey(title: Str, weathers: [Weather]) {
  if weathers.is_empty() { @kept.remove(title) } else { @kept.set(title, Kept { weathers }) }
}
