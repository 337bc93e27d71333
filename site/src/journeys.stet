// The journeys in the browser's storage, and the wager and the road that were last open. All go by
// a wager's title.
import browser
import json { Json }
import storage
import ./chapter { Chapter }
import ./roads/atlas { RoadNumber }
import ./weather { Weather }

data Kept { weathers: List<Weather> }
Kept is Json

// Play goes on if these can't be saved, so the notice is left to mean that a win wasn't.
live kept = storage.records<Kept>("journeys", shows_notice: false)
live opened = storage.records<Text>("open", shows_notice: false)

// Once the search is over, it stays as it ended until a reload.
type Search = under_way | found | refused | given_up

var search = Search.under_way

// A tab that hasn't found the remembered road goes by the last that it opened itself.
var own_road: RoadNumber = 1

// Storage that refused to be read may work later, so these stay in the tab.
var own_journeys = Map<Chapter, List<Weather>>()

pub live is_looking = @search == :under_way
pub live open_wager = remembered("wager")
pub live last_road: RoadNumber = remembered("road")?.road_number() else @own_road

task hear_answer {
  run while @is_looking

  await until not (@kept.is_loading or @opened.is_loading)
  @search = if @kept.is_unavailable or @opened.is_unavailable { :refused } else { :found }
}

task ask_before_leaving {
  run while @own_journeys.any((_, weathers) => not weathers.is_empty())

  window.on_beforeunload(leaving => leaving.prevent_default())
}

pub fn give_up() {
  if @is_looking { @search = :given_up }
}

fn are_found() -> Bool { @search == :found }

fn remembered(key: Str) -> Chapter? {
  if are_found() { Chapter.titled(try @opened.all.get(key)) } else { none }
}

pub fn weather_of(chapter: Chapter) -> List<Weather> {
  if are_found() {
    @kept.all.get(chapter.title())?.weathers else []
  } else {
    @own_journeys.get(chapter) else []
  }
}

pub fn note_open(chapter: Chapter) {
  if are_found() { write_open(chapter) } else if chapter is :road(number) { @own_road = number }
}

pub fn keep(chapter: Chapter, weathers: [Weather]) {
  if are_found() { write_journey(chapter.title(), weathers) }
  if @search == :refused { @own_journeys[chapter] = weathers }

  // Another tab may have opened another wager since this one was opened.
  note_open(chapter)
}

fn write_open(chapter: Chapter) {
  @opened.set("wager", chapter.title())
  if chapter is :road(_) { @opened.set("road", chapter.title()) }
}

// Removing a journey that has ended works even when storage is full.
fn write_journey(title: Str, weathers: [Weather]) {
  if weathers.is_empty() { @kept.remove(title) } else { @kept.set(title, Kept { weathers }) }
}
