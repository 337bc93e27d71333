// The kept journeys, and the wager and the road that were last open. In the browser's storage, all
// go by a wager's title.
import browser
import json { Json }
import storage
import ./chapter { Chapter }
import ./roads/atlas { RoadNumber }
import ./weather { Weather }

// Where something is both written and read. The tab's shelf lasts until a reload.
type Shelf = browser | tab | nowhere

// How the search for what's kept has gone, and so which shelf the page uses for the journeys, and
// which for what was last open. Once the search is over, it stays as it ended until a reload.
table Search | journeys: Shelf | last_open: Shelf {
  under_way  | :nowhere        | :nowhere
  found      | :browser        | :browser
  // Storage that refused to be read may work later, and mustn't then be saved over.
  refused    | :tab            | :tab
  given_up   | :nowhere        | :tab
}

// Only a page that has found what's kept goes to the browser's storage for it.
claim every search: Search {
  (search.journeys == :browser) == (search == :found)
    and (search.last_open == :browser) == (search == :found)
}

var search = Search.under_way

data Kept { weathers: List<Weather> }
Kept is Json

// Play goes on if these can't be saved, so the notice is left to mean that a win wasn't.
live kept = storage.records<Kept>("journeys", shows_notice: false)
live opened = storage.records<Text>("open", shows_notice: false)

var kept_in_tab = Map<Chapter, List<Weather>>()
var opened_in_tab = Map<Text, Chapter>()

pub live is_looking = @search == :under_way
pub live has_answer = not (@kept.is_loading or @opened.is_loading)
pub live last_wager: Chapter = remembered("wager") else :tale(0)
pub live last_road: RoadNumber = remembered("road")?.road_number() else 1

task ask_before_leaving {
  run while @kept_in_tab.any((_, weathers) => not weathers.is_empty())

  window.on_beforeunload(leaving => leaving.prevent_default())
}

pub fn end_search() {
  if not @is_looking { return }
  @search = if not @has_answer {
    :given_up
  } else if @kept.is_unavailable or @opened.is_unavailable {
    :refused
  } else {
    :found
  }
}

fn journeys_shelf() -> Shelf { @search.journeys }

fn last_open_shelf() -> Shelf { @search.last_open }

pub fn weather_of(chapter: Chapter) -> List<Weather> {
  match journeys_shelf() {
    :browser => @kept.all.get(chapter.title())?.weathers else []
    :tab => @kept_in_tab.get(chapter) else []
    :nowhere => []
  }
}

pub fn keep(chapter: Chapter, weathers: [Weather]) {
  match journeys_shelf() {
    :browser => write_journey(chapter.title(), weathers)
    :tab => @kept_in_tab[chapter] = weathers
    :nowhere => return
  }
}

fn remembered(key: Str) -> Chapter? {
  match last_open_shelf() {
    :browser => Chapter.titled(try @opened.all.get(key))
    :tab => @opened_in_tab.get(key)
    :nowhere => none
  }
}

fn remember(key: Str, chapter: Chapter) {
  match last_open_shelf() {
    :browser => write_open(key, chapter.title())
    :tab => @opened_in_tab[key] = chapter
    :nowhere => return
  }
}

pub fn note_open(chapter: Chapter) {
  remember("wager", chapter)
  if chapter is :road(_) { remember("road", chapter) }
}

fn write_open(key: Str, title: Str) { @opened.set(key, title) }

// Removing a journey that has ended works even when storage is full.
fn write_journey(title: Str, weathers: [Weather]) {
  if weathers.is_empty() { @kept.remove(title) } else { @kept.set(title, Kept { weathers }) }
}
