// Names each wager that can be played: one of the five tales, or a numbered road.
import ./roads/atlas { RoadNumber }
import ./tales/all { wagers }
import ./wager { Wager }

pub type TaleIndex = Int where 0 <= it < 5

pub type Chapter = tale(TaleIndex) | road(RoadNumber)

pub fn Chapter.wager(self) -> Wager {
  claim result.title == @title()

  match self {
    :tale(index) => wagers[index]
    :road(number) => atlas.road(number)
  }
}

// Wins and journeys are saved under this.
pub fn Chapter.title(self) -> Text {
  match self {
    :tale(index) => wagers[index].title
    :road(number) => atlas.title(number)
  }
}

pub fn Chapter.road_number(self) -> RoadNumber? {
  if self is :road(number) { number } else { none }
}

const chapters: List<Chapter> = List.filled_by(wagers.size, index => Chapter.tale(index))
  + atlas.numbers.map(number => Chapter.road(number))

pub fn Chapter.titled(title: Str) -> Chapter? {
  claim result is none or (result is some(found) and found.title() == title)

  chapters.first_where(chapter => chapter.title() == title)
}

const titles_differ: Bool = Set.of(chapters.map(chapter => chapter.title())).size == 505

// Two wagers with the same title would share a record and a kept journey.
pub proof fn no_two_wagers_share_a_title() { claim titles_differ }
