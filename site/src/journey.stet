// A journey is one try at a wager: the scenes that have been played, from the start of the road.
import ./mind { Choice, Mind }
import ./reasons
import ./scene { Scene }
import ./stop { Stop }
import ./wager { Wager }
import ./weather { Element, Weather }

pub type Verdict = won | lost

pub type Journey { pub readonly wager: Wager, pub readonly scenes: List<Scene> }
  // There's a scene for each leg of the road, and then one more, which is always calm.
  claim @scenes.size <= @wager.road.size + 1
  claim if @scenes.size > @wager.road.size { @scenes[@wager.road.size].weather == Weather {} }
  // Nothing changes a traveler's mind between scenes.
  claim every i in 0..@scenes.size {
    @scenes[i].before == (if i == 0 { @wager.mind } else { @scenes[i - 1].after })
  }
  // Every scene went by the rules, and a fork followed the choice that was kept, not one that was
  // undone.
  claim every i in 0..@scenes.size {
    stop = @wager.stop_at(i, if i == 0 { :habit } else { @scenes[i - 1].kept })
    identical(@scenes[i], Scene(stop, @scenes[i].before, @scenes[i].weather))
  }

pub fn Journey.new(take wager: Wager) -> Journey {
  claim identical(result.wager, wager) and result.scenes.is_empty()

  Journey { wager, scenes: [] }
}

pub fn Journey.mind(self) -> read Mind {
  if @scenes.last() is some(scene) { scene.after } else { @wager.mind }
}

// The stop where a scene was played, or where the next one will be.
pub fn Journey.stop_at(self, position: Size) -> read Stop {
  require position <= @scenes.size

  @wager.stop_at(position, if position == 0 { :habit } else { @scenes[position - 1].kept })
}

// Every stop from the first to the last, for a player who has seen so many scenes to their end. It
// has none for a fork that depends on any later scene.
pub fn Journey.itinerary(self, seen: Size) -> List<Stop?> {
  require seen <= @scenes.size

  List.filled_by(@wager.road.size + 1, position => {
    if position <= seen { return some(@stop_at(position)) }
    if @wager.forks_at(position) { none } else { some(@wager.stop_at(position, :habit)) }
  })
}

pub fn Journey.is_over(self) -> Bool { @scenes.size > @wager.road.size }

// Plays the next scene. At the last stop, the player's weather is ignored.
pub fn Journey.play(edit self, weather: Weather) {
  spec played = old @scenes.size
  claim @wager == old @wager
  claim if old @is_over() { identical(self, old self) }
  claim if not old @is_over() {
    @scenes.size == played + 1 and @scenes[..played] == old @scenes
  }

  claim if played < @wager.road.size { @scenes[played].weather == weather }

  claim if not old @is_over() {
    identical(
      @scenes[played],
      Scene((old self).stop_at(played), (old self).mind(), @scenes[played].weather),
    )
  }

  // The last choice rests on the traveler's beliefs alone.
  claim if played == @wager.road.size {
    @scenes[played].choice
      == reasons.choose(@wager.last_stop, (old self).mind().beliefs, Weather {})
  }

  if @is_over() { return }
  allowed = if @scenes.size < @wager.road.size { weather } else { Weather {} }
  scene = Scene(@stop_at(@scenes.size), @mind(), allowed)
  @scenes.push(scene)
}

// Forgets every scene from a position on, so that it can be played again.
pub fn Journey.rewind(edit self, position: Size) {
  claim @wager == old @wager and @scenes == (old @scenes)[..min(position, old @scenes.size)]

  @scenes.truncate(position)
}

pub fn Journey.verdict(self) -> Verdict? {
  // There's a verdict just when the whole road has been walked, and a calm scene has followed.
  claim (result is not none) == (@scenes.size == @wager.road.size + 1)
  claim if result is some(verdict) {
    last = @scenes[@scenes.size - 1]
    last.weather.is_calm() and (verdict == :won) == (last.choice == :change)
  }

  // Whatever was played or taken back before, only the beliefs that they arrived with decide it.
  claim if result is some(verdict) {
    arrived = @scenes[@wager.road.size].before.beliefs
    (verdict == :won) == (reasons.choose(@wager.last_stop, arrived, Weather {}) == :change)
  }

  // With no onlooker at the last stop, a win is a change that they keep as their own idea.
  claim if result == some(:won) and @wager.last_stop.onlooker is none {
    last = @scenes[@wager.road.size]
    last.reason == :character and last.kept == :change
  }

  calm_scene = try @scenes.get(@wager.road.size)
  if calm_scene.choice == :change { :won } else { :lost }
}

pub fn Journey.breath(self) -> Int {
  claim result
    == @scenes.map(scene => scene.weather).sum(made => made.gust + made.shade + made.warmth)

  @scenes.sum(scene => scene.weather.breath())
}

// However a traveler has been blown about, they believe what they did at the start until they've
// taken the credit for something.
pub proof fn beliefs_need_credit(journey: Journey, count: Size) {
  require 0 < count <= journey.scenes.size
  require every i in 0..count { journey.scenes[i].reason != :character }
  claim journey.scenes[count - 1].after.beliefs == journey.wager.mind.beliefs

  if count > 1 { beliefs_need_credit(journey, count - 1) }
}

// A traveler with a long memory keeps it, and watches all day for any weather that they've noticed.
pub proof fn long_memory_lasts(journey: Journey, count: Size) {
  require journey.wager.mind.memory == :long and 0 < count <= journey.scenes.size

  spec mind = journey.scenes[count - 1].after
  claim mind.memory == :long
  claim every i in 0..count {
    every element: Element {
      if journey.scenes[i].noticed.has(:weather(element)) { mind.watching.has(element) }
    }
  }

  if count > 1 { long_memory_lasts(journey, count - 1) }
}

// Any other traveler watches only for what they noticed at the last stop.
pub proof fn short_memory_fades(journey: Journey, count: Size) {
  require journey.wager.mind.memory == :short and 0 < count <= journey.scenes.size

  spec last = journey.scenes[count - 1]
  claim last.after.memory == :short
  claim every element: Element {
    last.after.watching.has(element) == last.noticed.has(:weather(element))
  }

  if count > 1 { short_memory_fades(journey, count - 1) }
}

// Two tries at a wager go alike for as long as their weather is the same.
pub proof fn weather_decides_all(one: Journey, other: Journey, count: Size) {
  require identical(one.wager, other.wager) and count <= min(one.scenes.size, other.scenes.size)
  require every i in 0..count { one.scenes[i].weather == other.scenes[i].weather }
  claim every i in 0..count { identical(one.scenes[i], other.scenes[i]) }

  if count > 0 { weather_decides_all(one, other, count - 1) }
}
