// The state of play, and every way that it can change.
import ./beat { Beat }
import ./chapter { Chapter }
import ./journey { Journey, Verdict }
import ./offer { Offer }
import ./planner
import ./records { Records, Win }
import ./roads/atlas { RoadNumber }
import ./roads/progress
import ./tales/all { wagers }
import ./weather { Element, Strength, Weather }
import ./wording

pub type Play {
  pub readonly chapter: Chapter,
  pub readonly journey: Journey,
  pub readonly now: Beat = :prologue,
  // The weather that the player has called up for this stop.
  pub readonly sky: Weather = Weather {},
  pub readonly hint: Text? = none,
}
  claim identical(@journey.wager, @chapter.wager())
  // The beat agrees with how far the journey has got.
  claim match @now {
    :prologue => @journey.scenes.size == 0
    :walking => @journey.scenes.size <= @journey.wager.road.size
    :choosing => @journey.scenes.size < @journey.wager.road.size
    :lull => @journey.scenes.size == @journey.wager.road.size
    :acting | :explaining => @journey.scenes.size > 0
    :settled => 0 < @journey.scenes.size <= @journey.wager.road.size
    :judged => @journey.scenes.size == @journey.wager.road.size + 1
  }
  // The sky shows a scene's own weather while it plays, and is calm from the walk to the last stop
  // until the verdict.
  claim match @now {
    :choosing => true
    :walking => @journey.scenes.size < @journey.wager.road.size or @sky == Weather {}
    :acting | :explaining => @sky == @journey.scenes[@journey.scenes.size - 1].weather
    :prologue | :lull | :settled | :judged => @sky == Weather {}
  }
  // A hint goes when its stop is played.
  claim @hint is none
    or (@now is :walking | :choosing and @journey.scenes.size < @journey.wager.road.size)
  // Only time can move the calm scene along. The player can just watch it, or leave.
  claim every method except [end_beat] {
    if @journey.is_over() or (@now == :lull and old @now != :walking) { identical(self, old self) }
  }
  // It begins only when the walk to it has ended or been skipped.
  claim every method except [end_beat, skip] {
    if @now == :lull { identical(self, old self) }
  }

pub fn Play.new(chapter: Chapter) -> Play {
  claim result.chapter == chapter and result.now == :prologue

  Play { chapter, journey: Journey(chapter.wager()) }
}

// Plays a kept journey's weather again, and waits at the outcome of its last stop. A journey that
// has no stops, or more than its road does, gives the opening.
pub fn Play.resume(chapter: Chapter, made: [Weather]) -> Play {
  claim result.chapter == chapter
  claim if 0 < made.size <= chapter.wager().road.size {
    result.now == :settled and result.journey.scenes.map(scene => scene.weather) == made
  } else {
    result.now == :prologue
  }

  // Nothing that's in storage can skip any of the calm scene.
  claim result.journey.verdict() is none

  var journey = Journey(chapter.wager())
  if made.is_empty() or made.size > journey.wager.road.size { return Play { chapter, journey } }
  for weather in made { journey.play(weather) }

  Play { chapter, journey, now: :settled }
}

// All that has to be kept of a journey: the weather at each stop where the player let the traveler
// choose. A verdict leaves nothing to keep.
pub fn Play.weather_to_keep(self) -> List<Weather> {
  if @now == :judged { return [] }
  @journey.scenes[..min(@journey.scenes.size, @journey.wager.road.size)].map(scene => scene.weather)
}

// Until its verdict, a journey comes back with every scene that was played before the calm one, and
// so with the same beliefs, watched weather, forks and breath.
pub proof fn comes_back_as_played(left: Play) {
  spec back = Play.resume(left.chapter, left.weather_to_keep())
  spec count = if left.now == :judged {
    0
  } else {
    min(left.journey.scenes.size, left.journey.wager.road.size)
  }

  claim back.journey.scenes == left.journey.scenes[..count]
  claim back.now == (if count == 0 { :prologue } else { :settled })

  journey.weather_decides_all(left.journey, back.journey, count)
}

// The position on the road of the stop that's shown.
pub fn Play.position(self) -> Size {
  claim result == match @now {
    :prologue => 0
    :walking | :choosing => @journey.scenes.size
    :acting | :explaining | :settled => @journey.scenes.size - 1
    :lull | :judged => @journey.wager.road.size
  }

  // At the last stop the sky is calm, and the player can't change it.
  claim if result == @journey.wager.road.size { @sky.is_calm() and not @can_set_weather() }

  @journey.scenes.size - (if @now.follows_act() { 1 } else { 0 })
}

pub fn Play.can_set_weather(self) -> Bool {
  claim if @now == :choosing { result }
  claim if result { @now is :walking | :choosing }

  @now is :walking | :choosing and @journey.scenes.size < @journey.wager.road.size
}

// The verdict that may be shown. A journey has one as soon as its last scene begins.
pub fn Play.verdict(self) -> Verdict? {
  claim (result is not none) == (@now == :judged)
  claim result is none or result == @journey.verdict()

  if @now == :judged { @journey.verdict() } else { none }
}

// What the main button offers. The records and the last road only matter after a win.
pub fn Play.offer(self, records: Records, last_road: RoadNumber) -> Offer {
  // A skip is offered just when there's one to make, and nothing at all during the calm scene.
  claim result.is_skip() == @can_skip()
  claim result.is_watching()
    == (@position() == @journey.wager.road.size and @now is :lull | :acting | :explaining)

  // The player isn't asked to play a stop or to walk on until the story is waiting for that.
  claim (result == :let_choose) == (@now == :choosing)
  claim (result is :take_wager | :walk_on) == (@now is :prologue | :settled)

  // Only a win leads on to another wager.
  claim if @verdict() != some(:won) {
    result is not :next_wager(_) | :take_open_road(_) | :next_road(_)
  }

  claim if @verdict() == some(:won) {
    match @chapter {
      :tale(4) => result == :take_open_road(last_road)
      :tale(index) => result is :next_wager(next) and next == index + 1
      :road(number) => match progress.next_unwon(records, number) {
        some(next) => result == :next_road(next)
        none => result == :start_again
      }
    }
  }

  match @now {
    :prologue => :take_wager
    :walking => :skip_walk
    :choosing => :let_choose
    :lull => :watch_lull
    :acting | :explaining => if @can_skip() { :skip_act } else { :watch_act }
    :settled => :walk_on
    :judged if @verdict() != some(:won) => :start_again
    :judged => match @chapter {
      :tale(index) if index + 1 < wagers.size => :next_wager(index + 1)
      :tale(_) => :take_open_road(last_road)
      :road(number) => :next_road(progress.next_unwon(records, number) else return :start_again)
    }
  }
}

// The win that's there to be saved.
pub fn Play.win(self) -> Win? {
  claim (result is not none) == (@now == :judged and @journey.verdict() == some(:won))
  claim if result is some(win) {
    win.title == @chapter.title() and win.breath == @journey.breath()
  }

  if @verdict() == some(:won) { Win(@journey.wager.title, @journey.breath()) } else { none }
}

// Moves on from a beat whose time is up.
pub fn Play.end_beat(edit self) {
  spec is_at_end = old @journey.scenes.size >= old @journey.wager.road.size
  claim @now == match old @now {
    :walking => if is_at_end { :lull } else { :choosing }
    :lull => :acting
    :acting => :explaining
    :explaining => if old @journey.is_over() { :judged } else { :settled }
    else => old @now
  }

  claim @chapter == old @chapter and @position() == (old self).position()
  claim @journey.scenes[..old @journey.scenes.size] == old @journey.scenes
  claim if old @now == :walking { @sky == old @sky and @hint == old @hint }

  match @now {
    :walking => @now = if @can_set_weather() { :choosing } else { :lull }
    :lull => {
      @journey.play(@sky)
      @now = :acting
    }
    :acting => @now = :explaining
    :explaining => {
      @sky = Weather {}
      @now = if @journey.is_over() { :judged } else { :settled }
    }
    else => return
  }
}

// A wager is judged after a full scene of calm weather, so no beat of that scene can be skipped.
pub fn Play.can_skip(self) -> Bool {
  claim result
    == (@now == :walking
      or (@now is :acting | :explaining and @position() < @journey.wager.road.size))

  @now is :walking | :acting | :explaining and not @journey.is_over()
}

// Ends the walk, or the act and its explanation, as if their time were up.
pub fn Play.skip(edit self) {
  spec is_at_end = (old self).position() == old @journey.wager.road.size
  claim match old @now {
    :walking => identical(self, Play { ..old self, now: if is_at_end { :lull } else { :choosing } })
    :acting | :explaining if not is_at_end =>
      identical(self, Play { ..old self, now: :settled, sky: Weather {} })
    else => identical(self, old self)
  }

  // A skip plays no stop, takes no breath, stays at its stop, and brings no verdict.
  claim identical(@journey, old @journey) and @position() == (old self).position()
  claim @verdict() == (old self).verdict()

  if not @can_skip() { return }
  if @now == :acting { @end_beat() }
  @end_beat()
}

// What's left once a beat's time is up.
spec fn waited(play: Play) -> Play {
  var later = play
  later.end_beat()
  later
}

// A skip gives just what waiting would have. An act has its explanation to wait through as well.
pub proof fn skipping_is_waiting(play: Play) {
  require play.can_skip()

  spec patient = if play.now == :acting { waited(waited(play)) } else { waited(play) }
  claim identical(skipped(play), patient)
}

spec fn skipped(play: Play) -> Play {
  var later = play
  later.skip()
  later
}

pub fn Play.set_weather(edit self, element: Element, strength: Strength) {
  claim identical(self, Play { ..old self, sky: @sky })
  claim every other: Element {
    is_set = other == element and old @can_set_weather()
    @sky.strength(other) == (if is_set { strength } else { (old @sky).strength(other) })
  }

  if @can_set_weather() { @sky.set(element, strength) }
}

// Sets off for the next stop, from the opening or from an outcome.
pub fn Play.walk_on(edit self) {
  claim match old @now {
    :prologue | :settled => identical(self, Play { ..old self, now: :walking })
    else => identical(self, old self)
  }

  if @now is :prologue | :settled { @now = :walking }
}

// Plays the stop, with the weather that's on the dials.
pub fn Play.let_choose(edit self) {
  claim match old @now {
    :choosing => @now == :acting
      and @chapter == old @chapter
      and @sky == old @sky
      and @journey.scenes[..@journey.scenes.size - 1] == old @journey.scenes
    else => identical(self, old self)
  }

  if @now != :choosing { return }
  @journey.play(@sky)
  @hint = none
  @now = :acting
}

// Goes from the verdict back to the opening.
pub fn Play.start_again(edit self) {
  claim match old @now {
    :judged => @now == :prologue and @chapter == old @chapter
    else => identical(self, old self)
  }

  if @now == :judged { self = Play(@chapter) }
}

// Takes back the last weather that the player made, and leaves it on the dials to be changed.
pub fn Play.step_back(edit self) {
  spec made = (old @journey.scenes)[..min(old @journey.scenes.size, old @journey.wager.road.size)]
  claim if made.last() is some(last) {
    @now == :choosing
      and @chapter == old @chapter
      and @hint is none
      and @sky == last.weather
      and @journey.scenes == made[..made.size - 1]
  } else {
    identical(self, old self)
  }

  if @journey.scenes.is_empty() { return }
  last = min(@journey.scenes.size, @journey.wager.road.size) - 1
  @sky = @journey.scenes[last].weather
  @journey.rewind(last)
  @hint = none
  @now = :choosing
}

pub fn Play.ask_for_hint(edit self) {
  claim identical(self, Play { ..old self, hint: @hint })
  claim (@hint is not none) == @can_set_weather()

  if @can_set_weather() {
    @hint = wording.hint(planner.lightest_win(@journey).map(plan => plan.weathers[0]))
  }
}
