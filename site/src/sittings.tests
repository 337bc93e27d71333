// Plays the page beside a plain model, which goes by a stopwatch and knows nothing of beats.
import random
import test_tabs { BrowserTab, css, wait }
import ./chapter { Chapter }
import ./model { Walker }
import ./playing { go_to_road, is_saved, open_game, saved_wins }
import ./roads/atlas { RoadNumber }
import ./tales/all { wagers }
import ./wager { Wager }
import ./weather { Weather }

with test_tabs

// These are in milliseconds. No number of pauses ends at the same instant as a beat.
const walk_ms = 2400
const scene_ms = 4000
const verdict_ms = walk_ms + 2500 + scene_ms
const pause_ms = 1100

type Phase = at_home | arriving | leaving

data Sitting {
  chapter: Chapter = :tale(0),
  last_road: RoadNumber = 1,
  made: List<Weather> = [],
  dials: [Int; 3] = [0; 3],
  phase: Phase = :at_home,
  ms: Int = 0,
  wins: List<(Text, Int)> = [],
  // The weather that had been made in each wager, when the player last left it.
  kept: Map<Chapter, List<Weather>> = Map(),
}

fn Sitting.wager(self) -> Wager { @chapter.wager() }

fn Sitting.has_dials(self) -> Bool { @phase == :arriving and @made.size < @wager().road.size }

fn Sitting.is_in_calm(self) -> Bool {
  @phase == :arriving and not @has_dials() and @ms < verdict_ms
}

fn Sitting.is_won(self) -> Bool? {
  if @phase != :arriving or @has_dials() or @ms < verdict_ms { return none }
  model.walk(@wager(), @made).wins(@wager())
}

fn Sitting.is_at_outcome(self) -> Bool { @phase == :leaving and @ms > scene_ms }

fn Sitting.offers_skip(self) -> Bool {
  (@phase == :arriving and @ms < walk_ms) or (@phase == :leaving and @ms < scene_ms)
}

fn Sitting.start_over(edit self) {
  self = Sitting { chapter: @chapter, last_road: @last_road, wins: @wins, kept: @kept }
}

fn Sitting.open(edit self, chapter: Chapter) {
  @kept[@chapter] = if @is_won() is none { copy @made } else { [] }
  made = copy @kept.get(chapter) else []
  phase: Phase = if made.is_empty() { :at_home } else { :leaving }
  last_road = chapter.road_number() else @last_road
  self = Sitting { chapter, last_road, made, phase, ms: scene_ms + 1, wins: @wins, kept: @kept }
}

// The wager that an entry in the row stands for.
fn Sitting.entry(self, index: Int) -> Chapter {
  if index < 5 { :tale(index) } else { :road(@last_road) }
}

fn Sitting.after_win(self) -> Chapter {
  match @chapter {
    :tale(index) => @entry(index + 1)
    :road(number) => {
      var next: Int = number
      while @wins.any(win => win.0 == "Road {next}") { next = next % 500 + 1 }

      :road(next)
    }
  }
}

type Step =
  | stir(Int)
  | go_on
  | step_back
  | start_over
  | switch(Int)
  | go_to(RoadNumber)
  | reload
  | pause(times: Int)

fn Sitting.follow(edit self, step: Step) {
  match step {
    :stir(i) => if @has_dials() { @dials[i] = (@dials[i] + 1) % 4 }
    :go_on => if @is_won() is some(is_won) {
      @open(if is_won { @after_win() } else { @chapter })
    } else if @phase == :at_home or @is_at_outcome() {
      self = Sitting { ..self, phase: :arriving, ms: 0 }
    } else if @phase == :leaving {
      @ms = scene_ms + 1
    } else if @ms < walk_ms {
      @ms = walk_ms
    } else if @has_dials() {
      @made.push(Weather { gust: @dials[0], shade: @dials[1], warmth: @dials[2] })
      self = Sitting { ..self, dials: [0; 3], phase: :leaving, ms: 0 }
    }
    :step_back => if @made.pop() is some(last) {
      self = Sitting {
        ..self,
        dials: [last.gust, last.shade, last.warmth],
        phase: :arriving,
        ms: walk_ms,
      }
    }
    :start_over => @start_over()
    :switch(index) => if @entry(index) != @chapter { @open(@entry(index)) }
    :go_to(number) => if @chapter != :road(number) { @open(:road(number)) }
    :reload => @open(@chapter)
    :pause(times) => @ms += times * pause_ms
  }

  win = (copy @wager().title, @made.sum(model.notches))
  if @is_won() == some(true) and not @wins.has(win) { @wins.push(win) }
}

fn take_step(tab: BrowserTab, edit sitting: Sitting, step: Step) {
  match step {
    :stir(i) => tab.press(["g", "s", "w"][i])
    :go_on => tab.press("n")
    :step_back => tab.press("b")
    :start_over => if sitting.phase != :at_home { tab.click("Start over") }
    :switch(index) => tab.click(css("nav button:nth-child({index + 1})"))
    :go_to(number) => go_to_road(tab, "{number}")
    :reload => tab.reload()
    :pause(times) => wait(Duration.from_ms(times * pause_ms))
  }

  sitting.follow(step)
  verdict: List<Text> = match sitting.is_won() {
    some(true) => ["The wager is won"]
    some(false) => ["The wager is lost"]
    none => []
  }

  expect tab.texts(css(".verdict h2")) == verdict
  names: List<Text> = if sitting.chapter is :road(number) {
    ["The Open Road", "Road {number}"]
  } else {
    [sitting.wager().title]
  }

  expect tab.texts(css("nav [aria-current=true], .road-number")) == names
  expect tab.address() == (if sitting.chapter is :road(number) { "/?road={number}" } else { "/" })
  expect tab.is_visible("Walk on") == sitting.is_at_outcome()
  expect tab.is_visible("Skip") == sitting.offers_skip()
  (title, spent) = (sitting.wager().title, sitting.made.sum(model.notches))
  expect is_saved(tab, title, spent) == sitting.wins.has((title, spent))
  expect tab.texts(css("nav button:has(svg)"))
    == wagers.map(wager => wager.title).filter(won => sitting.wins.any(win => win.0 == won))

  // The breath counts whatever is in the sky, so it would show any weather in the last scene.
  breath = spent + sitting.dials.sum()
  expect tab.texts(css(".breath")) == ["Breath {breath}, par {sitting.wager().par}"]
}

// The next step of a player who is trying to win, and makes do if that's out of reach.
fn sensible_step(sitting: Sitting) -> Step {
  if sitting.is_in_calm() { return :pause(2) }
  if sitting.phase == :leaving and sitting.ms < scene_ms { return :pause(4) }
  if not sitting.has_dials() { return :go_on }

  var known = Map<Walker, Int?>()
  (wager, walker) = (sitting.wager(), model.walk(sitting.wager(), sitting.made))
  best = model.all_weathers.min_by(weather => {
    (walker.after(wager, weather).least_breath(wager, edit known) else 99) + model.notches(weather)
  }) else panic("there's always some weather")

  for i, strength in [best.gust, best.shade, best.warmth] {
    if sitting.dials[i] != strength { return :stir(i) }
  }

  if sitting.ms < walk_ms { :pause(3) } else { :go_on }
}

fn reach_calm(tab: BrowserTab, edit sitting: Sitting) {
  while not sitting.is_in_calm() { take_step(tab, edit sitting, sensible_step(sitting)) }
}

// The pauses end in the walk, the lull, the act, and 100 ms before the verdict. Going on skips the
// walk, so that's first left without it.
test "a calm scene that's left at any beat gives no verdict and no record" {
  set_time_limit(120s)
  tab = open_game()
  var sitting = Sitting {}
  reach_calm(tab, edit sitting)
  for step in [Step.pause(1), :stir(0), :step_back, :pause(9)] {
    take_step(tab, edit sitting, step)
  }

  for (times, exit) in [
    (1, Step.step_back),
    (3, :step_back),
    (5, :step_back),
    (8, :step_back),
    (8, :start_over),
    (8, :reload),
    (8, :switch(1)),
  ] {
    reach_calm(tab, edit sitting)
    for step in [Step.pause(times), :stir(0), :go_on, exit, :pause(9)] {
      take_step(tab, edit sitting, step)
    }
  }

  expect sitting.wins.is_empty() and saved_wins(tab).is_empty()
  reach_calm(tab, edit sitting)
  take_step(tab, edit sitting, :pause(9))
  expect saved_wins(tab) == [("The Miser", 8)]
}

// Steps that leave the journey are rare, or few journeys would reach a verdict.
fn stray_step(edit rng: random.Rng) -> Step {
  match rng.below(40) {
    0..=14 => :stir(rng.below(3))
    15..=27 => :go_on
    28..=32 => :pause(1)
    33..=36 => :step_back
    37 => :start_over
    38 => :switch(rng.below(6))
    else => :reload
  }
}

test "whatever is pressed, the verdict, the breath and the records are the model's" {
  set_time_limit(4m)
  tab = open_game()
  var rng = random.new(1), sitting = Sitting {}, verdicts = List<Bool>()
  for index in 0..=wagers.size {
    take_step(tab, edit sitting, :switch(index))
    while sitting.is_won() is none {
      step = if rng.chance(0.3) { stray_step(edit rng) } else { sensible_step(sitting) }
      take_step(tab, edit sitting, step)
    }

    verdicts.push(sitting.is_won() == some(true))
    for _ in 0..3 { take_step(tab, edit sitting, stray_step(edit rng)) }

    roads = (sitting.kept.keys() + [sitting.chapter]).filter_map(seen => seen.road_number())
    expect saved_wins(tab, roads: roads) == sitting.wins.sorted()
  }

  expect verdicts.has(false) and Set.of(sitting.wins.map(win => win.0)).size >= 2
}

// These are all Crake's, so a journey or a win that strayed from one would fit another.
test "however the player goes between a traveler's roads, each keeps its own journey and wins" {
  set_time_limit(4m)
  tab = open_game()
  moves = [Step.go_to(2), :go_to(7), :go_to(252), :switch(1), :switch(5), :reload]
  var rng = random.new(2), sitting = Sitting {}
  take_step(tab, edit sitting, :go_to(2))
  while sitting.wins.size < 2 {
    step = if rng.chance(0.2) { moves[rng.below(moves.size)] } else { sensible_step(sitting) }
    take_step(tab, edit sitting, step)
  }

  expect saved_wins(tab, roads: [2, 7, 252]) == sitting.wins.sorted()
}
