// A slow, plain version of README.md's rules. It reads the tales, but calls none of the game's
// rules.
import ./mind { Choice, Trait }
import ./stop { Stop }
import ./wager { Wager }
import ./weather { Weather }

// Beliefs are listed by trait, and weather as gust, shade and warmth.
pub data Walker { position: Int, beliefs: List<Int>, is_wary: [Bool; 3], kept: Choice }

pub const all_weathers: List<Weather> =
  List.filled_by(64, n => Weather { gust: n % 4, shade: n / 4 % 4, warmth: n / 16 })

pub fn notches(weather: Weather) -> Int { weather.gust + weather.shade + weather.warmth }

pub fn set_out(wager: Wager) -> Walker {
  beliefs = Trait.all.map(about => Int(wager.mind.beliefs.in_trait(about)))
  Walker { position: 0, beliefs, is_wary: [false; 3], kept: :habit }
}

fn choice_at(stop: Stop, walker: Walker, push: Int) -> Choice {
  var total = walker.beliefs[Int(stop.about)] + push
  if stop.helped_by is some(other) { total += walker.beliefs[Int(other)] }
  if total > Int(stop.reluctance) { :change } else { :habit }
}

pub fn Walker.after(self, wager: Wager, weather: Weather) -> Walker {
  stop = match wager.road[@position] {
    :single(only) => only
    :fork(low, high) => if @kept == :habit { low } else { high }
  }

  strengths: [Int; 3] = [weather.gust, weather.shade, weather.warmth]
  nudges = [stop.gust, stop.shade, stop.warmth]
  var push = 0
  for i, nudge in nudges {
    if nudge?.toward == some(:change) { push += strengths[i] }
    if nudge?.toward == some(:habit) { push -= strengths[i] }
  }

  choice = choice_at(stop, self, push)
  var next = Walker { ..self, position: @position + 1 }, plainest_excuse = 0
  for i, nudge in nudges {
    var seems = strengths[i]
    if strengths[i] > 0 and nudge is some(given) and given.cover is not none { seems -= 1 }
    if strengths[i] > 0 and @is_wary[i] { seems += 1 }
    if nudge?.toward == some(choice) { plainest_excuse = max(plainest_excuse, 2 * seems) }
    next.is_wary[i] = seems > 0 or (wager.mind.memory == :long and @is_wary[i])
  }

  if stop.onlooker is some(onlooker) and onlooker.explains == choice {
    if strengths[Int(onlooker.hidden_by)] == 0 { plainest_excuse = max(plainest_excuse, 5) }
  }

  if plainest_excuse > 3 { return Walker { ..next, kept: :habit } }
  step = if choice == :change { 1 } else { -1 }
  next.beliefs[Int(stop.about)] = (@beliefs[Int(stop.about)] + step).clamp(-3, 3)
  Walker { ..next, kept: choice }
}

pub fn walk(wager: Wager, weathers: [Weather]) -> Walker {
  var walker = set_out(wager)
  for weather in weathers { walker = walker.after(wager, weather) }

  walker
}

pub fn Walker.wins(self, wager: Wager) -> Bool { choice_at(wager.last_stop, self, 0) == :change }

// Tries every weather at every stop that's left, and keeps each answer in `known`.
pub fn Walker.least_breath(self, wager: Wager, edit known: Map<Walker, Int?>) -> Int? {
  if @position == wager.road.size {
    return if @wins(wager) { 0 } else { none }
  }

  if known.get(self) is some(answer) { return answer }

  var totals = List<Int>()
  for weather in all_weathers {
    rest = @after(wager, weather).least_breath(wager, edit known) else continue
    totals.push(notches(weather) + rest)
  }

  known[self] = totals.min()
  totals.min()
}

// Whether one of the lightest wins from here has the traveler keep the change at this stop.
pub fn Walker.can_keep_change(self, wager: Wager, edit known: Map<Walker, Int?>) -> Bool {
  least = @least_breath(wager, edit known) else return false
  for weather in all_weathers {
    next = @after(wager, weather)
    rest = next.least_breath(wager, edit known) else continue
    if next.kept == :change and notches(weather) + rest == least { return true }
  }

  false
}
