// Time stands still for a player who is reading the guide, or is in another tab.
import random
import test_tabs { BrowserTab, becomes_true, css, wait }
import ./playing { is_saved, make_weather, open_game, play_stops }
import ./winning

with test_tabs

type Absence = guide | hidden_tab

fn leave(tab: BrowserTab, absence: Absence) {
  if absence == :guide { tab.click("How to play") } else { tab.hide() }
}

fn come_back(tab: BrowserTab, absence: Absence) {
  if absence == :guide { tab.click("Back to the road") } else { tab.show() }
}

fn is_judged(tab: BrowserTab) -> Bool { tab.count(css(".verdict")) > 0 }

test "the calm scene waits behind the guide, and in a hidden tab" {
  set_time_limit(120s)
  absence = each(Absence.guide, Absence.hidden_tab)
  tab = open_game()
  play_stops(tab, winning.coat)

  tab.click("Walk on")
  wait(3s)
  leave(tab, absence)
  wait(20s)
  expect not is_saved(tab, "The Coat", 4) and not is_judged(tab)

  come_back(tab, absence)
  wait(5s)
  expect not is_saved(tab, "The Coat", 4) and not is_judged(tab)
  wait(2s)
  expect is_saved(tab, "The Coat", 4) and is_judged(tab)
  expect tab.texts(css(".score")) == ["4 breaths: the lightest touch there is."]
}

// This is different at each beat.
fn telling(tab: BrowserTab) -> List<Text> { tab.texts(css(".story, .mind, .verdict h2, #go-on")) }

// Interrupts a beat that has just begun, and then watches it until it ends.
fn interrupt(tab: BrowserTab, length: Duration, absences: [Absence], edit rng: random.Rng) {
  shown = telling(tab)
  after = Duration.from_ms(rng.below(length.ms() - 100))
  wait(after)
  for absence in absences { leave(tab, absence) }

  for absence in absences.reversed() {
    wait(3s)
    expect telling(tab) == shown and not is_saved(tab, "The Coat", 4)
    come_back(tab, absence)
  }

  wait(length - after - 50ms)
  expect telling(tab) == shown and not is_saved(tab, "The Coat", 4)
  expect becomes_true(after + 100ms, () => telling(tab) != shown)
}

test "no beat ends while the player is away, and each still gets the time that it had left" {
  set_time_limit(4m)
  ways: List<List<Absence>> = [[:guide], [:hidden_tab], [:guide, :hidden_tab]]
  way = each(0..ways.size)
  (tab, absences) = (open_game(), ways[way])
  var rng = random.new(way)
  for weather in winning.coat {
    tab.click(css("#go-on"))
    interrupt(tab, 2400ms, absences, edit rng)
    make_weather(tab, weather)
    tab.click("Let Barnaby choose")
    for length in [1500ms, 2500ms] { interrupt(tab, length, absences, edit rng) }
  }

  tab.click("Walk on")
  for length in [2400ms, 2500ms, 1500ms, 2500ms] { interrupt(tab, length, absences, edit rng) }

  expect tab.is_visible("The wager is won") and is_saved(tab, "The Coat", 4)
}
