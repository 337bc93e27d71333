// Time stands still for a player who is reading the guide, or is in another tab.
import test_tabs { BrowserTab, css, wait }
import ./playing { is_saved, light_coat, open_game, play_stop, walk_on }

with test_tabs

type Absence = guide | hidden_tab

fn leave(tab: BrowserTab, absence: Absence) {
  if absence == :guide { tab.click("How to play") } else { tab.hide() }
}

fn come_back(tab: BrowserTab, absence: Absence) {
  if absence == :guide { tab.click("Back to the road") } else { tab.show() }
}

fn is_judged(tab: BrowserTab) -> Bool { tab.count(css(".verdict")) > 0 }

test "the calm scene waits behind the guide, and in a hidden tab" {
  set_time_limit(120s)
  absence = each(Absence.guide, Absence.hidden_tab)
  tab = open_game()
  for buttons in light_coat {
    walk_on(tab)
    play_stop(tab, buttons)
  }

  tab.click("Walk on")
  wait(3s)
  leave(tab, absence)
  wait(20s)
  expect not is_saved(tab, "The Coat", 4) and not is_judged(tab)

  come_back(tab, absence)
  wait(5s)
  expect not is_saved(tab, "The Coat", 4) and not is_judged(tab)
  wait(2s)
  expect is_saved(tab, "The Coat", 4) and is_judged(tab)
  expect tab.texts(css(".score")) == ["4 breaths: the lightest touch there is."]
}
