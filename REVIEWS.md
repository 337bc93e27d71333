# Reviews

## 2027-01-09, at 3eb9bd1

One bug was found.

### On a touch screen, a tap on "Skip" can play the stop, or walk on past an outcome

**Input.** In a fresh browser with a touch screen, open The Coat and tap "Take the wager". After 2.3
seconds, while the button still reads "Skip", put a finger on it. Lift it 0.2 seconds later.

    stet eval site/src/app.stet <<'END'
    tab = open_blank_tab(); tab.add_touch_screen(); tab.visit("/"); tab.set_frame_rate(2); tab.tap("Take the wager"); wait(2300ms); tab.finger_down("Skip", 20, 10); wait(200ms); tab.finger_up(); wait(5s); tab.texts(css(".story h2, .outcome, #go-on"))
    END

**Right answer.** Barnaby waits at the hayfield, with "Let Barnaby choose" and nothing to step back.
README.md says that a press that begins on "Skip" can only skip, even if it's held until the wait is
over. TICKET.md says that a skip never plays a stop, or passes an outcome that waits for "Walk on".
The same press with a mouse gives that answer.

**What it did.** It played the hayfield with no weather: "Barnaby takes the credit, and moves a step
toward “Buttoned up.”" That leaves three steps of belief to go in two stops, so the wager is lost
unless the player steps back. The stop is also saved, and comes back after a reload.

The end of an act does the same. Make fierce warmth at the hayfield, tap "Let Barnaby choose", touch
"Skip" after 3.9 seconds, and lift 0.2 seconds later. The page should wait at the outcome. It went on
toward the old bridge, so the outcome showed for only about a tenth of a second.

Both were seen in the built page, with Chromium's touch emulation. No real phone was tried.

### For the owner to decide

These could hurt a player, but break no written rule.

- **A skip that comes a moment late plays the stop.** Press N 2.5 seconds into a walk, just after it
  has ended, and the traveler chooses with whatever is on the dials. Step back undoes it.
- **So does a third quick click.** Click "Take the wager" and at once double click "Skip", so that the
  browser counts three clicks in a row. The third lets Barnaby choose.
- **A double click on "Let Barnaby choose" skips the act**, and one on "Take the wager" skips the walk.
- **A win that couldn't be saved isn't tried again.** With storage full, the page gives a notice and
  shows the feather. There was then room again, and a later stop was saved, but a reload lost the win.
  If storage never answers, there's no notice at all. In both cases the browser asks before a reload.
- **A journey that couldn't be saved gets no notice,** as README.md says. After the browser's
  question, a reload goes back to the last stop that was saved.
- **The calm scene can't be skipped,** though the ticket puts "Skip" wherever the button read
  "Watching…". README.md already asks about this.

### What else was tried

All of this was in the built page, in Chromium, and none of it showed a bug.

- The five wagers and all 500 roads were each played twice on a faster clock, with random skips: once
  with random weather, and once by the hints. Every stop, thought, verdict and breath agreed with a
  separate model of README.md's rules. The hints always won at par, and all 500 feathers were there
  after a reload.
- Skipping with a held mouse, held Enter, a double tap, N while a dial has the focus, and keys behind
  the guide.
- A worse win after a better one, a reload and a step back in the calm scene, stepping back to the
  first stop, two tabs on one wager, the browser's Back, and storage that's refused.
- Odd road numbers, typed and in the address: zeros, signs, spaces, empty, repeated and badly escaped.
- The layout at 1280 by 720, 360 by 640 and 667 by 375.
