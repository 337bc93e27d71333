# Reviews

## 2027-01-09, at 3eb9bd1

One bug was found.

### On a touch screen, a tap on "Skip" can play the stop, or walk on past an outcome

**Input.** In a fresh browser with a touch screen, open The Coat and tap "Take the wager". After 2.3
seconds, while the button still reads "Skip", put a finger on it. Lift it 0.2 seconds later.

    stet eval site/src/app.stet <<'END'
    tab = open_blank_tab(); tab.add_touch_screen(); tab.visit("/"); tab.set_frame_rate(2); tab.tap("Take the wager"); wait(2300ms); tab.finger_down("Skip", 20, 10); wait(200ms); tab.finger_up(); wait(5s); tab.texts(css(".story h2, .outcome, #go-on"))
    END

**Right answer.** Barnaby waits at the hayfield, with "Let Barnaby choose" and nothing to step back.
README.md says that a press that begins on "Skip" can only skip, even if it's held until the wait is
over. TICKET.md says that a skip never plays a stop, or passes an outcome that waits for "Walk on".
The same press with a mouse gives that answer.

**What it did.** It played the hayfield with no weather: "Barnaby takes the credit, and moves a step
toward “Buttoned up.”" That leaves three steps of belief to go in two stops, so the wager is lost
unless the player steps back. The stop is also saved, and comes back after a reload.

The end of an act does the same. Make fierce warmth at the hayfield, tap "Let Barnaby choose", touch
"Skip" after 3.9 seconds, and lift 0.2 seconds later. The page should wait at the outcome. It went on
toward the old bridge, so the outcome showed for only about a tenth of a second.

Both were seen in the built page, with Chromium's touch emulation. No real phone was tried.

### For the owner to decide

These could hurt a player, but break no written rule.

- **A skip that comes a moment late plays the stop.** Press N 2.5 seconds into a walk, just after it
  has ended, and the traveler chooses with whatever is on the dials. Step back undoes it.
- **So does a third quick click.** Click "Take the wager" and at once double click "Skip", so that the
  browser counts three clicks in a row. The third lets Barnaby choose.
- **A double click on "Let Barnaby choose" skips the act**, and one on "Take the wager" skips the walk.
- **A win that couldn't be saved isn't tried again.** With storage full, the page gives a notice and
  shows the feather. There was then room again, and a later stop was saved, but a reload lost the win.
  If storage never answers, there's no notice at all. In both cases the browser asks before a reload.
- **A journey that couldn't be saved gets no notice,** as README.md says. After the browser's
  question, a reload goes back to the last stop that was saved.
- **The calm scene can't be skipped,** though the ticket puts "Skip" wherever the button read
  "Watching…". README.md already asks about this.

### What else was tried

All of this was in the built page, in Chromium, and none of it showed a bug.

- The five wagers and all 500 roads were each played twice on a faster clock, with random skips: once
  with random weather, and once by the hints. Every stop, thought, verdict and breath agreed with a
  separate model of README.md's rules. The hints always won at par, and all 500 feathers were there
  after a reload.
- Skipping with a held mouse, held Enter, a double tap, N while a dial has the focus, and keys behind
  the guide.
- A worse win after a better one, a reload and a step back in the calm scene, stepping back to the
  first stop, two tabs on one wager, the browser's Back, and storage that's refused.
- Odd road numbers, typed and in the address: zeros, signs, spaces, empty, repeated and badly escaped.
- The layout at 1280 by 720, 360 by 640 and 667 by 375.

## 2027-01-09, at 74998c9

This review looked where the one above didn't, at the same code. It found two more bugs, both in the
built page in Chromium. Neither is likely to be met often.

### While storage is slow to answer, kept journeys look gone, and play overwrites them

**Input.** Go to road 37. Then play three stops of The Miser: gentle gust with gentle warmth; gentle
gust with firm shade; gentle gust with gentle warmth. Open the game in a second tab, and run this in
its console, which keeps storage busy for 20 seconds:

    indexedDB.open("stet-files/").onsuccess = e => { const files = e.target.result.transaction("files", "readwrite").objectStore("files"), end = Date.now() + 20000, hold = () => { if (Date.now() < end) files.count().onsuccess = hold }; hold() }

Reload the first tab. Within those 20 seconds, press The Open Road and then The Miser, take the wager
if it's offered, and let Crake choose. Wait until they're over, and reload.

**Right answer.** The entry opens road 37, and The Miser is at the outcome of the toll bridge, with
"Breath 7, par 8". README.md says that the entry opens the road that was last open, and that "on
returning to a wager in any way" you're at the outcome of its last stop. If the page can't know those
yet, it shouldn't offer a fresh start in their place without a word.

**What it did.** It showed The Coat's opening, with no sign that anything was still loading. The entry
opened road 1, and The Miser showed its opening. After the last reload, The Miser had only the one new
stop, with "Breath 0, par 8", and the entry still opened road 1. The three stops were lost for good.

A player who hasn't yet let the traveler choose is moved instead, when storage answers:

- In a fresh browser, take The Coat's wager, skip, and make gentle warmth. The page went back to the
  opening by itself.
- With The Miser remembered, press The Coat. The page changed to The Miser by itself.

This needs storage to take more than about a second. Here it took about 40 ms, even with 500 kept
journeys. With the processor slowed 6 times it took 0.2 to 0.4 seconds, and at 20 times, 1.2 seconds.

### After Back, the address can name one road while another is open

**Input.** Open `/?road=5`, and then `/?road=5#top` in the same tab. Type 9 in the road's number, go
there, and play a stop. Press the browser's Back.

**Right answer.** The address and the page agree, on either road. README.md says that while a road is
open, the address ends in its number.

**What it did.** Road 9 stayed open under `?road=5`, and still did after another stop. So sharing the
address gives the wrong road, and a reload gave road 5's opening. The page makes no `#` link itself,
so this takes one that's typed or pasted.

### For the owner to decide

These could hurt a player, but break no written rule.

- **On a small phone, a new stop's onlooker can be out of sight.** The page stays scrolled to the
  dials from one stop to the next. At 390 by 664, play The Miser, scrolling down to each dial. At The
  Peg and Pint, the stop's name and "The landlady is watching" are wholly behind the picture.
- **On a phone that's on its side, the balance and the goal cover the faces, and a tap goes through.**
  At 667 by 331, a tap on "2 steps of belief to go" at the hayfield makes gentle shade, and one on
  "Stay buttoned" makes gentle gust. The balance does the same at 844 by 340. The same taps do nothing
  at 800 by 390.
- **A press that begins on "Watching…" can throw away the verdict.** Hold the mouse on it for the last
  half second of a losing calm scene, and let go just after. It counts as "Try again", so the opening
  shows, and the journey can no longer be stepped back.
- **Enter twice on "Step back" plays a stop.** The first moves the focus to the main button, so the
  second lets the traveler choose again, and doesn't go back a second stop.
- **With forced colors, as in Windows' high contrast, the belief meters are blank.** Only the bold word
  shows which side a belief is on, and nothing shows how far. The balance loses its track too.
- **The letter keys go by the letter.** With a Russian layout, the W key makes no warmth.

### What else was tried

None of this showed a bug.

- Every stop of all 500 roads was played, stepped back and played again, with a mix of random and best
  weather. The balance, the belief meters, the steps to go, the dials' tags, the onlooker, the list of
  possible reasons and the map always agreed with a separate model of README.md's rules. So did all
  4,500 hints, of which 2,074 rightly said that no win was left.
- Killing the browser just after a stop, clearing the site's data while the page is open, and Start
  over with the browser's own quota used up.
- Coming back to a frozen tab, or to a page in the back/forward cache, after another tab had played.
  Leaving for another page during the calm scene.
- The picture at 20 outcomes, with all five travelers. The stops' words were read for any that clash
  in a road's order.
- Eight small windows, from 320 by 256 to 844 by 290, dark mode, capital letters, and Ctrl with a key.
