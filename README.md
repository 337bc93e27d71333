# Reasons of Their Own

This is a puzzle game for the browser. You are both the wind and the sun, over a country road whose
travelers keep a change only if they believe that it was their own idea. There are five wagers, and
The Open Road has five hundred more.

## Starting it

You need Stet, and Node 22.15 or later. Run this, and open http://127.0.0.1:8080.

    stet run --watch

## Winning The Coat

Your first wager is to get Barnaby to hang up his coat. At each stop you make some weather, and he
acts and then explains the act to himself. Weather that's too plain gets the blame, so be gentle.

1. Press "Take the wager", and wait for Barnaby to reach the hayfield.
2. Set Warmth to Gentle, and press "Let Barnaby choose". He undoes his buttons, and the page says
   "Barnaby takes the credit, and moves a step toward “Easygoing.”"
3. Press "Walk on". He's now watching for warmth, so at the old bridge set Gust to Gentle, and let
   him choose. He sweeps off his hat.
4. Walk on to the orchard, set Shade to Firm, and let him choose. The trees make the shade seem
   gentle, so he rests on his coat and takes the credit again.
5. Walk on, and watch. The last scene is calm, and he hangs up the coat by himself. The page says
   "The wager is won", with a feather beside "4 breaths: the lightest touch there is."

## The rules

### Choosing and explaining

- You mix gusts, shade and warmth with the dials, the keys G, S and W, or the faces in the sky. A
  balance shows what the traveler is about to do, but not what they'll make of it.
- Each notch of weather and each step of belief pushes a choice by one. A tie goes to the old habit.
- The traveler credits the plainest cause that they noticed, of those that pushed the way they went.
  Their own character has a plainness of 3, an onlooker 5, and weather 2 for each notch. In a tie,
  a gust is blamed before shade, and shade before warmth.
- Any notch of the right element gets an onlooker out of sight.
- Cover makes an element seem a notch weaker. Having been noticed at the last stop makes it seem a
  notch stronger, and Dr. Quill remembers it all day. Weather that isn't there is never noticed.
- An act that's credited to character, good or bad, stands and moves one belief a step, up to three
  either way. No other act moves a belief.
- A habit always stands. A change that's credited to anything but character is undone, even if the
  traveler was ready to make it. Undoing it isn't a new act, so it gets no explanation.

### Winning

- The last scene is calm, so only the traveler's beliefs can win it. It can't be skipped. For its
  6.5 seconds the main button reads "Watching…" and does nothing, and then the verdict comes.
- Each notch of weather takes one breath, and a win at par earns a feather.
- Stepping back and hints are free. A hint begins the lightest win that's left, and among equally
  light ones it prefers weather that has the traveler keep the change at this stop.

### Waiting and skipping

- N does what the main button offers. During any walk, and any act or explanation before the calm
  scene, that's "Skip".
- A skip is free, and gives just what waiting would have. It goes from a walk to the stop's dials,
  and from an act or an explanation to the outcome, and the picture cuts there too. Whatever comes
  next takes its whole time.
- A press on the main button does what was offered when it began, or nothing if the offer has
  changed by the time that it's let go. A double click on "Skip" is one skip, and so is a held key.
- While the guide is open or the tab is hidden, the story waits, and no win is saved. Whatever was
  interrupted then gets its whole time again.
- When the story turns to another stop, the page scrolls just enough to show its name, words and
  onlooker, and the focus stays where it was. The end of the walk doesn't scroll again.

### The Open Road

- Roads 1 to 500 are open from the start. Each is a wager of its own, and a number gives the same
  road in every browser and every release.
- The five travelers take turns, with the goal, memory and calm scene of their own wager. Starting
  beliefs, reluctance and onlookers vary. Roads 1 to 250 have four stops before the calm one, and
  the rest have five.
- Every road can be won in exactly its par, which is at least 4, and never in less. None is won by
  making the same weather at every stop.
- "The Open Road" opens the road that was last open in this browser, or else road 1. So does "Take
  the open road", after a win of The Skeptic. The entry has no mark, since each road's opening shows
  its best win and the tally.
- After a win, "Next road" opens the next higher road that isn't won, going round from 500 to 1.
  With none left, it's "Play again".
- You can type a road's number at any time. Spaces round it and zeros before it are ignored, and the
  road that's already open is left as it is. Anything else gets "Choose a road from 1 to 500." and
  changes nothing. That sentence stays until you type again, go on or open a wager.
- The address names the open road, as in `?road=37`, and names none during the five wagers. Loading
  it counts as opening that road, and outranks the remembered wager. With a bad number, the page
  opens as usual and shows the same sentence.
- Changing roads adds no step for Back. When Back or Forward stays within the page, the wager stays
  as it is, and the address is put right.

### What the browser keeps

- It keeps your best wins, and one journey for each wager. A reload opens the wager that was last
  opened or played in any tab, unless the address names a road.
- However you return to a wager, you're at the outcome of the last stop where you let the traveler
  choose, even if you left in the calm scene. Everything is as it was, and you can step back to the
  first stop. With no stop played, the wager shows its opening.
- Weather that was only on the dials isn't kept, nor is a hint, nor a stop that was stepped back.
- A verdict ends that wager's journey, until you step back from it. Start over ends it too, without
  asking. A journey that can't be read, or doesn't fit its road, is ignored.
- A tab saves a journey only when a stop is played or stepped back, at a verdict, and on Start over.
  It never changes the journey on another's screen. If two tabs play one wager, a reload or a return
  to it gets the last save.

### When storage fails

None of these harms a win that's already saved.

- **While storage is slow,** no wager is shown. After a second the page says "Looking for your
  journeys…", and it opens as usual when the answer comes. After five, it also offers "Play without
  them".
- **After "Play without them",** the page opens the address's road, or else The Coat, and ignores a
  late answer. Until a reload, a wager starts from its opening each time that it's opened. The tab
  keeps its last road to itself, and saves nothing but wins.
- **If storage is refused** as the page loads, play goes on at once. Until a reload, the tab keeps
  its journeys and its last road to itself, so it never saves over what it couldn't read.
- **If a save fails,** as when storage is full, play goes on. A win gets a notice, and is saved
  within ten seconds of there being room, while the tab is in sight and the guide is closed. The
  notice then goes. A journey gets no notice, but the browser asks before a close or a reload.

## What's proved

`stet prove` shows that these hold for any road, traveler and weather.

- Each act gets exactly one explanation, from the causes that the traveler noticed. Choices,
  plainness, ties and what's watched for follow the rules above, with those very numbers.
- Only acts that travelers credit to themselves change their beliefs. A change is kept just when it's
  so credited, and a fork follows what was kept.
- A wager is judged only after its whole road and a calm scene, by the traveler's beliefs alone.
- Gentle weather that isn't watched for is never blamed, and a fierce push toward a change never
  strengthens the belief in it. More belief, or more weather toward the change, never turns a choice
  back to the habit.
- The planner, which finds the hints, finds the lightest win whenever one is left, and breaks ties
  as the rules say.
- A wager's record is the least breath of its own wins and of any record from an earlier release.

These hold for the five wagers and the five hundred roads, at every point of play.

- The sky stays calm from the walk to the last stop until the verdict. No control can hurry the calm
  scene, and there's no verdict or win to save until it ends.
- A skip gives just what waiting would have. Stepping back takes away just the last weather and what
  followed, and leaves that weather on the dials. No hint outlasts its stop.
- A skip is offered just when there's one to make, and another wager only after a win. The next road
  is the nearest higher one that isn't won, going round from 500 to 1.
- A kept journey comes back with just the scenes that were played before the calm one. One that has
  had its verdict, or is too long for its road, gives the opening.
- The travelers take turns, with the goal, memory and calm scene of their own wager. Dr. Quill alone
  has a long memory, nobody sets out watching for anything, and no onlooker waits at a last stop.
- A win has its wager's title, and no two of the 505 share one. The tally of roads won is the number
  that have a record.
- Nothing writes a journey, or what was last open, to the browser's storage without first checking
  that it may. That the check passes only once storage has answered, and never after a refusal or
  "Play without them", is only tested.
- Only wins.stet and journeys.stet can reach the browser's storage.

The proofs don't rule out a panic, since some indexes and sums are only checked at run time.

## What's only tested

`stet test --scripts` runs every test, and needs Chromium and Python 3. The tests check these things.

- Each wager's par is its lightest win, and the rules and the planner agree with a plain model in
  every state that can be reached. All five hundred roads keep their rules, and none has changed.
- Each button and key does what it says, however it's held, and each wait lasts as long as it should.
  The page is also played at random beside a plain model.
- The words, meters, hints, feathers and address show what the rules decided, and neither the map
  nor the picture gives away whether an act will last.
- Wins and journeys are saved, come back for the right wager and are never lost, with two tabs, and
  with storage that's full, damaged, slow or refused.
- The page fits small windows, and scrolls to what the player needs.

Only a few pixels of the picture are tested, and the rest has been looked at. That most stops make
sense in any order has only been read. A pen, a real race between tabs, a killed browser and speed
have only been tried by hand.

## Known limits

- Stet's pages are experimental, and the game has only been tried in Chromium.
- A Skip that's pressed just after a wait has ended plays the stop or walks on.
- Enter twice on Step back plays the stop again, since the first moves the focus to the main button.
- A double click on "Take the wager" or "Let Barnaby choose" skips what follows.
- At 667 by 331 or 844 by 340, a tap on the balance can reach a face behind it.
- With forced colors, the belief meters and the balance's track are blank.
- The keys go by the letter, so W does nothing with a Russian layout.

## The code

It's all in site/src, but for the scripts in test/. There, a *tale* is one of the five wagers, a
*chapter* names a tale or a road, and a *beat* is one step in the telling, such as a walk or an act.

| Part | Files |
|-|-|
| The rules | weather, mind, stop, reasons, scene, wager, journey, records, planner and proofs/ |
| The wagers | tales/, roads/ and cast |
| The state of play | play, chapter, beat and offer have its rules, and game, pauses and refusal keep it |
| The main button and the keys | main_button, press and commands |
| The address and storage | address, wins, journeys and looking |
| The words and controls | app, the views that it imports, and wording |
| The canvas | stage, staging and picture/ |
| What the tests share | playing, winning, hints, samples and model |

The page uses Stet's look, icons, dialog, tooltips and shortcuts. The row of wagers isn't
widgets/tabs, where an arrow key would cut a scene short. The road's number isn't widgets/combobox,
since there's nothing to suggest. Its refusal isn't one of widgets/toasts, which would lie over the
main button, far from the field.
