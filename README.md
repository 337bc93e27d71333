# Reasons of Their Own

A puzzle game on a 2D canvas. You are both the wind and the sun, over a country road whose travelers
keep a change only if they believe that it was their own idea. There are five wagers: a coat, a
miser, a runaway, a duelist and a skeptic. The Open Road has five hundred more.

It's written in Stet, whose pages are experimental, and it has only been tried in Chromium.

    stet run --watch     # serves it at http://127.0.0.1:8080, and needs Node 22.15 or later
    stet test            # most of the page's tests need Chromium
    stet test --scripts  # also tries slow storage, and needs Python 3
    stet prove

## How to play

At each stop, mix gusts, shade and warmth, with the dials, the keys G, S and W, or the faces in the
sky. A balance shows what the traveler is about to do, but not what they'll make of it. Let them
choose, and see what gets the credit. The last scene is calm, so only their beliefs can win it.

You can step back or ask for a hint for nothing. Each notch of weather takes one breath, and a win
at par earns a feather. The browser keeps your best wins. A hint begins the lightest win that's left,
and among equally light ones it prefers weather that has the traveler keep the change at this stop.

The story waits for you. While the guide is open or the tab is hidden, no walk, act, explanation or
beat of the calm scene ends, so no verdict comes and no win is saved. When you're back, the beat that
was interrupted gets its whole time again.

Whenever the story turns to another stop, the page scrolls just enough to show its name, its words
and its onlooker, and the focus stays where it was. You can then scroll away, and the end of the walk
doesn't pull you back.

## Skipping

- During any walk, and any act or explanation before the calm scene, the main button reads "Skip", and
  N does the same. A walk is skipped to the stop's dials, with its weather and its hint as they were.
  An act or an explanation is skipped to the outcome. The picture cuts there too.
- The calm scene can't be skipped, though the walk to it can. For its 6.5 seconds the main button
  reads "Watching…", and N does nothing.
- A skip is free, and gives just what waiting would have. Whatever comes next takes its whole time.
- A press on the main button does what the button offered when that press began, whatever it's made
  with. If the offer has changed by the time that it's let go, it does nothing.
- A double click on "Skip" is one skip, and so is a key that's held down.

## The rules

- Each notch of weather and each step of belief pushes a choice by one. A tie goes to the old habit.
- The traveler credits the plainest cause that they noticed, of those that pushed the way they went.
  Their own character has a plainness of 3, an onlooker 5, and weather 2 for each notch. Of two
  elements that are equally plain, a gust is blamed before shade, and shade before warmth.
- Any notch of the right element gets an onlooker out of sight.
- Cover makes an element seem a notch weaker, and having been noticed at the last stop makes it seem
  a notch stronger. The skeptic remembers it all day. Weather that isn't there is never noticed.
- An act that's credited to character stands, and moves one belief a step, up to three either way.
  That goes for bad acts too.
- A change that's credited to anything else is undone, even if the traveler was ready to make it.
  Going back on it isn't a new act, so it gets no explanation and moves no belief.
- A habit always stands, whatever gets the credit. One that's blamed on something else moves no
  belief.

## The Open Road

Roads 1 to 500 are open from the start. Each is a wager of its own, with its own kept journey, best
win and feather, and every rule on this page applies to it.

- The five travelers take turns, with the goal, the memory and the calm scene of their own wager.
  Roads 1 to 250 have four stops before the calm one, and the rest have five. Starting beliefs,
  reluctance and onlookers vary by road.
- Every road can be won in exactly its par, which is at least 4, and never in less. None is won by
  making the same weather at every stop.
- A number gives the same road in every browser and every later release.
- The entry opens the road that was last open in this browser, or else road 1. So does "Take the open
  road", after a win of The Skeptic. The entry has no mark: each road's opening has its best win and
  the tally.
- You can type a road's number during any wager. Spaces round it and zeros before it are ignored.
  Anything else that isn't a whole number from 1 to 500 gets "Choose a road from 1 to 500." and
  changes nothing. That sentence stays until you type again, go on or open a wager. Going to the road
  that's already open leaves it as it is.
- While road 37 is open, the address ends in `?road=37`, and during the five wagers it names no road.
  An address with a road outranks the remembered wager, and counts as opening that road. With a bad
  number, the page opens as usual and shows that same sentence. Changing roads adds no step for Back.
- When Back or Forward stays within the page, the open wager stays as it is, and the address is put
  right.
- After a win, "Next road" opens the next higher road that isn't won, going round from 500 to 1. With
  none left, it's "Play again".

## Kept journeys

The browser keeps one journey for each wager. It remembers one wager for all of its tabs, which is
the last that was opened or played in any of them. So reloading an idle tab whose address names no
road can open the wager that's in another. No journey is lost by that.

- After a reload, or on returning to a wager in any way, you're at the outcome of the last stop where
  you let the traveler choose, with "Walk on" waiting. Beliefs, watched weather, forks and breath are
  as they were, and Step back works all the way to the first stop.
- Weather that was only on the dials isn't kept, nor is a hint, nor a stop that was stepped back.
  With no stop played, the wager shows its opening.
- A journey that's left during the calm scene comes back at the outcome of the stop before it.
- A verdict ends the kept journey, until you step back from it. Start over ends it too, without
  asking. Neither touches another wager's journey.
- One tab never changes the journey on another's screen. If two play the same wager, a reload gets
  the one that was saved last, and so does a return to that wager. A tab saves only when a stop is
  played or stepped back, at a verdict, and on Start over.
- A kept journey that can't be read, or doesn't fit its road, is ignored. If storage is full or
  refused, play goes on. Wins are unharmed in each case. The page gives no notice of a journey that
  couldn't be saved, but the browser asks before the tab is closed or reloaded.

## Slow, full or refused storage

- A win that can't be saved gets a notice. While the page is in sight and the guide is closed, it's
  saved within ten seconds of there being room, with nothing to press, and the notice goes.
- Until storage answers, no wager is shown, and none can be played or opened. After a second, the page
  says "Looking for your journeys…". When the answer comes, it opens just as a quick load does.
- After five seconds, it also offers "Play without them". From that press until a reload, every wager
  starts from its opening, each time that it's opened, and a late answer isn't used. The tab changes no
  kept journey, remembered wager or remembered road. Wins are still saved if they can be.
- That press opens the address's road, or else The Coat. The Open Road then gives the last road that
  this tab opened, or else road 1.
- Storage that's refused lets play go on at once. A page that was refused as it loaded keeps its
  journeys and its last road to itself until a reload, so it never saves over what it couldn't read.

## What's proved

These hold for any road, traveler and weather.

- **Each act gets exactly one explanation, from the causes that the traveler noticed.** No cause that
  fits the act was plainer, and nobody blames weather that wasn't there or an onlooker who had left.
- **Only acts that travelers credit to themselves change their beliefs.** Such an act moves just the
  belief that's at stake, in the act's direction, and nothing changes a mind between scenes.
- **A traveler ends a stop with the change just when they chose it and took the credit.** Otherwise
  they end it with the habit, and a fork follows what was kept.
- **A wager is judged only after its whole road and then a scene of calm weather.** It's won just when
  the traveler makes the change in that scene, by their beliefs and with no weather.
- Choices, plainness and ties go by the numbers in the rules above. The claims spell those numbers
  out, and don't take them from the code.
- After a scene, a traveler watches for just the weather that they noticed in it. One with a long
  memory keeps that memory, and all that they were watching for.
- Gentle weather that isn't being watched for is never blamed, and a fierce push toward a change
  never strengthens the belief in it. More belief, or more weather that points toward the change,
  never turns a choice back to the habit.
- The planner, which finds the hints, finds a win from any stop where one is left, and no other win
  takes less breath. If a win that's as light has the traveler keep the change at this stop, so does
  the planner's.
- A wager's record is the least breath of its own wins and of any record from an earlier release.

These hold for the five wagers and the five hundred roads, at every point of play.

- The sky is calm and can't be changed, from the walk to the last stop until the verdict.
- There's no verdict, and no win to save, until the calm scene has played to its end. The player can
  leave that scene, but no control can hurry it or save a win.
- A skip leaves the journey, the dials and the hint just as waiting would have. It stays at its stop,
  and never plays it, takes a breath or brings a verdict. That pressing "Skip" only skips is tested,
  and not proved.
- A kept journey comes back with just the scenes that were played before the calm one, and waits at
  the last one's outcome. One that has had its verdict, or is too long for its road, gives the opening.
- Stepping back takes away just the last weather that was made and what followed it, and leaves that
  weather on the dials. No hint outlasts its stop.
- No onlooker waits at a last stop, so a winning change is always kept as the traveler's own idea.
- Dr. Quill alone has a long memory, and nobody sets out watching for anything.
- The travelers take turns on the roads, each with the goal, memory and calm scene of their own wager.
- A win has the title of the wager or road where it was played, and no two of the 505 share a title.
- After a win, the next road is the nearest higher one that isn't won, going round from 500 to 1.
  There's none only if every other is won.
- The tally of roads won is the number that have a record. Its count of feathers is only tested.
- No control, no beat and no load writes a journey, or the remembered wager or road, without first
  checking that the page has found what's kept. That the check passes only once storage has answered,
  and never after a refusal or "Play without them", is only tested.
- Only two small files, wins.stet and journeys.stet, can reach the browser's storage.

These proofs share three gaps.

- **The rest of saving is only tested.** No proof says that wins and journeys are saved when they
  should be, are read back for the right wager, or are never lost or overwritten.
- **The page is only tested.** No proof says that a button or a key calls on the right rule, that a
  scene lasts as long as it should, or that the words and the picture show what the rules decided.
- **A panic isn't ruled out.** Indexes and sums that aren't proved safe are checked at run time.

## What's only tested

- That every road is won in exactly its par and never in less. The tests try all five hundred, with
  the proved planner and with a plain model. It isn't a claim, since that search is more than the
  compiler will run for a constant. They also check each road's length, that its par is at least 4,
  and that the same weather all day loses it. No journey meets a stop twice, no two roads have the
  same stops in the same order, and each stop is on at least ten roads.
- That no road has changed. A test has a fingerprint of all that decides how they play. The roads
  share stops with the five wagers, so a change to the rules of one of those stops fails it too.
- That words and pictures suit their order. Barnaby's coat comes off only at the last stop before the
  calm one, and then he always wins. Wren's crossroads always leads to the wood or the village. That
  the other stops make sense in any order has only been read.
- Typing a number, the remembered road, and what each opening shows.
- That the address names the open road and no other. Every page test checks that after each event,
  and one goes back and forward at random.
- That each beat lasts as long as it should, that the page draws the verdict when there's one to
  show, and that a recorded win reaches the browser's storage. The page is played at random beside a
  plain model, and the calm scene is left at each of its beats. Two tabs win at once. Each win is
  saved under a key of its own, so that tabs can't overwrite each other's. A real race and a killed
  browser have only been tried by hand.
- That wins made while storage is full are saved within ten seconds of there being room, whatever the
  player does meanwhile, and that trying again doesn't bring back a notice that was dismissed.
- That no saved win is lost as each of the five wagers, and a road, is lost, won, stepped back,
  started over and left.
- That journeys are saved and come back. Each of the five wagers, and a road, is left at every stop,
  by a reload or for another wager. Other tests go at random between one traveler's roads, and have
  two tabs, full storage, and kept journeys that are damaged or too long.
- That slow or refused storage costs no kept journey, and that a win waits for slow storage. A page
  test can't slow storage down, so test/slow_storage.py drives the built page in Chromium, while a
  second tab keeps storage busy. It also presses keys and buttons at random.
- That the story waits for the player. Each beat of a wager is interrupted by the guide, by a hidden
  tab and by both.
- That the button, N and the picture follow the rules of skipping, with held keys, a held mouse and
  double clicks, and that the next beat gets its whole time. The random player skips too.
- That a press does what it was offered, or nothing. The mouse, a finger and the space bar each hold
  the main button at every point of a wager, while time passes or keys are pressed, and two hold it
  at once. A pen has only been tried by hand.
- That each wager's par is its lightest win, and that a hint's words give the plan's first weather.
  The rules and the planner are also compared with a plain model, from every state that the five
  wagers and the roads can reach.
- That neither the map nor the picture gives away whether an act will last, and that new stops,
  hints and focused dials come into sight in a small window. Other tests measure the six entries, the
  road's number, and the picture and dials at 800 by 390.
- All else that the page shows and does. The tests read back the words and meters, and a few pixels
  of the canvas: the sky, the coat, the river and the ring of blame. The rest of the drawing has only
  been looked at.

Speed has only been measured by hand, in Chromium with every road won. Over all five hundred roads,
the slowest took 40 ms to open and 53 ms to give its first hint.

## Known limits

- A Skip that's pressed just after a wait has ended plays the stop or walks on.
- Enter twice on Step back plays the stop again, since the first moves the focus to the main button.
- A double click on "Take the wager" or "Let Barnaby choose" skips what follows.
- At 667 by 331 or 844 by 340, a tap on the balance can reach a face behind it.
- With forced colors, the belief meters and the balance's track are blank.
- The keys go by the letter, so W does nothing with a Russian layout.

## The code

It's all in site/src, but for the script in test/.

| Part | Files |
|-|-|
| The rules | weather, mind, stop, reasons, scene, wager, journey, planner, records |
| The planner's lemmas | proofs/ |
| The five stories | tales/, and cast |
| The numbered roads | roads/, where atlas.txt has a line for each, and each traveler has a file of stops |
| The state of play | play, chapter and beat have its rules, and game keeps it |
| Keys and presses | commands has the keys, and press decides whether a press on the main button counts |
| The page's address | address |
| The browser's storage | wins and journeys |
| The words and controls | app and the views that it imports, and wording |
| The canvas | stage, staging, and picture/ |

The page uses Stet's look, icons, dialog, tooltips and shortcuts. The row of wagers isn't
widgets/tabs, because an arrow key selects a tab at once, which would cut a scene short and
clear the dials. The road's number is a plain field and not widgets/combobox, since there's nothing
to suggest. Its refusal isn't one of widgets/toasts, which would lie over the main button, far from
the field.
