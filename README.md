# Reasons of Their Own

A puzzle game on a 2D canvas. You are both the wind and the sun, over a country road whose travelers
keep a change only if they believe that it was their own idea. There are five wagers: a coat, a
miser, a runaway, a duelist and a skeptic.

It's written in Stet, whose pages are experimental, and it has only been tried in Chromium.

    stet run --watch    # serves it at http://127.0.0.1:8080, and needs Node 22.15 or later
    stet test           # most of the page's tests need Chromium
    stet prove

## How to play

At each stop, mix gusts, shade and warmth, with the dials, the keys G, S and W, or the faces in the
sky. A balance shows what the traveler is about to do, but not what they'll make of it. Let them
choose, and see what gets the credit. The last scene is calm, so only their beliefs can win it.

You can step back or ask for a hint for nothing. Each notch of weather takes one breath, and a win
at par earns a feather. The browser keeps your best wins, but not a journey that's under way.

## The rules

- Each notch of weather and each step of belief pushes a choice by one. A tie goes to the old habit.
- The traveler credits the plainest cause that they noticed, of those that pushed the way they went.
  Their own character has a plainness of 3, an onlooker 5, and weather 2 for each notch.
- Cover makes an element seem a notch weaker, and having been noticed at the last stop makes it seem
  a notch stronger. The skeptic remembers it all day.
- An act that's credited to character stands, and moves one belief a step, up to three either way.
  That goes for bad acts too.
- Any other act gives way to what the traveler would have done in calm weather. Going back on an act
  isn't a new act, so it gets no explanation and moves no belief.

## What's proved

These hold for any road, traveler and weather.

- **Each act gets exactly one explanation, from the causes that the traveler noticed.** No cause that
  fits the act was plainer, and nobody blames weather that wasn't there or an onlooker who had left.
- **Only acts that travelers credit to themselves change their beliefs.** Such an act moves just the
  belief that's at stake, in the act's direction, and nothing changes a mind between scenes. An act
  that's credited to anything else gives way to the calm choice.
- **A wager is judged only after its whole road and then a scene of calm weather.** It's won just when
  the traveler makes the change in that scene, by their beliefs and with no weather.
- Gentle weather that isn't being watched for is never blamed, and a fierce push toward a change
  never strengthens the belief in it.
- Adding a win to the records never loses one or makes one worse.

## What's only tested

- The sums themselves: which way a choice goes, how plain each cause is, which causes fit an act,
  what's watched for, and which way a fork leads.
- That each wager can be won at its par and no lower, and that the hints lead to a win. The planner
  behind both is compared with trying everything, on short roads.
- All that the page shows and does, including that the verdict waits for the calm scene to play out.
  The tests read back the words and meters, and a few pixels of the canvas: the sky, the coat, the
  river and the ring of blame. The rest of the drawing has only been looked at.

## The code

It's all in site/src.

| Part | Files |
|-|-|
| The rules | weather, mind, stop, reasons, scene, wager, journey, planner, records |
| The five stories | tales/, and cast |
| The state of play | game, beat, commands |
| The words and controls | app and the views that it imports, and wording |
| The canvas | stage, staging, and picture/ |

The page uses Stet's look, icons, dialog, tooltips and shortcuts. The row of wagers isn't
widgets/tabs, because an arrow key selects a tab at once, which would throw away a journey.
