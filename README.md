# Vineyard Frost Night Replay

A dashboard that replays an invented spring frost at Heron Hollow, from 21:00 to 07:00. It shows
when each of 14 blocks was in danger, what the fans and sprinklers achieved, where to inspect buds
first, and what to change tonight. The estate, the bud limits and the night are all made up, so
don't farm by them.

It's a page with no server, written in Stet. Stet's pages are experimental, and this one has been
tried only in Chromium.

    stet run --watch    # serves it, and needs Node 22.15 or later
    stet prove          # proves its claims
    stet test           # runs its tests, some of them in Chromium

## Using it

The page opens paused at 04:45. Press **From dusk** to watch the whole night, or drag along the
timeline, which pauses it. Select a block in the rows, on the map or in the route to see its chart.
Select a red or striped stretch in its row to see the causes and the events behind it. The **For
tonight** tab lists the lessons so far, and `?` opens a guide to the terms and the keys.

## The rules that it keeps

- **A moment is always the same,** however it's reached, and uses only the events up to then.
- **Each block is judged by its own growth stage.** It's in danger at or below that stage's limit,
  near within a degree above it, and otherwise safe.
- **Silence is unknown, and never safe.** A reading stands for five minutes, until the next is due.
- **The pond drops by just what's sprinkled.** Once it's dry, an open valve gets nothing.

The brief left these open, so they were decided here:

- Totals count whole minutes that have passed, so a spell that has just begun shows 0 min.
- The route is ranked by urgency, and not by walking distance. That's degrees below the limit times
  minutes, with a silent minute weighed as half a degree. Ties keep the estate's order.
- "Saved" is the time that running equipment kept the buds above their limit, while a probe in the
  open air beside them was at or below it.
- An inversion under 1.5° is too weak for a fan. Water is called wasted if the open air was known to
  be at least 4° above the block's limit throughout.
- The map's cold air is an estimate by height, from the sensors that are reporting. It colors the
  ground, and never decides a block's condition.

## What's proved

These hold for any logbook and any moment, whenever the code returns an answer.

- Two nights that are the same up to a moment give the same snapshot of it, whatever follows.
- A block's minute is unknown exactly when its sensor hadn't reported in the last five. Any other
  minute is judged by the latest reading, against that block's own limit.
- A block's minutes in the four conditions add up to the time that has passed, and its spells cover
  its night with no gap or overlap, each true of all its minutes.
- Neither colder air nor a later growth stage takes a bud out of danger.
- The pond's drawdown equals the water given to the blocks, and its level is never negative. Until
  it's dry, each block has had just the flow that its sprinklers asked for. Reading that flow from
  the starts, stops and faults is only tested.
- The route has exactly the blocks that have been in danger or silent, most urgent first. No block
  waits behind one that had less cold and no more silence. Adding up the cold is only tested.

## What's only tested

Everything that's drawn or worded is only tested, and so are the causes of a spell, the events
behind it, the time saved, the pond's forecast, the lessons, the map and the controls. One page test
reaches a moment by playing, by jumping and by winding back, and compares what's shown. The tests'
temperatures come from the invented readings, and the weather model isn't checked against real
frost.

## The code

It's all in site/src.

| | |
|-|-|
| rules/ | The rules and their claims, with no vars or views. Start at replay.stet. |
| story/ | The land, the weather and the script, which invent the night when the page is built. |
| map/ | Contour tracing, and the estimate of the air between the sensors. |
| player.stet, selection.stet | The clock, and what's selected. Views see only the present snapshot. |
| views/ | The panels, with their styles and page tests. |

It uses Stet's look, icons, data table, zoomable, tabs, dialog, tooltips and shortcuts. It leaves out
extra/panes, since the panels have to regroup on a tablet and a phone, which a CSS grid does, and
gain little from being resized. Stet has no part for charts, so those are plain SVG.
