# Vineyard Frost Night Replay

A dashboard that replays an invented spring frost at Heron Hollow, from 21:00 to 07:00. It shows
when each of 14 blocks was in danger, what the fans and sprinklers achieved, where to inspect buds
first, and what to change tonight. The estate, the bud limits and the night are all made up, so
don't farm by them.

It's a page with no server, written in Stet. Stet's pages are experimental, and this one has been
tried only in Chromium.

    stet run --watch    # serves it, and needs Node 22.15 or later
    stet prove          # proves its claims
    stet test           # runs its tests, some of them in Chromium

## Using it

The page opens paused at 04:45. Press **From dusk** to watch the whole night, or drag along the
timeline, which pauses it. Select a block in the rows, on the map or in the route to see its chart.
Select a red or striped stretch in its row to see the causes and the events behind it. The **For
tonight** tab lists the lessons so far, and the **Plan** tab beside it says what to run tonight and
whether the pond will last. The switch under the map goes from **Now** to **Lowest**, which shows
which blocks were frosted. `?` opens a guide to the terms, the map, the plan and the keys.

## The rules that it keeps

- **A moment is always the same,** however it's reached, and uses only the events up to then.
- **Each block is judged by its own growth stage.** It's in danger at or below that stage's limit,
  near within a degree above it, and otherwise safe.
- **Silence is unknown, and never safe.** A reading stands for five minutes, until the next is due.
- **The pond drops by just what's sprinkled.** Once it's dry, an open valve gets nothing.
- **A block's causes add up** to just the weight that ranks it, and none outweighs the one that its
  stop names.
- **The water in an explanation is the same as in the pond's ledger** at that moment.

The owner settled these:

- A silent minute weighs half a degree, however mild the last reading was, since a sensor that dies
  at dusk says nothing about dawn. So silence can rank too high or too low.
- A minute exactly at the limit is danger, and puts its block on the route, but adds no weight.
- A stop names its heaviest cause, over all of the block's spells so far, with each minute weighed as
  the route weighs it. A tie goes to the cause with more minutes, and then to the one that came
  first. A cause that has only just begun takes part with no weight and no minutes.
- A spell that has "Pond ran dry" among its causes says how much water each block drew, largest
  first, with ties in the estate's order. A block that drew none is left out. An amount is marked
  "wasted" exactly when **For tonight** calls it that.
- Such a spell's events also have every start, stop and fault of any block's sprinklers, from dusk
  through the minute at which the log says that the pond ran dry. Each appears once, in the log's order.
- Any spell's events go back at least 30 minutes before it. They go further if that's needed to reach
  the switch that left the block's equipment as the spell found it.
- On the map, a route number has its center inside its own block. It touches no other block, and
  hides no name, temperature or equipment.

The brief left these open, so they were decided here:

- Totals count whole minutes that have passed, so a spell that has just begun shows 0 min.
- The route is ranked by urgency, and not by walking distance. That's degrees below the limit times
  minutes, with a silent minute weighed as half a degree. Ties keep the estate's order.
- In the minute that the pond runs dry, what's left goes to the blocks in the estate's order. A
  block that gets some counts as running for that minute, and one that gets none has "No water".
- The log's "Pond ran dry" entry is behind a spell only if it's as recent as the block's other events
  have to be. A spell that begins over 30 minutes later, after its valve was shut, lacks that entry,
  though it has the cause, the amounts and the valves. The invented night has no such spell.
- A block's equipment moves to the right on the map when the block gets a route number.
- Sprinklers that are started with no flow count as having failed.
- Sorted by temperature or margin, a silent block counts as the coldest.
- If a block has two readings or two switches in one minute, the one that was filed last holds.
- "Saved" is the time that running equipment kept the buds above their limit, while a probe in the
  open air beside them was at or below it.
- An inversion under 1.5° is too weak for a fan. Water is called wasted if the open air was known to
  be at least 4° above the block's limit throughout.
- The map's cold air is an estimate by height, from the sensors that are reporting. It colors the
  ground, and never decides a block's condition.

## The map's lowest temperatures

Under **Lowest**, each block on the map shows the lowest reading at its buds from dusk through the
clock's minute, and is colored by that reading against its own limit. Pointing at the block gives
the time too, and a screen reader gets that with its name and condition. A tie goes to the earliest
reading. One that was replaced by another in the same minute doesn't count.

The cold air, the equipment, the pond and the route still follow the clock. The choice survives
playing, scrubbing and selecting, and a reload goes back to **Now**.

These always hold:

- **A block's lowest never rises** as the clock runs forward, and once it shows danger, it does so for
  the rest of the night.
- **The switch changes nothing outside the map.**

The owner settled how silence shows. It's never safe, since the buds may have been colder while nobody
was listening. So from a block's first silent minute, for the rest of the night:

- Where its reading would make it safe, it's unknown instead, as Orchard is at 23:00. It still shows
  that reading, or "?" if it has none.
- Near and danger keep their colors.
- Whatever its color, it's striped, and pointing at it says how long it was silent. So at 07:00 Fox
  Gully is a striped amber, with "Lowest −1.8° at 03:05, but silent for 3 h 35".

## Tonight's plan

The plan says what to run tonight, when, and whether the pond will last. It's made from the open-air
readings in the whole minutes that have passed, so before 07:00 it covers only the night so far.

**Its limits:** it assumes that tonight repeats last night's shape, only warmer or colder, and it
counts nothing after 07:00. So a block whose run reads "onward" may need more water than it's given.

These always hold:

- **It never spends more water or portable fans than she has,** and never waters a block for only
  part of its runs.
- **Every minute that needs protection is inside one of its block's runs,** silent ones included.
- **The same moment and settings give the same plan,** using only the readings up to then.
- **Once she has left the water field or touched the timeline, the plan is for the water that the
  field shows.** Typing alone changes nothing, even while the night plays.

The owner settled these:

- There are three settings. The forecast against last night is −4.0° to +4.0° by halves, and starts
  at 0. Water at dusk is 0 to 950 whole m³, and starts at 950. Portable fans are 0 to 5, and start at
  2. Any other value is refused, and the last good one stands. They survive playing, scrubbing and
  leaving the plan, and change nothing outside it.
- Tonight's air is each open-air reading plus the forecast. Inversions don't change.
- A minute needs protection if tonight's air is at or below the block's limit plus 1.0°, or its sensor
  was silent. Such minutes make runs, and runs under 60 minutes apart join, gap included. A run ends
  at the first minute outside it, and reads "onward" if that's the clock's minute.
- A block's stake is weighed as the route is, but on tonight's air. Blocks that have runs are taken by
  stake, highest first, with ties in the estate's order. The rest are under "Nothing needed".
- Each gets the first of these that applies:
  1. Sprinklers, if it has them and the water still left covers all of its runs. Millrace takes
     1.1 m³/min, Heron Flat 1.2 and Willow 1.3. A later, smaller need may still fit. A sprinkler block
     that gets no water is told "Keep valve shut".
  2. Its own fan, if a fan helps.
  3. A portable fan for the whole night, if one is left and a fan helps.
  4. Candles, which never run out.
- A fan warms by half of the minute's inversion, rounded down to a tenth, and not at all if that's
  under 1.5° or unknown. It helps if it warms any minute of the block's runs. It comes with candles
  unless tonight's air plus the warming is known to be above the limit in every one of those minutes.
- A refusal of her water goes whenever she enters a good value, even the one that already stands.
- The budget gives the water that all sprinkler blocks need, what's planned, what's left, and how far
  the water at dusk falls short of the need. The need says "at least" while a sprinkler block's run
  reads "onward".

The ticket left these open, so they were decided here:

- The forecast and the fans are picked from lists. The water is typed, and counts once she presses
  Enter, leaves the field or touches the timeline, so that typing 951 doesn't leave 95 behind. "774.0"
  is a whole number. A refused entry gives way to the last good one, with a sentence that says why.
- Leaving the field without typing isn't an entry, so a refusal stays. Pressing Enter again is one.
- The settings go back to their starting values when the page is reloaded.
- The gap inside a joined run counts for everything: it's watered, and a fan is judged on it too.
- A sprinkler block that's under "Nothing needed" has no line, so it isn't told "Keep valve shut".

## What stays in sight

Under 1240 pixels wide the page scrolls, and the timeline stays at the top. These always hold:

- **The plan stays put while the clock moves,** and she can still scroll wherever she likes.
- **Selecting a block brings its name and whole chart into sight** below the timeline, however long its
  explanation is. Where the whole dashboard fits the window, it scrolls nothing.
- **Whatever the keyboard reaches comes into sight.** The zoomed map moves to show such a block, at the
  same zoom, with its tooltip beside it. Clicking a block doesn't move the map.

The ticket left these open, so they were decided here:

- The plan is held in place if she has scrolled as far as its settings. A tablet can show a block's
  name and chart above just the start of the plan, and then it's the chart that stays. The log and the
  lessons aren't held.
- When the plan gets shorter, its panel keeps the room that it had on the screen, so there may be a
  blank space below the lines.
- A block that the keyboard reaches goes as near to the middle of the map as its edges allow. It keeps
  the tooltip until she moves the pointer over a block. If it's too big to show whole, its name and
  temperature show.

## What's proved

These hold at any moment of any night, and not just the invented one. The page works from a
*snapshot*: the night's readings, switches and radio calls up to the clock, with the state of each
block and the pond. Making it is proved to finish without crashing. The rest is proved right whenever
it gives an answer, but isn't proved never to crash. A *switch* here is a start, stop or fault of a
fan or sprinklers, and a *spell* is a stretch of time in which a block's condition stays the same.

- **The clock.** Two nights that are the same up to a moment give the same snapshot of it, whatever
  follows. It has every event up to then, and nothing later. The log is in order of time, and neither
  it nor the events behind a spell go past the clock.
- **The log.** It has each radio call, an entry at the time of each switch, and one for the pond
  running dry. Whether a switch's entry says started, stopped or failed is only tested. So are the
  entries for silent sensors, and that the log has nothing extra.
- **The events behind a spell.** They come from the log, in its order, with none repeated. They include
  every entry for that block, from 30 minutes before the spell to its end. A spell that's blamed on
  the dry pond also has every block's sprinkler switches until it ran dry. Otherwise, no other block's
  events appear. Going further back for the block's last switch, and showing "Pond ran dry", are only
  tested.
- **Silence and danger.** A block's minute is unknown exactly when its sensor hadn't reported in the
  last five. Any other minute is judged by the newest reading, against that block's own limit.
  Neither colder air nor a later growth stage takes a bud out of danger.
- **Totals.** A block's minutes in each condition, its cold and its time saved are just what its
  readings and equipment give, and so is the count of blocks in each condition. Its minutes add up to
  the time that has passed, and no minute of danger or silence counts as saved. How long its equipment
  ran is only tested.
- **Spells.** A block's spells cover its night with no gap or overlap, each true of all its minutes.
  Its list of cold and silent spells covers exactly its minutes of danger and silence.
- **Causes.** Every minute of a spell has a cause that fits its reading and what the equipment was
  doing. Once a block's water has run out, its cold is blamed on the pond alone. Whether a fault is a
  late start or a breakdown, whether running equipment is still catching up, and the minutes shown
  beside each cause are only tested.
- **Equipment.** In each minute, a fan or sprinkler does what its latest start, stop or fault said.
  Sprinklers ask for just the flow that they were started with. They're running in exactly the
  minutes that add to their line in the pond's ledger, and never dry while it has enough for all.
- **The pond.** At each minute it's down by all that the sprinklers have asked for, or else it's
  empty. The drawdown is both the fall in its level and the sum of the blocks' water. Until it's dry,
  each block has had just what it asked for. The last of the water goes to the blocks in the
  estate's order, and none gets more than it asked for. The "dry by" time is the first minute at which
  the valves that are open now would leave it empty.
- **The route.** It has exactly the blocks that have been in danger or silent, each with the cold and
  the silence that its own readings and limit give. It's ranked as described above, ties included. No
  block waits behind one that had less cold and no more silence.
- **A stop's cause.** Every stop names one of its block's causes, and it's the heaviest, with ties
  settled as described above. The causes' weights add up to just the weight that ranks the block.
- **Where the water went.** A dry-pond spell has the ledger's amount for each block that drew any, in
  the order described above, and they add up to the drawdown. No other spell has amounts. Water is
  marked wasted exactly when the block's open air was known to be at least 4° above its limit
  throughout. That **For tonight** lists the same blocks is only tested.
- **A block's lowest.** It's the block's coldest reading up to the clock, and the earliest if they tie.
  A reading that was replaced in the same minute doesn't count. It's safe exactly when the block's row
  has been safe in every minute, and danger exactly when the row has shown danger. Otherwise it's near
  if that reading is within a degree of the limit, or else unknown. It never rises as the clock runs
  forward, and its danger stays. The buds may have been colder during a silence, so near doesn't mean
  that a striped block escaped. That choosing **Lowest** changes nothing outside the map is only tested.
- **A block's need tonight.** Its runs have every minute that needs protection, begin and end with such
  minutes, and join just when they're under 60 minutes apart. Its stake, its silent time, the water for
  all of its runs, whether a fan helps and whether one is enough are what its readings and the
  forecast give.
- **The plan,** for any settings. Each block has one line or else needs nothing, and has a line if any
  minute needs protection. The lines are ranked as described above, ties included, and each gets the
  first thing that applies, out of what those above it have left. The plan never spends more water or
  portable fans than she has, and a watered block is charged for all of its runs. The budget's four
  amounts and its "at least" follow from the lines. Two nights that are the same up to a moment give
  the same plan. Which lines say "and candles", "Keep valve shut" or "onward" is only tested, and so
  is reading and keeping the settings. The plan counts only the minutes before the clock, so it isn't
  proved that the water lasts to the end of a run that reads "onward".

### Where the proofs stop

- They cover the figures above, and not how they're shown. That the page shows the minute on its
  clock, and puts the right figure in the right place, is only tested.
- They take the estate as given: each block's stage and equipment, each stage's limit, and the size
  of the pond.
- Which of two events in one minute holds is only tested.

The compiler also checks that no view uses the whole night or its script. It wouldn't stop another
file in story/, such as land.stet, from passing the script on, though none does. The player's **Next
event** button does look ahead, for the time to jump to. No rule rests on a check at run time, though
the views' indexes and arithmetic keep their usual guards.

## What's only tested

Everything that's drawn or worded is only tested, and so are the lessons, the map and the controls.
The route numbers are measured in Chromium at three moments, 1440 and 390 pixels wide, and the map's
switch from 320 to 1920, in lowest_map.tests. Each panel has its own tests, and four files in site/src
go through the whole invented night on the page:

| | |
|-|-|
| figures.tests | The rows, the blocks' colors and lowest temperatures, the route and the pond agree with a plain model. |
| hindsight.tests | The log, the lessons, the timeline, and each spell's explanation and chart have all that has happened by the clock, and nothing later. |
| journeys.tests | A moment that's played, wound back, stepped or skipped to looks as it does in a new tab, with a spell picked, the rows sorted, and the log or the lessons open. This compares words, drawings and colors, and at six moments the lengths of bars. |
| planning.tests | The plan's lines and budget agree with a plain model, at about 60 moments that are played or scrubbed to, and with every forecast. |

They don't draw all 601 minutes. The first two take the minutes around each change, and others
spread over the night, and the third compares about 60 moments. Those three share a handwritten list
of the night's spells in mishaps.tests, which has to change if the story does. The tests'
temperatures come from the invented readings, and the weather model isn't checked against real
frost.

What stays in sight, and when an entry of water counts, depend on the browser, so none of that is
proved. It's tested in Chromium with an emulated touch screen, and not on a real phone:

| | |
|-|-|
| views/plan_settings.tests | Ten ways of finishing an entry leave the plan and the field agreeing, and the refusal is about her latest entry. |
| views/steady_plan.tests | The plan stays put as the clock is dragged, jumped or played, on phones, a tablet and a wide screen. |
| selection.tests | Each kind of control that selects a block shows its name and chart, in windows down to 320 pixels wide or high. |
| keyboard.tests | Tab and Shift+Tab go through the whole page on four screens, and through the map at 1, 2, 4 and 8 times. |

## The code

It's all in site/src.

| | |
|-|-|
| rules/ | The rules and their claims, with no vars or views. Start at replay.stet, or at plan.stet for the plan. totals.stet has only claims. |
| story/ | The land, the weather and the script, which invent the night when the page is built. |
| map/ | Contour tracing, and the estimate of the air between the sensors. |
| player.stet, selection.stet | The clock, and what's selected. Views see only the present snapshot. |
| views/ | The panels, with their styles and page tests. steady_plan.stet scrolls the page to hold the plan in place. |

It uses Stet's look, icons, data table, zoomable, tabs, dialog, tooltips and shortcuts. It leaves
out extra/panes, since the panels have to regroup on a tablet and a phone, which a CSS grid does,
and gain little from being resized. The plan's lines are a list of buttons, as the route's are, and
not a data table: their order is the plan, so they mustn't be sorted, and their panel is too narrow
for columns. A block's tooltip under **Lowest** is Stet's floating panel, since its ready-made tooltip
keeps the words that it opened with while the night plays on. Stet has no part for charts, so those
are plain SVG.
