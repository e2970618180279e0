# Vineyard Frost Night Replay

After a spring frost, a vineyard manager has to decide where to inspect buds first, and what to do
differently tonight. This page replays one night at Heron Hollow, from 21:00 to 07:00, to help her
with both. It shows when each of 14 blocks was in danger, and what the fans and sprinklers achieved.
The estate, the bud limits and the night are all made up, so don't farm by them.

## Running it

It's a web page with no server, written in Stet. You need `stet`, and Node 22.15 or later.

    stet run --watch    # serves the page at http://127.0.0.1:8080
    stet prove          # proves its claims
    stet test           # runs its tests, which takes several minutes and needs Chromium

The page opens paused at 04:45. Drag along the timeline to move the clock, which pauses it. Press `?`
for a guide to the terms and the keys. Here is the whole job, from the night to tonight's plan:

1. **Replay the night.** Press **From dusk**. After a minute the clock stops at 07:00, and the pond
   says "Ran dry at 05:40".
2. **See which blocks were frosted.** Press **Lowest** under the map. Millrace is red at −5.3°. The
   Sink fell to −5.5° but is safe, since its buds are dormant.
3. **Read the scouting route.** It has 10 stops, and begins with Millrace, Heron Flat and Fox Gully.
4. **Find out why.** Select Millrace in the route, in the rows or on the map. Beside its chart it says
   "1 h 00 in danger, down to −5.3° at 06:10", blames the pond, and shows that 221.0 m³ were wasted on
   Willow. Any red or striped stretch in a row opens in the same way.
5. **Read the lessons.** Open **For tonight**. The first is to tag Willow's valve and keep it shut.
6. **Plan tonight.** Open **Plan**. The sprinklers need 774.0 m³, which a full pond covers. Type 390
   as the water at dusk, and press Enter. Heron Flat is still watered, but Millrace now gets "Portable
   fan and candles" and "Keep valve shut", and the budget is 384.0 m³ short.

## The rules

A rule that's marked **Always** must hold whatever else changes. A *switch* is a start, stop or fault
of a fan or sprinklers. A *spell* is a stretch of time in which a block's condition stays the same.
The *estate's order* is that of the blocks' codes, from A1 to C4, and it settles ties between blocks.

### Time, danger and silence

- **Always:** A moment shows the same figures however it's reached, and uses only the events up to
  then. With the same settings, it gives the same plan too.
- **Always:** Each block is judged by its own growth stage. It's in danger at or below that stage's
  limit, near within a degree above it, and otherwise safe.
- **Always:** Silence is unknown, and never safe. A reading stands for five minutes, until the next is
  due.
- Totals and the plan count whole minutes that have passed, so a spell that has just begun shows 0 min.
- If a block has two readings or two switches in one minute, only the one that was filed last counts.
- When the rows are sorted by temperature or margin, a silent block counts as the coldest.

### Equipment and water

- **Always:** The pond drops by just what's sprinkled. Once it's dry, an open valve gets nothing.
- In the minute that it runs dry, what's left goes to the blocks in the estate's order. A block that
  gets some counts as running for that minute, and one that gets none has "No water".
- Sprinklers that are started with no flow count as having failed.
- An inversion is how much warmer the air is at a fan's height. Under 1.5°, it's too weak for a fan.
- "Saved" is the time that running equipment kept the buds above their limit, while a probe in the
  open air beside them was at or below it.
- A block's water is called wasted, in the lessons and in an explanation alike, if its open air was
  known to be at least 4° above its limit throughout.

### The scouting route

- A block joins the route once it has been in danger or silent. The route is ranked by weight, and not
  by walking distance. Weight is degrees below the limit times minutes, so a minute exactly at the
  limit adds none. A silent minute weighs half a degree, however mild the last reading was.
- **Always:** A block's causes add up to just the weight that ranks it, and its stop names the heaviest
  of them, over all of its spells so far.
- A tie between causes goes to the one with more minutes, and then to the one that came first. A cause
  that has only just begun takes part, with no weight and no minutes.

### A spell's explanation

- Its events go back 30 minutes before it, or further if that's needed to reach the switch that left
  the block's equipment as the spell found it. Each appears once, in the log's order. The "Pond ran
  dry" entry has to be as recent as the block's own events, or it's left out.
- A spell with "Pond ran dry" among its causes also lists every block's sprinkler switches, from dusk
  through the minute at which the log says that the pond ran dry. It says how much water each block
  drew, largest first, and leaves out a block that drew none.
- **Always:** The water in an explanation is the same as in the pond's ledger at that moment.

### The map

- The cold air is an estimate by height, from the sensors that are reporting. It colors the ground, and
  never decides a block's condition.
- A route number has its center inside its own block, touches no other, and hides no name, temperature
  or equipment. The block's equipment moves to the right to make room for it.
- Under **Lowest**, a block shows the lowest reading at its buds from dusk through the clock's minute,
  or the earliest if they tie, and is colored by that reading against its own limit. Pointing at it
  gives the time, and a screen reader gets that with its name and condition.
- From a block's first silent minute, **Lowest** stripes it and says how long it was silent, since the
  buds may have been colder then. Near and danger keep their colors, but a block that would be safe is
  unknown. It still shows its lowest reading, or "?" if it has none.
- **Always:** A block's lowest never rises as the clock runs forward, and once it shows danger, it does
  so for the rest of the night.
- **Always:** Choosing **Now** or **Lowest** changes nothing outside the map.
- The map's cold air, equipment, pond and route follow the clock either way. The choice survives
  playing, scrubbing and selecting, and a reload goes back to **Now**.

### Tonight's plan

- Tonight's air is each open-air reading so far plus the forecast, and inversions don't change. A
  minute needs protection if that air is at or below the block's limit plus 1.0°, or its sensor was
  silent.
- **Always:** Every minute that needs protection, silent or not, is inside one of its block's *runs*.
- Runs that are under 60 minutes apart join. The gap is then watered, and a fan is judged on it too. A
  run ends at the first minute outside it, and reads "onward" if that's the clock's minute.
- A block's *stake* is weighed as the route is, but on tonight's air. Blocks that have runs are served
  by stake, highest first. The rest are under "Nothing needed", and have no line. Each block that's
  served gets the first of these that applies:
  1. It gets its sprinklers, if it has them and the water still left covers all of its runs. Millrace
     takes 1.1 m³/min, Heron Flat 1.2 and Willow 1.3. If the water won't cover them, its line says "Keep
     valve shut", and a later, smaller need may still fit.
  2. It gets its own fan, if a fan helps.
  3. It gets a portable fan for the whole night, if one is left and a fan helps.
  4. It gets candles, which never run out.
- A fan warms by half of the minute's inversion, rounded down to a tenth, and not at all if that's too
  weak or unknown. It helps if it warms any minute of the block's runs. It comes with candles unless
  tonight's air plus the warming is known to be above the limit in every one of those minutes.
- **Always:** The plan never spends more water or portable fans than she has, and never waters a block
  for only part of its runs.
- The budget gives the water that all sprinkler blocks need, what's planned, what's left, and how far
  the water at dusk falls short of the need. The need says "at least" while a sprinkler block's run
  reads "onward".

### The plan's settings

- She picks the forecast against last night, from −4.0° to +4.0° by halves, and the portable fans, from
  0 to 5. She types the water at dusk, from 0 to 950 whole m³, and "774.0" counts as whole.
- They start at 0.0°, 2 fans and 950 m³, and a reload puts those back. They survive playing, scrubbing
  and leaving the plan, and change nothing outside it.
- **Always:** Once she has pressed Enter, left the water field or touched the timeline, the plan is for
  the water that the field shows. Typing alone changes nothing, even while the night plays.
- Any other water is refused with a sentence that says why, and the last good value stands. The refusal
  goes when she enters a good value, even the one that already stands. Leaving the field without typing
  isn't an entry, but pressing Enter again is.

### What stays in sight

- Under 1240 pixels wide the page scrolls, and the timeline stays at the top.
- **Always:** The plan stays put while the clock moves, and she can still scroll wherever she likes.
- That applies once she has scrolled as far as its settings. If a tablet shows a block's name and chart
  above just the start of the plan, it's the chart that stays. A plan that gets shorter keeps its room
  on the screen, so there may be a blank space below it.
- **Always:** Selecting a block brings its name and whole chart into sight below the timeline, however
  long its explanation is. Where the whole dashboard fits the window, it scrolls nothing.
- **Always:** Whatever the keyboard reaches comes into sight. The zoomed map moves to show such a block,
  at the same zoom, with any tooltip beside it. Clicking a block doesn't move the map.
- That block goes as near to the middle as the map's edges allow, and if it's too big, its name and
  temperature show. It keeps the tooltip until she moves the pointer over a block.

## What's proved, and what's only tested

The proofs hold at any moment of any night, and not just the invented one. They take the estate's
facts as given, and cover the figures but not how they're shown. Replaying the night to a moment is
proved to finish without crashing. The rest is proved right whenever it gives an answer, but isn't
proved never to crash. No rule rests on a check at run time.

| Subject | Proved | Only tested |
|-|-|-|
| Time | Two nights that are the same up to a moment give the same replay and plan at it. The log is in order, stops at the clock, and has each radio call, an entry for each switch, and the pond running dry. | The page shows the minute on its clock. Of two events in a minute, the last holds. The log words each switch rightly, has the silent sensors, and has nothing extra. |
| Blocks | Each minute's condition, the spells, the cold, the time saved, the time in each condition and the counts of blocks follow from the readings and the equipment. | The time that the equipment ran is right. |
| Water | Equipment follows its latest switch. The pond's level, each block's water and the "dry by" time follow from the valves. An explanation has the ledger's amounts in order, and marks waste by the rule. | The lessons call the same water wasted. |
| Causes | Each minute of a spell has a cause that fits it, and once a block's water has run out, its cold is blamed on the pond alone. | A late start is told from a breakdown, catching up is recognized, and each cause shows the right minutes. |
| A spell's events | They have the block's entries from 30 minutes before, and for a dry pond the sprinkler switches. They have nothing else of another block's, and keep the log's order. | They go further back for the last switch, and include "Pond ran dry". |
| The route | It has just the blocks that have been in danger or silent, with the right weights and order. Each stop names its heaviest cause, and the causes add up to its weight. | The route numbers fit on the map. |
| Lowest | It's the first of the coldest readings, is judged by the rules above, never rises, and keeps its danger. | The choice changes nothing outside the map. |
| The plan | The runs, the stakes, the order, what each block gets and the budget follow the rules above, for any settings. It leaves out no minute that needs protection, and never overspends. | The right lines say "and candles", "Keep valve shut" and "onward". The settings are read and kept. |

Everything that's drawn or worded is only tested, and so are the lessons, the controls and what stays
in sight. The tests in whole_night/ go through the invented night on the page, around each change and
at minutes in between, but not at all 601. They compare it with plain models, and with a new tab.

The compiler also checks that no view uses the whole night or its script, though it wouldn't stop
another file in story/ from passing the script on. **Next event** does look ahead, for the time to
jump to.

## Known limits

- Stet's pages are experimental. This one has been tried only in Chromium, with emulated touch.
- The weather is invented, and hasn't been checked against real frost.
- Silence can rank too high or too low, and a colder forecast adds no weight to it.
- The plan assumes that tonight repeats last night's shape, and counts nothing after the clock or
  07:00. So a run that reads "onward" may need more water than it's given.
- A stop opens its block's latest spell, which may not have the cause that it names.
- Going to an event from before a spell closes the spell's explanation.
- Typing "-2" picks no forecast, so use the arrow keys or the mouse.
- Touch gives no tooltip on the map, and a swipe down from the timeline moves the clock.
- The log and the lessons aren't held in place, so the clock can move them on a phone.
- High contrast colors hide some of the drawings.

## The code

It's all in site/src, and a file's styles and tests are beside it, under the same name.

| Where | What's there |
|-|-|
| rules/ | The rules and their claims have no vars or views. Start at estate.stet for the estate's facts, replay.stet for a moment, or plan.stet for the plan. |
| story/ | The land, the weather and the script invent the night when the page is built. |
| map/ | These trace the contours, and estimate the air between the sensors. |
| player.stet, selection.stet | These hold the clock, and what's selected. Views see only the present moment. |
| views/ | These draw the panels. layout.stet names the elements that are measured or scrolled to. |
| app.tests, keyboard.tests | These test the page as a whole. The first also runs the example above. |
| whole_night/ | These tests go through the whole night. Change mishaps.tests if the story changes. |
| driver.tests | It has the steps that the page tests share. |

The claims' spec functions and the tests' plain models repeat some rules and figures on purpose. Don't
merge them with the code that they check, or one slip would change both.

The page uses Stet's look, icons, data table, zoomable, tabs, dialog, tooltips and shortcuts. It leaves
out extra/panes, since the panels have to regroup on small screens, which a CSS grid does. The route
and the plan are lists of buttons and not data tables, since they mustn't be sorted, and the plan's
panel is too narrow for columns. The map's tooltip is Stet's floating panel, since the ready-made one
keeps the words that it opened with while the night plays. Stet has no part for charts, so those are
plain SVG.
