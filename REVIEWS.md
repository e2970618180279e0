# Reviews

## 2027-01-08, of commit 4369223

I found no wrong figure, and two small bugs in the plan's water field.

### What I tried

I drove the built page in Chromium, by mouse, keyboard and emulated touch, from 320 to 2560 pixels
wide. I tried no other browser, and no real phone.

- All 601 minutes, forward, backward and shuffled. The rows, the map under Lowest, the counts, the
  route, the pond and a block's explanation were the same each way, with no panic.
- At every minute, each block's lowest, its time in danger and silence, and the cold on its route
  stop agreed with a model of my own, fed from the rows. The pond's ledger always added up.
- The plan agreed with another model, fed from the charts, at 1,500 random moments and settings.
- Each sort both ways, each spell's button, the tooltips, zooming, the keys, restarting twice, Back
  and reloading. Odd, repeated and unfinished entries of water, and typing while the night played.

### Bugs

1. **A good entry of water still shows the refusal.** Open **Plan**. In "Water at dusk", enter 951 and
   press Enter, which is rightly refused. Then correct it to 950 and press Enter.
   - Right: the refusal goes, as it does for any other good value. README.md gives that sentence only
     to a refused entry, and 950 is allowed.
   - Seen: the red "Water at dusk is a whole number from 0 to 950. It's still 950 m³." stays, even
     after scrubbing. It's the same whenever she retypes the last good value, as in 773, 951, 773. The
     plan's figures are right.
2. **The click that leaves a refused entry is lost.** At 1440 by 900, go to 07:00 and open **Plan**.
   Type 951 as the water, and without pressing Enter, click the middle of Millrace's line.
   - Right: Millrace is selected, since selecting a line selects its block. That works after a good
     entry, such as 773.
   - Seen: the refusal appears, and the chart stays on Walnut until she clicks again. A tap at 390
     pixels wide is lost too.

### For the owner to decide

README.md or a ticket allows each of these, but they could mislead her.

1. **On a phone, the plan can ignore the water that the field shows.** Type 390 without Enter, and drag
   the timeline to 07:00 with a finger. The field still reads 390, but the plan is the one for 950:
   "Planned 774.0 m³", both blocks watered, and nothing short. Only the field's focus hints at that.
   After Enter it's 378.0 planned and 384.0 short. An entry counts when she leaves the field, and a
   click on the timeline does leave it, but a finger's drag doesn't. Should it?
2. **Under Lowest, Fox Gully is "Near limit" at 07:00, though nobody knows.** It was 0.4° above its
   limit at 03:05, and then silent until 06:45. Chapel, next to it with the same limit, fell to −3.1°.
   Fox Gully gets the same striped amber as Orchard, which missed only 20 mild minutes, and the map's
   key doesn't explain stripes. Scouts may take it to have come through. Should it be unknown? This
   is README.md's open question. Its other half keeps Orchard unknown from 22:30 until 04:40, where
   the ticket says safe.
3. **By touch, the map never gives a lowest's time or the silent time.** A tap selects the block, and
   a long press shows nothing. So on a phone, the map can't tell those two blocks apart.
4. **A block can be given water that would run out.** At 04:45, where the page opens, 500 m³ waters
   both Millrace and Heron Flat, with 7.5 left and nothing short. At those flows it's gone by 04:49.
   At 07:00, the same settings tell Heron Flat "Keep valve shut", and are 274.0 short. The page does
   say "onward", "at least" and "only the night so far". Likewise at 07:00, with a forecast of −2.0°
   and 501 m³, Millrace is watered with 0.5 left and its run not over. Is that warning enough?
5. **A colder forecast adds nothing for a silent minute.** At 07:00, Fox Gully has a portable fan. With
   a forecast of −2.0° it loses that, and falls behind Chapel and Orchard, since its 3 h 35 of
   silence still weighs half a degree. The plan's ticket asks for this, in its case 4.

## 2027-01-08, a second review, of commit dc98b35

I found no wrong figure. I found three bugs, each of which leaves what she's looking at out of sight.
The code hasn't changed since the review above, so its bugs and questions are still open.

### What I tried

I drove the built page in Chromium, by mouse, keyboard and emulated touch, and looked where the first
review didn't. I tried no other browser, real phone or screen reader, and no night but the invented one.

- At all 601 minutes, these agreed with a model of my own, fed from the charts and the log: time saved,
  running time, each stop's cause, each spell's causes and their minutes, where the water went, the
  pond's level and its "dry by" time. The log had just the entries so far, and **Next event** and
  **Previous event** always landed on the right one.
- I read each wording that the lessons, the explanations and the pond's outlook take during the night.
- Text that's cut off or overlaps, at 21 window sizes and five moments, with short windows and phones
  held sideways. There was none, but for 7 pixels of sideways scrolling in the rows at 1240 by 600.
- Where the page scrolls to after a tap or a drag, double clicks, the keys with the guide open, the
  focus when its row moves or its button goes, and picking a forecast while the night plays.
- Five whole nights in a row at 30 min/s. Each took 20 s, or 26 s with the processor slowed six
  times, and the memory settled at about 6 MB.

### Bugs

1. **On a phone, scrubbing pushes the plan off the screen.** At 390 by 664, by touch, go to 07:00, open
   **Plan**, and scroll until it's just under the timeline. Drag the timeline to 21:00, and back to 07:00.
   - Right: the plan is still there to read. Its ticket says "She can scrub while reading it".
   - Seen: it ends up 493 pixels lower. She began with the budget and ten lines, and now sees the pond
     and the route, with no budget and no line. One drag from 04:45 to 07:00 moves it down by 180. At
     360 by 640 it goes off the screen too, and at 390 by 800 five of its eleven lines are left.
2. **On a short phone, tapping the route's worst stop hides its name and most of its chart.** At 375 by
   553, by touch, go to 07:00, scroll to the route, and tap Millrace.
   - Right: the block's name and chart come into view, as they do for School. README.md says "Select a
     block in the rows, on the map or in the route to see its chart."
   - Seen: the page stops with the name and three quarters of the chart above the screen or behind the
     timeline, until she scrolls up. Heron Flat, the second stop, is much the same. At 320 by 568
     Millrace's plot is hidden altogether, and at 390 by 664 just its name is.
3. **The keyboard's focus goes to things that can't be seen.** At 1440 by 900, go to 07:00, choose
   **Lowest**, click **Zoom in** once, and press Shift+Tab.
   - Right: The Sink has the focus, so the map shows it, with its tooltip beside it.
   - Seen: the map doesn't move, and The Sink stays outside it. Its tooltip, which names no block,
     opens over the scouting route. Ten of the 14 blocks are focused while two thirds or more of them
     is out of sight. Likewise at 1024 by 600, going back by Shift+Tab from **Radio and log** focuses
     five buttons that are wholly behind the timeline, among them Chapel's and Sun Trap's rows.

### For the owner to decide

1. **A swipe to scroll moves the clock, if it begins on the timeline.** On a phone the timeline stays at
   the top, while the clock scrolls away. Reading the plan at 07:00, a swipe straight down from the
   timeline took the clock to 04:37, and the water needed from 774.0 to "at least 474.1". The plan does
   say that it covers only the night so far, but the rows give no time. Should only a sideways drag scrub?
2. **A stop can open a spell that doesn't have its cause.** At 06:00 Millrace's stop says "Breakdown",
   and selecting it explains only "Pond ran dry", since a block opens at its latest spell. Should a
   stop open the spell that it names?
3. **Going to an event that led up to a spell closes the explanation.** At 07:00, select Heron Flat,
   and click 00:25, Willow's wrong valve. The list gives way to "No cold or silent spell here as of
   00:25", and nothing takes her back. That follows from showing nothing ahead of the clock. Does she
   need a way back?
4. **Typing a colder forecast does nothing.** With the list focused, typing "+1.5" picks +1.5°, but
   typing "-2" leaves it as it was, without a word. The arrow keys and the mouse work. Should it pick −2.0°?
5. **Windows' high contrast colors, as Chromium emulates them, hide some of the drawings.** With a white
   background, the chart's line for the buds is white on white, and the timeline's handle is gone. In
   the rows, cold and silent spells are the same empty box. Nothing promises that mode. Is it wanted?
