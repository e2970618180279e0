# Reviews

## 2027-01-08, of commit 4369223

I found no wrong figure, and two small bugs in the plan's water field.

### What I tried

I drove the built page in Chromium, by mouse, keyboard and emulated touch, from 320 to 2560 pixels
wide. I tried no other browser, and no real phone.

- All 601 minutes, forward, backward and shuffled. The rows, the map under Lowest, the counts, the
  route, the pond and a block's explanation were the same each way, with no panic.
- At every minute, each block's lowest, its time in danger and silence, and the cold on its route
  stop agreed with a model of my own, fed from the rows. The pond's ledger always added up.
- The plan agreed with another model, fed from the charts, at 1,500 random moments and settings.
- Each sort both ways, each spell's button, the tooltips, zooming, the keys, restarting twice, Back
  and reloading. Odd, repeated and unfinished entries of water, and typing while the night played.

### Bugs

1. **A good entry of water still shows the refusal.** Open **Plan**. In "Water at dusk", enter 951 and
   press Enter, which is rightly refused. Then correct it to 950 and press Enter.
   - Right: the refusal goes, as it does for any other good value. README.md gives that sentence only
     to a refused entry, and 950 is allowed.
   - Seen: the red "Water at dusk is a whole number from 0 to 950. It's still 950 m³." stays, even
     after scrubbing. It's the same whenever she retypes the last good value, as in 773, 951, 773. The
     plan's figures are right.
2. **The click that leaves a refused entry is lost.** At 1440 by 900, go to 07:00 and open **Plan**.
   Type 951 as the water, and without pressing Enter, click the middle of Millrace's line.
   - Right: Millrace is selected, since selecting a line selects its block. That works after a good
     entry, such as 773.
   - Seen: the refusal appears, and the chart stays on Walnut until she clicks again. A tap at 390
     pixels wide is lost too.

### For the owner to decide

README.md or a ticket allows each of these, but they could mislead her.

1. **On a phone, the plan can ignore the water that the field shows.** Type 390 without Enter, and drag
   the timeline to 07:00 with a finger. The field still reads 390, but the plan is the one for 950:
   "Planned 774.0 m³", both blocks watered, and nothing short. Only the field's focus hints at that.
   After Enter it's 378.0 planned and 384.0 short. An entry counts when she leaves the field, and a
   click on the timeline does leave it, but a finger's drag doesn't. Should it?
2. **Under Lowest, Fox Gully is "Near limit" at 07:00, though nobody knows.** It was 0.4° above its
   limit at 03:05, and then silent until 06:45. Chapel, next to it with the same limit, fell to −3.1°.
   Fox Gully gets the same striped amber as Orchard, which missed only 20 mild minutes, and the map's
   key doesn't explain stripes. Scouts may take it to have come through. Should it be unknown? This
   is README.md's open question. Its other half keeps Orchard unknown from 22:30 until 04:40, where
   the ticket says safe.
3. **By touch, the map never gives a lowest's time or the silent time.** A tap selects the block, and
   a long press shows nothing. So on a phone, the map can't tell those two blocks apart.
4. **A block can be given water that would run out.** At 04:45, where the page opens, 500 m³ waters
   both Millrace and Heron Flat, with 7.5 left and nothing short. At those flows it's gone by 04:49.
   At 07:00, the same settings tell Heron Flat "Keep valve shut", and are 274.0 short. The page does
   say "onward", "at least" and "only the night so far". Likewise at 07:00, with a forecast of −2.0°
   and 501 m³, Millrace is watered with 0.5 left and its run not over. Is that warning enough?
5. **A colder forecast adds nothing for a silent minute.** At 07:00, Fox Gully has a portable fan. With
   a forecast of −2.0° it loses that, and falls behind Chapel and Orchard, since its 3 h 35 of
   silence still weighs half a degree. The plan's ticket asks for this, in its case 4.
