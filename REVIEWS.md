# Reviews

## 2027-01-08, after the Barge tool (39bfdd9)
I drove the built page in Chromium by mouse, keys and touch: the barge's first two cases, refusals, drags
that end off a control, pinches, Take back, Compare, Undo under a pile of notices, reloads, two tabs, a kept
history that was cut short, and ten window sizes. I looked at pictures from the software GPU. Through the
rules alone, I grew each coast for 200 years, and played 45 random games of 60 changes each. Nothing
panicked, and I saw no wrong figure. I found one bug.

### Bug: after some dragging of the swell, a reload or Take back locks the coast for minutes
**Input.** On Hook Bay in the spring of year 7, paused, in a window of 1366 by 650, make 15 drags with Swell.
Each lasts ten seconds, and circles at about 450 pixels a second. Tip two barges, press Take back twice, and
then reload.

**Right answer.** Each should take a few seconds at most. The coast is six years old, and no time passed
during the drags. README.md gives 40 to 60 seconds for a hundred years, and names no cost for a drag.

**What it did.** The second Take back took **104 s**, to remove one barge, and the reload took **105 s**. The
page said "Catching up to the spring of year 7. You can draw again then." Before the drags, those took
0.3 s and 2.3 s. A history with only the last bearing of each drag opened in under 4 s, with the same figures.

The wait grows with all the dragging that she has ever done on that coast, and comes again at each reload.
The compass does it too: one drag of 30 s made a reload take 29 s, and a Take back 26 s. Dragging during play
also slows a reload: a twenty-year history that I wrote by hand, with as many turns as the 15 drags spread
over twelve years, took 73 s to open, against 9 s with none.

### For the owner to decide
These look deliberate, and README.md names most of them. I tried each.
1. **Play in an old tab erases newer work, with no warning.** Open two tabs, tip three barges in the first,
   and leave that page. Press Play in the second. The three barges are gone for good.
2. **A kept history that can't be read is overwritten, with no word.** With its last five characters cut
   off, the page opened on Hook Bay, and within seconds had kept that in its place.
3. **A barge is refused in any closed water, though its ticket says "any water".** This is README.md's open
   question, but it also covers puddles that the page doesn't count as lagoons. On Long Strand, four banks
   5 cells north, east, south and west of (100.5, 50.5) leave a hole of 9 cells that no barge can fill.
4. **A lagoon takes a barge just after it closes.** Left alone, Hook Bay closes at tick 4,059, in the summer
   of year 12. A barge at (30, 70) then tips a whole bank of 54,487 m³ in the lagoon. That lasts for under a
   second of Play, or for as long as she pauses there.
5. **A headland can make a lagoon's shore grow.** In Hook Bay's lagoon in year 14, a tap of Headland at
   (60, 64) lifts five cells of sunken sand, which the walker then dates to that season.
6. **Controls can still hide the tip of Hook Bay's spit in a short window.** On a first visit at 1366 by 500,
   the hint is over (104, 84) and the tools are over (110, 88). After New coast, Hook Bay, the timeline is
   over (110, 88) at 1280 by 550. The ticket's 1366 by 650 is clear both ways.

## 2027-01-08, a second look at the same program (efa18aa)
I looked where the review above didn't. In Chromium, with WebGPU drawn in software, I made 1,400 random
moves by mouse and keys, with time running between them. At 97 points I reloaded, and three stops had the
same figures, news and comparison as before. I also tried New coast twice over, held keys, Ctrl+Z with Caps
Lock, a Russian layout and nothing focused, full storage, a crash of the GPU's process, 240 moves of the
timeline while watching the GPU's memory, and a reload of 600 years. Through the rules alone, I tried eight
swells on each coast, 60 slanting jetties for sand that passes through, and 24 coasts crowded with rock and
rivers for parcels that pile up. Nothing panicked, and I saw no wrong figure. I found one more bug. The code
hasn't changed, so the one above still stands. Nothing was tried on a real GPU or phone.

### Bug: after two new coasts, pressing both Undos can destroy the coast that she just got back
**Input.** On a first visit, pause, and tip barges at (110, 40), (130, 40) and (150, 40). Choose New coast,
Long Strand, and two seconds later New coast, The Skerries. There are now two notices, each with an Undo.
Press the lower one, on "Long Strand has replaced your coast." Then press the one that's left.

**Right answer.** She has undone both new coasts, so she should have Hook Bay with her three barges, as she
does if she presses the upper Undo first. At the least, an Undo shouldn't throw her coast away with no way back.

**What it did.** The first Undo brought back Hook Bay, with 1,175,063 m³ supplied. The page still said "The
Skerries has replaced your coast", which was no longer so, and that notice slid down under the pointer. Its
Undo put a **bare Long Strand** in Hook Bay's place, with four figures of 0. There was no further notice, Take
back was disabled, and a reload gave the bare Long Strand. Her coast and its whole history were gone for good.

It needs both presses before the notices go. A true double click on the lower Undo did no harm.

### For the owner to decide
1. **A page that's left playing makes every later reload slow.** Play runs 300 years in an hour, and Fast in
   twelve minutes. Hook Bay with 600 years and no change took over two minutes to open, with nothing drawn.
   README.md gives the cost of a century. Only New coast, or a change in the past, ends that cost.
2. **A jetty makes sand of its own, as a cliff does.** On Long Strand, one from (120, 60) to (150, 40) touches
   no shore, yet adds 16,200 m³ to "Sand supplied" in five years, and grows ridges. So part of what Compare
   calls a jetty's gain is sand that it made, and not sand that it caught. README.md names only cliffs.
3. **A headland can't dam or turn a river.** On Long Strand in year 3, draw one from (25, 74) to (48, 76),
   across the mouth. The river runs on over the top of the new rock. README.md says only that it cuts a beach.
4. **Walk with Compare on mixes two times.** Tip a barge at (100, 50) on Hook Bay in year 7, and in year 21
   point at (72, 62). The sand is that of year 5, but the tints and dashes are those of year 21, so a bank
   that isn't there yet is tinted as Gained. README.md's limit names only later rock, rivers and surf.
5. **The compass takes an arrow with Alt or Ctrl as a change,** which the map and the timeline don't. Alt+Left
   is also the browser's Back. At the stop for year 7 of a coast in year 21, it turned the swell and dropped
   fourteen years, which only Take back restores.
