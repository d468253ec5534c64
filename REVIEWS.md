# Reviews

## 2027-01-08, after the Barge tool (39bfdd9)
I drove the built page in Chromium by mouse, keys and touch: the barge's first two cases, refusals, drags
that end off a control, pinches, Take back, Compare, Undo under a pile of notices, reloads, two tabs, a kept
history that was cut short, and ten window sizes. I looked at pictures from the software GPU. Through the
rules alone, I grew each coast for 200 years, and played 45 random games of 60 changes each. Nothing
panicked, and I saw no wrong figure. I found one bug.

### Bug: after some dragging of the swell, a reload or Take back locks the coast for minutes
**Input.** On Hook Bay in the spring of year 7, paused, in a window of 1366 by 650, make 15 drags with Swell.
Each lasts ten seconds, and circles at about 450 pixels a second. Tip two barges, press Take back twice, and
then reload.

**Right answer.** Each should take a few seconds at most. The coast is six years old, and no time passed
during the drags. README.md gives 40 to 60 seconds for a hundred years, and names no cost for a drag.

**What it did.** The second Take back took **104 s**, to remove one barge, and the reload took **105 s**. The
page said "Catching up to the spring of year 7. You can draw again then." Before the drags, those took
0.3 s and 2.3 s. A history with only the last bearing of each drag opened in under 4 s, with the same figures.

The wait grows with all the dragging that she has ever done on that coast, and comes again at each reload.
The compass does it too: one drag of 30 s made a reload take 29 s, and a Take back 26 s. Dragging during play
also slows a reload: a twenty-year history that I wrote by hand, with as many turns as the 15 drags spread
over twelve years, took 73 s to open, against 9 s with none.

### For the owner to decide
These look deliberate, and README.md names most of them. I tried each.
1. **Play in an old tab erases newer work, with no warning.** Open two tabs, tip three barges in the first,
   and leave that page. Press Play in the second. The three barges are gone for good.
2. **A kept history that can't be read is overwritten, with no word.** With its last five characters cut
   off, the page opened on Hook Bay, and within seconds had kept that in its place.
3. **A barge is refused in any closed water, though its ticket says "any water".** This is README.md's open
   question, but it also covers puddles that the page doesn't count as lagoons. On Long Strand, four banks
   5 cells north, east, south and west of (100.5, 50.5) leave a hole of 9 cells that no barge can fill.
4. **A lagoon takes a barge just after it closes.** Left alone, Hook Bay closes at tick 4,059, in the summer
   of year 12. A barge at (30, 70) then tips a whole bank of 54,487 m³ in the lagoon. That lasts for under a
   second of Play, or for as long as she pauses there.
5. **A headland can make a lagoon's shore grow.** In Hook Bay's lagoon in year 14, a tap of Headland at
   (60, 64) lifts five cells of sunken sand, which the walker then dates to that season.
6. **Controls can still hide the tip of Hook Bay's spit in a short window.** On a first visit at 1366 by 500,
   the hint is over (104, 84) and the tools are over (110, 88). After New coast, Hook Bay, the timeline is
   over (110, 88) at 1280 by 550. The ticket's 1366 by 650 is clear both ways.
