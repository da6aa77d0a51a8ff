# Reviews
Nothing below is still open. Bugs 1 to 4 are fixed, and so is the change at 6:00. The owner has kept the rest as it is, and README.md gives each as a rule or a limit.

## 2027-01-08, at 6d5b88d
Places are in meters from the middle of town, with y growing downward. The window is 1500 by 900, and each case starts on a fresh page. All three bugs were seen in Chromium, with the software GPU.

### Bugs, worst first

**1. A truck that's tipping when the dump moves goes back to work nearly full.**
- Input: in town 1, choose Dump, run at ¼×, and pause as the clock turns 7:19. Coral has been tipping for 20 seconds, and still has about 3,190 bags. Click the block at (−800, −150), next to the dump, and play.
- Right answer: Coral takes the rest of its load to the new dump, and then resumes. README.md says that when the plan changes, trucks "tip before they resume", and that a full truck goes to the dump "whatever is changed on the way". Coral does that if the same click comes at 7:18:41, and that morning ends at 12:25.
- What it did: Coral drove past the new dump and over the river, collected two streets, and came all the way back to tip at 7:43. The banner said "43 minutes late", against a forecast of 12:22. Outside the page, it did the same at each of nine moments from 10 to 200 seconds into the tip.
- A truck that has lost Big does it too, though it should collect no other street "until it has tipped". Outside the page, Coral lost Big at 5,000 bags, and the dump moved when it had 3,294 left. It shrank and set off for its tour.

**2. While riding along, a stroke paints streets that the brush never touched, and misses those that it crossed.**
- Input: pause at 6:55, click Coral's name, choose Lime, and wait for the map to settle. Hold the mouse button down in the middle of the map. Press P, wait 8 seconds, and press P again, at 7:07. Once the map has settled, move the mouse by one pixel.
- Right answer: Lime gains the five streets whose middles passed under the ring, with 768 bags, as it does if the mouse trembles by a pixel all the while. At the least, it gains no other street. README.md says that "a stroke paints only along its path, however it winds, and just as far as the brush's ring".
- What it did: the label said "Lime gains 0 bags", and after the one pixel, "Lime gains 327 bags". Those are the streets at (439, −756) and (462, −871), whose middles were never nearer than 58 m and 34 m to the center of a ring that reaches 25 m. None of the five was painted.

**3. Find an alley says that no alley between two odd junctions would help, when one would.**
- Input: press Next town, and then Find an alley 19 times, letting each search end. Then point at (431, −414).
- Right answer: it opens that alley, which joins two white dots. README.md says that it "tries each one that joins two odd junctions, and opens the best". If it's only meant to try two dots of the same district, then the message and README.md shouldn't say more than that, since all dots look alike.
- What it did: the last search said "No alley between two odd junctions would help." With that still on the screen, the preview said "197 m less doubling back" and "1 minute sooner", and a click gave just that. The three searches before had opened alleys that saved only 75, 32 and 22 m. Outside the page, each of towns 1 to 6 ended with such an alley left over, though the first search was right in all hundred.

### For the owner to decide
- **Should a change at 6:00 give a fresh morning?** Pause, restart the morning, close the three bridges, move the dump to (656, −581), and play. All six trucks are stranded at the old dump. The banner says "100,000 bags cut off" at 6:02, while the panel says 52,653. README.md allows it, but bags that can be reached are called cut off. With the bridges open, moving town 1's dump at 6:00 costs up to 5 minutes over the forecast.
- **Should Find an alley have a time limit?** README.md says that planning is slow if streets are given out by lot. In a copy of the page that starts that way, one search took about 160 seconds. Few people would paint that, and a search after 30 long random strokes took well under a minute.
- **May the banner hide the map's two buttons on a small phone?** At 320 by 568 it covers Help and Show the whole town for as long as it shows.

### What else was tried, with nothing found
- The tests of the big truck's six cases, and the help and the panel at 320 pixels and on a phone that's held sideways.
- Sixty random steps on the page, with every tool, Big, Undo and Redo. After each, the bags totaled 100,000, each truck's parts added up to its Done, and at most one Big was on.
- Eighty random changes in each of the hundred towns, outside the page, many in a pause or during a tip, and some back to an earlier layout. There was no panic, no overfull truck and no street collected twice, and every bag reached the dump once the bridges were open.
- Pointing at every block, alley and bridge of all hundred towns, outside the page.
- F and Escape while the help is open.

## 2027-01-08, a second review, at c8a7424
This one looks where the first didn't, mostly by sending Chromium's own mouse, key and touch events to the built page. Places and the window are as above, and each case starts on a fresh page. The code hasn't changed, so the three bugs above are still open. The three below are smaller, and none loses a bag or breaks a proved rule.

### Bugs, worst first

**4. Nudging the mouse during a stroke of the keys paints a band across town.**
- Input: pause, press 3 for Lime, and leave the mouse at (1100, 300). Tab to the map, and press Shift+Tab and Tab, which puts the crosshair in the middle, over the river. Hold Space, move the mouse by one pixel, and let Space go.
- Right answer: Lime gains nothing, or at most the streets under the ring at the mouse. README.md says that "a stroke paints only along its path", and neither the crosshair nor the mouse crossed the town.
- What it did: the label went from "Lime gains 0 bags" to "Lime gains 4,545 bags". Lime got a straight band of Sky's streets, over a kilometer long, from the river to the mouse. The forecast went from 12:34 to 13:49. Undo takes it back.

**5. After Undo, the alley under the pointer has no preview.**
- Input: pause, and point at (−190, −106), where the label says "Open this alley" and "182 m less doubling back". Click, press Ctrl+Z, and rest the pointer there.
- Right answer: the same label, since the town is as it was. README.md says that an alley is previewed "within a quarter second of the pointer or the crosshair resting", and excepts only the dump's own block.
- What it did: there was no label after two seconds, nor after the mouse moved a few pixels and rested again. There's none between the click and the Undo either. A test expects that much, but README.md doesn't say so.

**6. A parked truck jumps when it's given a street.**
- Input: pause at 11:55, when Lime is parked on the north side of the dump, at (−972, −175). Choose Lime, and click the waiting street at (631, −297).
- Right answer: Lime stays there until the clock moves. README.md says that a truck that's done "sets out from there", and that "when the plan changes under them, trucks don't jump".
- What it did: with the clock still paused, Lime vanished from its place and was drawn at the dump's gate, 97 m away, mostly under Violet.

### For the owner to decide
- **Should a good alley be able to make this morning much later?** In town 2, pause at 9:30 and open the alley at (1178, −208). The label says "13:22, 7 minutes sooner", but that morning ends at 13:59, against 13:29 with no change. README.md allows it, but the label gives no warning. Outside the page, each of towns 1 to 8 had an alley that shortens a full morning, and yet costs about 13 to 30 minutes if it's opened partway through one.
- **Should the brush take a street that it crosses anywhere?** It only takes one whose middle comes under the ring, which neither the page nor README.md says. Zoom in on the street at (631, −297) until the ring is half its length, and drag right across it, 30 m west of its middle. Lime gains 0 bags, though the hint says "Drag over streets to give them to this truck".
- **Should riding along keep up at 16×?** Follow Coral from 6:00, and at 7:29 there's no truck in the picture. Outside the page, Coral was off the map in 30% of its morning's frames, for up to 0.6 seconds at a time. At 1× and 4× it never was.
- **May Find an alley make the last truck later?** It goes by doubling back alone. In town 5 its first choice moves 13:13 to 13:20, and its message says so. Outside the page, the first choice was later in 10 of the 100 towns, and by 23 minutes in town 67.
- **Should the page work in a high-contrast theme?** With Chromium's forced colors, the paint buttons are blank boxes until they're chosen, and the bars and both legends' marks vanish.

### What else was tried, with nothing found
- Next town through all hundred towns and back to the first. Each one's doubling back and last Done on the page were the same as outside it. No town has roads or bridges that cross, or a block that isn't convex.
- 3,000 more random layouts outside the page, with up to six colors in dabs and up to an alley in every block. There was no panic, and each forecast brought every bag that could be reached to the dump.
- The whole town painted Lime, which ends at 42:15, and where a search took 3 seconds. Giving Rose the four roads around the dump then gave it no odd junctions and no repeats.
- Big by keyboard in a sorted table, where the focus stays on the button as its row moves. Redo's keys after Undo is disabled under the focus, and R, P, 3 and Ctrl+Z while the help is open.
- A stroke that's let go over the panel, Escape while a message shows, a pinch that starts with both fingers on one spot, and declining a reload.
- Touch screens of 320 by 568, 568 by 320, 667 by 375 and 390 by 844.
- A hundred changes of town, with a stroke in each and drawing turned off, over which the browser's memory stayed level.
