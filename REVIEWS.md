# Reviews

## 2027-01-08, at 24b922e

Two small bugs, both in how the availability field behaves. I found no wrong verdict, cycle or count
of trips, and no panic.

### What I tried

All of it was on the built site, in Chromium.

- 250 generated studies at availabilities from 10 to 100, against a model written for this review.
  The verdict, the cycle and the tonnes agreed on all, in the editor and as a version.
- Searches of 70 of those, using the last offer of each of the 39 that had one. Each was clean, with
  the figures that it showed. Searches of Today at 11 availabilities, and of six studies with 24
  stages and 12 zones, of which the slowest took 8 s.
- The edges: a zone's ends, a zone with no length, cycles of 3600.0 and 3600.1 s, cycles of 360.0
  and 360.1 s at 10%, and odd entries for the availability.
- With real key and mouse events: typing and then clicking at once, double clicks, Ctrl+Z, dragging,
  reordering a locked stage, odd names, and deleting every version and putting them back.
- Storage that's full, blocked, cut short or partly damaged, two tabs, a frozen tab, and 39 versions.

### Bugs, worst first

**1. Ctrl+Z puts the availability back to 100 if the cursor is in a field.**

- **Input:** with nothing stored, type 75 for the availability and press Tab. Open Flat out, which
  gives 600 t/h and says "Undo brings back the trip that you had". Click in stage 1's time, type
  nothing, and press Ctrl+Z once. Then click on the page's title.
- **Right answer:** the availability is still 75. The ticket and README.md say that Undo leaves it
  alone, and Ctrl+Z is the page's listed key for Undo.
- **What it did:** the cursor jumped to the availability field, which showed 100 while the output
  still said 75%. After the click, 100 was stored and the output was 810 t/h, with no notice. The
  trip wasn't brought back.
- It also happens with one Ctrl+Z too many: type 75, Tab, set stage 4's time to 15, Tab, press Ctrl+Z
  twice, and click away. Today then gives 720 t/h and not 540, also after a reload. The Undo button,
  and Ctrl+Z with the cursor in no field, do leave it alone.

**2. The first click after typing an availability can be lost.**

- **Input:** with nothing stored, in a window of 1440 × 900, type 75 for the availability. Without
  pressing Tab or Enter, click "Find the seconds" with the mouse, halfway up the button.
- **Right answer:** a search starts, as it does after typing a stage's time in the same way.
- **What it did:** it took the 75, but no search started, and nothing was said. The button moved
  18 px while the mouse was down. A second click is needed.
- It's the same at 1280 × 720 and 1920 × 1080, and in going from 75 to 100, but not from 75 to 50.
  "Open" and "Delete" in the table miss the click at some sizes and scroll positions too. Ticket case
  4 (type 80, and open Tuned to the rope) left Today in the editor at 1440 × 900, with that row at
  the foot of the window.

### For the owner to decide

These are gaps that README.md or a test names. I saw each, and don't count them as bugs.

- **Should the pull allow for the steepest instant of a stage that's all easing?** In Today, set stage
  2 to 0.60 m/s in 0.5 s. It shows 1.20 m/s², and warns of a pull of 565 kN, where the peak is 560. At
  1.0 s with 0.5 s of easing it still shows 1.20 m/s², but the pull is 541 kN, and that warning goes.
- **Is the available time one unbroken stretch in each hour?** Counting so hides gains that add up
  over a shift. At 75%, Tuned to the rope is 4.4 s quicker than Today and gains ±0, where scaling
  would give +22.5 t/h. At 10%, all three examples give 60 t/h, and an accepted trip of 360.1 s gives 0.
- **Should a trip that lifts nothing be offered?** In Today at 10%, load for 220 s and allow
  0.20 m/s². It gives 30 t/h with a warning, and is offered "The most", at 0 t/h.
- **Should the verdict mention a zone that's been left below the pocket?** In Today, remove Dump scrolls
  and move the pocket to 990 m. The Loading pocket zone stays at 998 to 1000 m, which only the tab of
  limits points out. The search then offers 870 t/h, reaching 6.62 m/s straight from the pocket, and
  that's "within every speed limit".
- **Should an unreadable availability get a notice?** With "7x" stored, the page opens at 100 and says
  nothing, so every figure is higher than she had set it to be. The ticket asks only for the 100.
- **Is one copy of the versions enough?** Cutting the last 300 characters off their stored text loses
  all six, with a notice. The next save sets the text aside, but the page can't bring it back. A
  deleted version can be put back for only 10 s.

## 2027-01-08, a second look, at 1993c20

Two more small bugs, in dragging and in typing. The two above are still open, as the code hasn't
changed. I found no wrong verdict, lost work or panic. The first question below may matter more than
any of the bugs.

### What I tried

All of it was on the built site, in Chromium, and kept to what the review above left out.

- 150 generated studies against a model written for this review, with smooth easing and steps of
  4 ms. The heating, the stages marked "too fast" and the speeds in all 230 reasons agreed. The pull
  was at worst 7.5% low, in a stage that's all easing, as above. The bounce was within 4% on 140. It
  read 5% low on that same study, and high on nine, by at most 23% (5 mm) or 18 mm (6%).
- Searches of 103 odd plans: no brake, the cruise first or last, stops on the way, random locks, and
  24 stages of 300 s. Each of the 42 offers that I used was clean, with the figures that it showed.
  The slowest search, of 24 stages in 3880 s, took 36 s, where README.md says about 20. A search
  whose files can't be loaded says so, and works on the next try.
- Where each corner of the chart can be grabbed, at seven sizes of window. Dragging, typing and
  tapping by touch, on a phone's screen.
- Other ways to write a number, the mouse wheel over a field, Ctrl+Z in dialogs and after Open and
  "Use this", 302 steps of Undo, and each stage's "Ease for one swing of the rope".
- Sorting 26 versions by each column, both ways.

### Bugs, worst first

**1. Dragging the loading's corner, or the last creep's, changes the next stage instead.**

- **Input:** with nothing stored, in a window of 1440 × 900, press on the very middle of the speed
  chart's first dot, the orange one at 12 s. Drag it 15 px to the left, and let go.
- **Right answer:** loading falls to about 8 s, and no other entry changes. That dot ends the
  loading, and the chart says "Drag a corner". Typing 8.0 gives 750 t/h, with no warning.
- **What it did:** loading stayed at 12.0 s, and stage 2 went from 2.0 s to 0.1 s. That gives 720 t/h,
  with 843 mm of bounce and three warnings. The label at the pointer does name stage 2, and Undo
  takes it back.
- Likewise, dragging the middle of the dot that ends "11. Creep" 8 px to the left sets stage 12 to
  0.1 s, and leaves the creep alone.
- Each of these dots is drawn clearly apart from the next, yet most of the first grabs stage 2: 65%
  of it at 1536 px wide, 75% at 1440, 93% at 1280, and all of it at 390. At 1920 its middle works.

**2. A good number is turned away if it has an extra 0 at the end.**

- **Input:** in Today, type 12.50 for stage 1's time, and press Tab.
- **Right answer:** loading takes 12.5 s. That's in range and a whole number of tenths, and the
  speeds in the next column are written in just this way, as 0.50 and 10.00.
- **What it did:** it went back to 12.0, and said only "1. Load time: This isn't valid." Nothing says
  what to change, where a limit of 8.333 is told its two nearest values.
- It's the same for an easing of 1.50 or 0.00, 28.50 t of ore, a zone's end at 950.00 m, a limit of
  8.500 m/s, a rated pull of 300.0 kN, and an availability of 75.0.

### For the owner to decide

I don't count these as bugs.

- **Should the descending skip's bounce count?** Only the rising skip's is estimated, and neither
  README.md nor "How it works" says so. At the last stop, that skip is on 40 m of rope and the other
  is on 1040 m, so a hard stop looks free, and the search uses it. Open Tuned to the rope, search, and
  use the offer, which cuts stage 12 to 0.9 s. The page shows 63 mm and no warning. By the page's own
  kind of spring, my model gives the rising skip 63 mm too, but takes the descending one from 44 mm
  to **194 mm, where 150 is allowed**. In Today, setting stage 12 to 0.7 s gives it 181 mm, and the
  page still shows 119.
- **Should the line beside the fields on a small screen show every warning?** It shows only that of a
  steep stage. At 390 px wide, set Today's ore to 40 t. The line is green, and says "Accepted:
  960 t/h, 147.4 s". The 167% heating and the pull of 581 kN are warned of only off the screen.
- **Is a single skip to be supported?** README.md says to enter its return as the changeover, and that
  the heating then reads low. Flat out with a changeover of 110 s goes from 102% to 56%, and loses
  that warning. Nothing on the page says that the figure is low.
- **Will the site be put in a folder of a web server?** As it's released, it runs only at a server's
  top. In a folder, it shows just "This page did not load fully", and README.md doesn't mention that.
