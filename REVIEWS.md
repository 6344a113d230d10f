# Reviews

## 2027-01-08, at 24b922e

Two small bugs, both in how the availability field behaves. I found no wrong verdict, cycle or count
of trips, and no panic.

### What I tried

All of it was on the built site, in Chromium.

- 250 generated studies at availabilities from 10 to 100, against a model written for this review.
  The verdict, the cycle and the tonnes agreed on all, in the editor and as a version.
- Searches of 70 of those, using the last offer of each of the 39 that had one. Each was clean, with
  the figures that it showed. Searches of Today at 11 availabilities, and of six studies with 24
  stages and 12 zones, of which the slowest took 8 s.
- The edges: a zone's ends, a zone with no length, cycles of 3600.0 and 3600.1 s, cycles of 360.0
  and 360.1 s at 10%, and odd entries for the availability.
- With real key and mouse events: typing and then clicking at once, double clicks, Ctrl+Z, dragging,
  reordering a locked stage, odd names, and deleting every version and putting them back.
- Storage that's full, blocked, cut short or partly damaged, two tabs, a frozen tab, and 39 versions.

### Bugs, worst first

**1. Ctrl+Z puts the availability back to 100 if the cursor is in a field.**

- **Input:** with nothing stored, type 75 for the availability and press Tab. Open Flat out, which
  gives 600 t/h and says "Undo brings back the trip that you had". Click in stage 1's time, type
  nothing, and press Ctrl+Z once. Then click on the page's title.
- **Right answer:** the availability is still 75. The ticket and README.md say that Undo leaves it
  alone, and Ctrl+Z is the page's listed key for Undo.
- **What it did:** the cursor jumped to the availability field, which showed 100 while the output
  still said 75%. After the click, 100 was stored and the output was 810 t/h, with no notice. The
  trip wasn't brought back.
- It also happens with one Ctrl+Z too many: type 75, Tab, set stage 4's time to 15, Tab, press Ctrl+Z
  twice, and click away. Today then gives 720 t/h and not 540, also after a reload. The Undo button,
  and Ctrl+Z with the cursor in no field, do leave it alone.

**2. The first click after typing an availability can be lost.**

- **Input:** with nothing stored, in a window of 1440 × 900, type 75 for the availability. Without
  pressing Tab or Enter, click "Find the seconds" with the mouse, halfway up the button.
- **Right answer:** a search starts, as it does after typing a stage's time in the same way.
- **What it did:** it took the 75, but no search started, and nothing was said. The button moved
  18 px while the mouse was down. A second click is needed.
- It's the same at 1280 × 720 and 1920 × 1080, and in going from 75 to 100, but not from 75 to 50.
  "Open" and "Delete" in the table miss the click at some sizes and scroll positions too. Ticket case
  4 (type 80, and open Tuned to the rope) left Today in the editor at 1440 × 900, with that row at
  the foot of the window.

### For the owner to decide

These are gaps that README.md or a test names. I saw each, and don't count them as bugs.

- **Should the pull allow for the steepest instant of a stage that's all easing?** In Today, set stage
  2 to 0.60 m/s in 0.5 s. It shows 1.20 m/s², and warns of a pull of 565 kN, where the peak is 560. At
  1.0 s with 0.5 s of easing it still shows 1.20 m/s², but the pull is 541 kN, and that warning goes.
- **Is the available time one unbroken stretch in each hour?** Counting so hides gains that add up
  over a shift. At 75%, Tuned to the rope is 4.4 s quicker than Today and gains ±0, where scaling
  would give +22.5 t/h. At 10%, all three examples give 60 t/h, and an accepted trip of 360.1 s gives 0.
- **Should a trip that lifts nothing be offered?** In Today at 10%, load for 220 s and allow
  0.20 m/s². It gives 30 t/h with a warning, and is offered "The most", at 0 t/h.
- **Should the verdict mention a zone that's been left below the pocket?** In Today, remove Dump scrolls
  and move the pocket to 990 m. The Loading pocket zone stays at 998 to 1000 m, which only the tab of
  limits points out. The search then offers 870 t/h, reaching 6.62 m/s straight from the pocket, and
  that's "within every speed limit".
- **Should an unreadable availability get a notice?** With "7x" stored, the page opens at 100 and says
  nothing, so every figure is higher than she had set it to be. The ticket asks only for the 100.
- **Is one copy of the versions enough?** Cutting the last 300 characters off their stored text loses
  all six, with a notice. The next save sets the text aside, but the page can't bring it back. A
  deleted version can be put back for only 10 s.
