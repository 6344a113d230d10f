# Mine Hoist Trip Shaper

This page helps a mine's engineer see whether a few seconds can come off each lift. You edit one
trip up a potash mine's shaft, and it shows what that's worth in tonnes per hour, and what it costs
in motor heating and rope bounce. It's for a first planning study, and not for designing or
certifying a hoist. The mine that it opens with is made up.

The hoist has two containers, called skips. The full one (↑) rises from the loading pocket to the
dumping level while the empty one (↓) descends.

## Start it, and gain a trip

The page has no server. It's written in Stet, whose pages are experimental, and has been tried only
in Chromium. With Node 22.15 or later, run `stet run --watch` and open http://127.0.0.1:8080.

1. With nothing stored, the page opens with a trip called Today, at 720 t/h and 147.4 s.
2. Press "Find the seconds". The offer called "One more trip" takes stage 2 from 0.50 to 0.68 m/s,
   and stage 3 from 9.5 to 6.2 s.
3. Press that offer's "Use this". The figures are now 750 t/h, 144.0 s, 96% heating and 144 mm of
   bounce, with no warning.
4. Press "Save version", and name it "Quicker creep". It's third in the table of versions, after
   Tuned to the rope, with a gain of +30.

To shape a trip by hand, drag the speed chart's corners or type in the list of stages. A stage's
menu adds or removes stages, and can match its easing to one swing of the rope, which cancels most
of the bounce that it starts. Describe your own mine under "Shaft and limits" and "Hoist". Watch the
skips in the preview, or click a chart to see that moment.

## The rules

### The trip

- **Motion.** The rising skip starts from rest at the pocket and never goes down. Any change of
  speed or height takes at least a tenth of a second. Within a stage, the speed only rises, only
  falls or stays the same, whatever the easing.
- **Cruise.** The cruise fills the shaft whenever it has speed and the other stages leave room. Each
  of those covers its mean speed times its time, whatever its easing.
- **Cycle.** Times are in tenths of a second. The cycle is those that you entered plus the cruise's,
  which is its length over its speed, rounded up. The stops and stages fill it in order, with no gap
  or overlap, and each is listed with its own time, speeds, heights and steepest acceleration.
- **Speed limits.** The top speed applies everywhere. A zone limits both skips, as a new one does,
  or just one, at every depth in it, including its ends. No limit binds the rising skip above the
  dumping level, or the descending one below the pocket. A stage is marked as too fast just when
  either skip is over a limit during it.
- **Verdict.** A trip is accepted just when it ends at rest at the dumping level, keeps every speed
  limit, and takes at most an hour. A refusal gives all the true reasons and no others, with how far
  the trip misses by, the speed that it ends at, and each limit and skip that's over. A refused trip
  has no output, and can't be saved.

Depths are below the dumping level, and a zone stays put if the pocket moves. The descending skip is
as far below the dumping level as the rising one is above the pocket. They have one speed, so a
broken top speed is reported once, at the rising skip's depth. A reason for speeding gives the
highest speed there, with its stage and depth. An accepted verdict names the zones that bind just
one skip. Limits and "at rest" go by the wheel's speed, without the bounce.

### Warnings

A trip is warned of when one of these four is above what its hoist allows. Equal passes, and a
warning never refuses a trip. A refused trip gets only the first, which isn't among its reasons.

- **Acceleration.** A stage's steepest acceleration is its change of speed, divided by its time less
  the easing that fits, rounded up to 0.01 m/s². Braking counts too. The warning names the steepest
  stage, or the earliest on a tie. Rope slip itself isn't modeled.
- **Heating.** This goes by the mean square of the motor's pull, for trips run back to back.
- **Pull.** Peak pull is that of the steepest instant of any stage, in braking too, before that
  acceleration is rounded. The pull's chart and the heating go by each tenth of a second's mean, so
  the chart can stay below the peak in a stage that's all easing.
- **Bounce.** Peak bounce is the larger of the two skips', in whole millimeters, wherever it's used.
  The warning names the skip that bounces more, or the rising one on a tie. The chart shows both.

The estimates are for a friction hoist with tail ropes, whose skips balance each other, so each
cycle delivers a load. A single skip's return can be entered as the changeover, but the motor is
taken to rest meanwhile, so the heating reads low. Each skip is one mass on one damped spring. The
descending one starts still and stays empty, and no swing reaches the other skip or the next cycle.

### Hourly output

"Availability, %" is the share of each hour in which the hoist is free to lift ore. It's a whole
number from 10 to 100, and starts at 100.

- **Whole trips.** Tonnes per hour are the payload times the whole trips that fit in the available
  time. That time is one unbroken stretch, a trip is whole only after its changeover, and none is
  carried into the next hour. So 75% leaves 2700 s, which fits 18 of Today's trips, or 540 t/h. An
  accepted trip that's longer than that time gives 0 t/h, and can still be saved. The cut that's
  said to fit one more trip is the least that does.
- **Availability.** Lowering it never raises the tonnes. It changes no verdict, warning, cycle,
  heating, bounce, pull or acceleration.

One availability applies to all that counts trips, including the versions, the gains, the time left
over and the search. Below 100, the output and the table of versions say what it is. It's no part of
a trip or a version, so Undo, Redo and opening a version leave it alone, and changing it isn't
unsaved work and earns no badge.

### Find the seconds

A trip is clean if it's accepted with no warning. The search tries a limited number of retimings, so
it can miss the best trip, or find none where one exists. The same entries, locks and availability
always give the same offers. You can cancel it or go on working, and it changes nothing by itself.

- **Offers.** Every offer is clean, and has the whole trips that it's said to have. A clean trip gets
  at most two, each with more whole trips and more tonnes than it has, and the second with more than
  the first. Any other trip gets at most one, which may give fewer tonnes, or 0.
- **What's kept.** An offer changes only the stages' times, speeds and easing, to values that you
  could type. It keeps their order and locks, and your loading, dumping, changeover, shaft and hoist.
  A speed of 0 stays 0. A locked stage or a wait keeps its entries and the speeds at both its ends,
  though a locked cruise still resizes. A change of speed from 0 to 0 is a wait too.
- **No needless change.** An offer lists every entry that it changes, and no other, with the old and
  new values. Putting back any one would lose a whole trip, or leave the trip not clean.

Of two offers, "One more trip" has the fewest extra trips that were found, and "The most" has the
most. A lone offer has the most, and is called that unless it gains a clean trip just one. A clean
trip with no offer is told the quickest clean cycle that was found, and the cycle that one more trip
needs. The search favors few and small changes, so an offer may only just fit its trips, or be right
at a limit. The only speed that it sets to 0 is the last, in a trip that doesn't stop.

"Use this" is one step for Undo, and saves no version. Changing any entry, a lock or the
availability drops the offers and any search, and undoing that doesn't bring them back. A lock
changes no figure and doesn't stop you editing. It's moved, undone and saved with its stage, and a
new stage is unlocked.

### Versions

- **Own figures.** A version keeps its own stages, shaft and hoist, and is judged afresh by those.
  The same entries give the same tonnes in the editor, as an offer and as a version.
- **Names.** No two versions have the same id or name, and "Today" and "today" are two names. If
  stored ones clash, they're renumbered or renamed, and none is dropped.
- **Independence.** Saving, deleting or putting back a version changes no other. One that's put back
  has the entries that it had, and its name too if that's free.

A name that's taken gets " (restored)" after it. Versions are ranked by tonnes per hour, and
compared with one that you choose. A badge shows where a version's shaft or hoist differs from that
one's, or from the trip that you're editing if none is chosen. Opening a version replaces your
stages, shaft and hoist, so it asks first if those aren't saved, and tells you if the shaft or the
hoist changes.

### Editing

- A press on the speed chart's corners, by mouse or finger, takes the one whose middle is nearest,
  or the later of two in one place. The label at the pointer names its stage.
- Ctrl+Z and Ctrl+Shift+Z do what Undo and Redo do, in a number field too. If you've typed there and
  not yet entered it, Ctrl+Z takes back just that typing. The browser's own undo never changes a
  number field.
- Zeros at the end of a number's decimals make no difference, so 12.50 s is 12.5. A number that's
  too fine or out of range is turned away, with a notice.

### Storage

- The trip, the versions and the availability are kept apart, and only in this browser at this
  address. Clearing the site's data or closing a private window loses them, and the browser may
  clear them itself. A browser that's killed can lose its last minute of saves. If the storage is
  full, the page says that a save wasn't stored.
- What an earlier release stored keeps its verdicts and output. Where it lacks the entries, its zones
  are "Rising only", its hoists allow 1.20 m/s², and its stages are unlocked.
- A stored trip that's damaged gives way to the example, and a damaged version is left out, each
  with a notice. If the whole list can't be read, the examples take its place, with a notice. If
  there's room, the next save sets the damaged text aside, under the key "versions.replaced", or
  "versions.unread" for a whole list. An availability that's missing or damaged is 100.

### Known limits

- The site that `stet release` writes to site/dist runs only at the top of a web server, and not in
  a folder.
- A search of an example takes about 2 s, but a search can take longer than 20 s. One took 36 s.
- "Ease for one swing of the rope" and the preview's drawn bounce go by the rising skip alone, so
  that easing can add to the descending skip's bounce. On Today's stage 12, it takes that from 62 to
  82 mm.
- The first click after typing an availability can be lost, unless you press Tab or Enter first.
- On a small screen, the line beside the fields stays green despite a warning of heating, pull or
  bounce.

## What's proved, and what's only tested

`stet prove` proves the claims, which are in site/src/rules. `stet test` runs the tests, and with
`--scripts` it also tries the built site in Chromium, which needs Python.

### Proved

These rules, by their names above, are proved for every trip that can be entered. The motion is
worked out in whole numbers, so they hold exactly, with depths told apart to 5 micrometers.

- Motion, Cruise, Cycle, Speed limits and Verdict are proved. So an accepted trip never goes above
  the dumping level, and is never quicker than the top speed allows.
- Acceleration is proved, and so is its warning. Of Bounce, only the choice of the larger figure and
  of the skip to name is proved.
- Whole trips and Availability are proved, so the output is never more than the hoist could lift in
  the time. An accepted version that's as quick as another, and carries as much, never gives less.
- Offers, What's kept and No needless change are proved, because each trip that the search finds is
  checked before it's offered. So is picking the fewest and the most trips from those found, and the
  quickest clean cycle that keeps your locks, which is no longer than your own clean trip's.
- Own figures, Names and Independence are proved.

Only the verdict is proved always to give an answer, and the rest is proved right whenever it gives
one. Each entry's range, the limits on how many stages and zones there are, that their ids differ,
and that a plan has one cruise are checked at run time, on every edit and every read from storage.

### Only tested

- **Nothing is proved of the page itself,** which reads and keeps your entries, passes them to the
  rules and shows the answers. So its figures, charts, editing, Undo, ranking and storage are only
  tested, as are tidying a typed name and turning whole numbers back into meters and m/s. Old data is
  tried on the first release's three examples, and on Today from before locks.
- **Heating, pull and bounce are estimates,** so "clean" is proved to mean only that their rounded
  figures are within the limits. All three match sums done by hand, and none has been compared with
  a real hoist.
- **The preview, the pull and the heating** match a plain model on generated plans, and the last two
  on generated hoists. A stage's steepest acceleration is the most that its preview reaches, unless
  it's all easing, when the preview misses that instant.
- **Each skip's bounce** is within 0.1% of its peak of a slow model's at every tick, on any generated
  hoist, for trips with two ramps of up to 20 s that reach 10 m/s or more. That model also checks
  some offers. Both hold the rope's length and load fixed for each tenth of a second. On usual
  hoists, the peak is within 2% of a smoothly wound rope's. For a very stiff rope and a skip filled
  in 0.1 s, it has read about 20% low (0.7 mm) and 20% high (10 mm).
- **That the search finds anything, ends, or passes on all that it found** is only tested, so one
  that never made an offer would keep every proved rule. It's tried on small trips that were worked
  out by hand, and the examples' offers at 100% are pinned. A script checks that Today's takes under
  10 s, and that the page answers and can cancel during the largest study's.
- **Every other rule above** is at most tested. That includes that a lock changes no figure, that a
  reason for speeding gives the highest speed, and that no reason is given twice.

## Stet's parts

The page uses the starter's look, extra/data_table, extra/sortable, extra/undo, icons, and the
dialog, toasts, tabs, menus, tooltips and shortcuts widgets. It leaves out three that might have fit.

- The stages and the zones aren't in extra/data_table or its grid. They're forms whose fields are
  always open, and the stages' order is the trip itself, so it's dragged and never sorted.
- There's no extra/panes, since the columns have to stack on a small screen.
- There's no extra/zoomable, since a drag on the chart moves a corner.
