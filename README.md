# Mine Hoist Trip Shaper

A motion editor for one trip up a potash mine's shaft. It shows what a few seconds off each lift
are worth in tonnes per hour, and what they cost in motor heating and rope bounce. It's for a first
planning study, and not for designing or certifying a hoist. The mine that it opens with is made up.

It's a web page with no server, written in Stet, whose pages are experimental. It has been tried
only in Chromium.

    stet run --watch    # serves it at http://127.0.0.1:8080, and needs Node 22.15 or later
    stet prove          # proves the claims
    stet test           # runs the tests, and with --scripts also times a search in Chromium
    stet release        # writes the site to site/dist

## Using it

- **Shape the trip** by dragging the speed chart's corners, or by typing in the list of stages. The
  cruise resizes itself to fit the shaft. A stage's menu adds or removes stages, and can match its
  easing to one swing of the rope, which cancels most of the bounce that it starts.
- **A press on the chart's dots takes the one whose middle is nearest,** by mouse or finger, and the
  label at the pointer names its stage. Of two in one place, it's the later.
- **Ctrl+Z and Ctrl+Shift+Z do what Undo and Redo do,** in a number field too. If you've typed there
  and not yet entered it, Ctrl+Z takes back just that typing. The browser's own undo, as in its
  menu, never changes a number field.
- **Zeros at the end of a number's decimals make no difference,** so 12.50 s is 12.5. A number that's
  too fine or out of range is turned away, with a notice.
- **Describe your mine** under "Shaft and limits" and "Hoist". Each zone binds both skips, or just
  the rising or the descending one. An accepted verdict names those that bind just one.
- **Zones from an earlier release open as "Rising only",** which is how they were judged, so their
  trips keep their verdicts and output. Its hoists are allowed an acceleration of 1.20 m/s².
- **Watch the skip** in the preview, or click a chart to see that moment. In the plots, ↑ is the
  rising skip and ↓ the descending one.
- **Peak bounce is the larger of the two skips',** wherever it's shown, warned of or searched by, and
  for versions that were saved earlier too. The warning names the skip that bounces more, or the
  rising one if they're the same to the millimeter. The bounce chart shows both.
- **Peak pull is that of the steepest instant of any stage,** in braking too, and before that
  acceleration is rounded. The pull's chart and the heating go by each tenth of a second's mean, so
  the chart can stay below the peak in a stage that's all easing.
- **Save versions,** which are ranked by tonnes per hour and compared with one that you choose. They
  and the trip that you're editing are kept in this browser only. Opening a version replaces the
  stages, the shaft and the hoist, so it asks first if those aren't saved.
- **Versions can be lost,** as the browser's storage is their only copy. Clearing the site's data
  loses them all, as does closing a private window, and the browser may clear that data itself. A
  browser that's killed can lose its last minute of saves. Another browser, or the page at another
  address, doesn't have them. If the storage is full, the page says that a save wasn't stored.
- **Each version keeps its own shaft and hoist,** and is judged by those. A badge shows where they
  differ from the chosen version's, or from the trip that you're editing if none is chosen. You're
  told when opening a version changes them.

## Availability

"Availability, %", at the top of the page, is the share of each hour in which the hoist is free to
lift ore. It's a whole number from 10 to 100, and starts at 100.

- **Tonnes per hour count the whole trips that fit in that share of the hour.** 75% leaves 2700 s,
  which fits 18 of Today's 147.4 s trips, or 540 t/h. It fits only 18 of Tuned to the rope's too, so
  that also gives 540 t/h, and not 75% of 750. A figure can be a little above or below what scaling
  it by hand would give, since a part of a trip never counts.
- **All that counts trips goes by it:** the hourly output, the versions, the gains, the time that's
  left over, the cut that fits one more trip, and the search. Below 100, the hourly output and the
  table of versions say what it is.
- **It changes no verdict or warning,** nor a trip's cycle, bounce, pull or acceleration. Heating is
  still that of trips run back to back. An accepted trip that's longer than the available time is
  still accepted and can be saved, and gives 0 t/h.
- **It's one figure for the whole page,** and no part of a version. Opening a version leaves it
  alone, as do Undo and Redo, by button or by key. Changing it isn't unsaved work, and earns no badge.
- **It's kept in this browser,** apart from the trip and the versions. If it's missing or can't be
  read, it's 100.

## Find the seconds

A trip is **clean** if it's accepted, with no warning of heating, pull, bounce or acceleration. The
button by the verdict searches for clean trips, and changes nothing until you use one.

- **The search needn't find the best possible trip.** It tries a limited number of retimings, so if
  it finds none, one may still exist. The same entries and locks always give the same offers. The
  examples take about 2 s, and the largest study about 20 s. You can cancel, or go on working.
- **It changes only the stages' times, speeds and easing,** to values that you could type. It never
  changes loading, dumping, the changeover, a wait, a speed of 0, the shaft or the hoist. A
  change of speed from 0 to 0 is a wait too. The only speed that it sets to 0 is the last, in a
  trip that doesn't stop.
- **A locked stage keeps its time, its easing and the speeds at both its ends.** A locked cruise
  keeps its speed, and still resizes. A lock changes no figure, and doesn't stop you editing. It's
  part of its stage, so it's moved, undone and saved with it. Stages from an earlier release, and
  new ones, are unlocked.
- **A clean trip gets up to two offers,** both with more whole trips: "One more trip" has the fewest
  extra that were found, and "The most" has the most. If those are equal there's one offer, which
  is called "One more trip" if it gains just one. If there's none, you're told the quickest clean
  cycle that was found, and the cycle that one more trip needs.
- **A trip that's refused or warned of gets only "The most",** even if that has fewer whole trips,
  or none in the available time.
- **Whole trips are counted at your availability,** so another availability may give other offers.
- **No change in an offer is needless.** Putting back any one entry would lose a whole trip, or
  leave the trip not clean. The search favors few and small changes, so an offer often only just
  fits its trips in the available time, and may be right at a limit.
- **"Use this" is one step for Undo,** and saves no version. Once any entry, a lock or the
  availability changes, the offers go, and a search that's under way is dropped. Undoing the change
  doesn't bring them back.

## The rules, and what's proved

These are proved for every trip that can be entered, apart from what's under "Where the proofs stop".
Their code is in site/src/rules. It works out the motion in whole numbers, a tenth of a second at a
time, so they hold exactly.

### The trip and its verdict

- **Every accepted trip ends at rest at the dumping level.** It starts from rest at the loading
  pocket, and never goes down, or above the dumping level. It never jumps: any change of speed or
  height takes at least a tenth of a second.
- **Within a stage, the speed only rises, only falls or stays the same,** whatever the easing.
- **No accepted trip has either skip over a limit that binds it, at any depth** in that limit's zone,
  or over the top speed anywhere. Depths are told apart to 5 micrometers. A new zone binds both.
- **Every trip gets a verdict, and is refused only if it misses the dumping level, doesn't stop,
  speeds, or takes over an hour.** A refusal gives all the reasons that are true and no others, with
  how far the trip misses by, the speed that it ends at, and each zone and skip that's over. A
  refused trip has no output, and can't be saved as a version.
- **A stage is too fast if either skip is over a limit during it,** and never otherwise.
- **A trip is too steep if a change of speed is above the allowed acceleration,** braking included,
  and never otherwise. Equal passes, and being too steep never refuses a trip. A stage's steepest
  acceleration is its change of speed, divided by its time less the easing that fits, rounded up to
  0.01 m/s². The warning names the steepest stage, or the earliest on a tie.
- **Peak bounce is the larger of the two skips' estimates,** once each is in whole millimeters. The
  skip that's picked for the warning bounces no less than the other, and is the rising one on a tie.
- **The cruise fills the shaft** whenever it has speed and the other stages leave room. Each of
  those covers its mean speed times its time, whatever its easing.
- **The cycle is the times that you entered plus the cruise's,** which is its length over its speed,
  rounded up. No accepted trip is quicker than the top speed allows.
- **The stops and stages follow one another in order, and fill the cycle** with no gap or overlap.
  Each is listed with its own time, speeds, heights and steepest acceleration.

### Output and versions

- **Hourly output counts only whole trips,** and as many as fit in the available share of 3600 s. So
  it's never more than the hoist could lift in that time. The cut that's said to fit one more trip
  is the least that does.
- **Lowering the availability never raises a trip's tonnes per hour.** It doesn't change whether the
  trip is accepted, nor its cycle, heating, bounce, pull or acceleration, or which are over a limit.
- **A version's tonnes per hour are its own whole trips times its own payload.** At any one
  availability, the same entries give the same tonnes in the editor, as an offer and as a version.
  An accepted version that's as quick as another, and carries as much, never gives fewer.
- **No two versions have the same id or name.** If stored ones clash, they're renumbered or renamed,
  and none is dropped for it.
- **Saving, deleting or putting back a version changes no other.** One that's put back has the entries
  that it had, and its name too if that's free.

### Offers

- **Every offer is a clean trip, with the whole trips that it's said to have** at the availability
  that was searched. Each trip that the search finds is checked for this before it's offered. So
  neither skip's estimated bounce is more than is allowed, nor is the estimated peak pull.
- **An offer keeps what it must:** your shaft, hoist, loading, dumping and changeover, and your stages
  in their order, with their locks. A locked stage or a wait keeps its entries and the speeds at both
  its ends, and a speed of 0 stays 0.
- **An offer lists every entry that it changes, and no other,** with the old and new values. Putting
  back any one of them loses a whole trip, or leaves the trip not clean.
- **A clean trip gets at most two offers, each with more whole trips and more tonnes.** The second has
  more trips than the first. Any other trip gets at most one offer, which may give fewer tonnes, or 0.
- **The "quickest clean cycle" that's reported is no longer than your own clean trip's.**

### Where the proofs stop

- **Nothing is proved of the page itself,** which reads your entries, keeps them, passes them to these
  rules and shows the answers. So what Undo, opening a version or a reload does is only tested.
- **Heating, pull and bounce are estimates, and are only tested.** So "clean" is proved to mean that
  those estimates are within their limits, and not that the estimates are right. That includes
  turning them into whole percents, kN and millimeters.
- **That the search finds anything, or ends, is only tested.** A search that never made an offer would
  keep every rule above. Picking the offers with the fewest extra and the most trips is proved, and
  so is picking the quickest clean cycle that keeps your locks. That the search gives those steps
  all that it found, and reports what they pick, is only tested.
- Only the verdict is proved always to give an answer. The rest is proved right whenever it gives one.
- Turning meters and m/s into whole numbers is proved. Turning them back, to show them, is only tested.
- No limit binds the rising skip above the dumping level, or the descending one below the pocket.
  Such a trip is already refused for overshooting.
- A change of speed that's too steep only gets a warning. Rope slip itself isn't modeled.
- Names are compared exactly, so "Today" and "today" are two names. Tidying the spaces in a typed
  name is only tested.

### Checked at run time

Each entry's range is checked when it's edited or read from storage. So are the limits on how many
stages and zones there are, that their ids differ, and that a plan has one cruise. A stored trip that
fails gives way to the example, with a notice. A stored version that fails is left out, with a
notice, and the others are kept. But if the list itself can't be read, as when it's cut short, all
the versions give way to the examples, with a notice. If there's room, the next save sets the damaged
text aside, under the storage key "versions.replaced", or "versions.unread" for a whole list.

### Only tested

- The preview's speed, height and load, and so the shape of the easing, against a plain model on
  generated plans. The pull and the heating are tested on generated hoists too.
- That a stage's steepest acceleration is the most that its preview reaches, on generated plans.
  That isn't so if the easing takes up the whole stage, whose steepest instant the preview misses.
- The peak pull, against each stage's steepest instant as it's worked out from the entries, on
  generated plans and hoists.
- Each skip's bounce, against a slow model that makes the same assumptions, on generated trips and
  hoists from the whole of the fields' ranges. They agree to 0.1% of the peak at every tick. Those
  trips have two ramps of up to 20 s, and reach 10 m/s or more. The model also checks some offers.
- The estimate holds the rope's length and load fixed for each tenth of a second. On usual hoists,
  its peak is within 2% of a smoothly wound rope's. On extreme ones it can be further off: it has
  read about 20% low (0.7 mm) and 20% high (10 mm) for a very stiff rope and a skip filled in 0.1 s.
- All three estimates also match sums done by hand. None has been compared with a real hoist.
- That a reason for speeding gives the highest speed in the zone, with its stage and depth, and that
  no reason is given twice.
- Reading the versions from storage, and keeping the rest when one is damaged. That what the first
  release stored keeps its verdicts and figures is tested on its three examples, and what the
  release before locks stored, on Today.
- How well the search does, on the examples and on some small trips that were worked out by hand,
  and that it repeats its offers. That a lock changes no figure, and stays with its stage.
- That the examples' offers at 100% don't change unnoticed.
- That the page gives one availability to the editor, the versions and the search, keeps it apart
  from the trip, and drops the offers when it changes.
- The keys for Undo and Redo, and zeros at the end, in every number field. That a press takes the
  nearest dot, at random places around Today's dots.
- That a search of Today takes under 10 s, and that the page answers and can cancel during the
  largest study's. test/search.py tries those on the built site, and needs Python.
- All that the page shows and does: its figures, charts and preview, the order of the ranking,
  its marks and warnings, editing, dragging, undo and storage. An offer's figures are worked out
  from the very study that "Use this" puts in the editor.

## What's assumed

The brief left these open.

- A trip is complete after its changeover. So a cycle of 133.4 s counts as 26 trips, though a 27th
  may be dumped just within the hour.
- The available part of an hour is one unbroken stretch, and no trip is carried over to the next
  hour. The ticket's cases would also fit scaling the tonnes by the availability, but that counts
  parts of trips, and the brief counts only whole ones.
- Two skips balance each other on a friction hoist with tail ropes, so each cycle delivers a load.
  For a single skip, its return can be entered as the changeover, but the motor is then taken to
  rest meanwhile, so the heating reads low.
- Limits apply at the speed that the wheel drives the skips. The bounce isn't counted, and "at rest"
  likewise means that the wheel has stopped.
- The descending skip is as far below the dumping level as the rising one is above the pocket. They
  have one speed, so a broken top speed is reported once, at the rising skip's depth.
- Depths are below the dumping level. A zone includes its ends, and stays put if the pocket moves.
- Times are in tenths of a second. The cruise's is rounded up, so output is never overstated.
- Each skip is one mass on one damped spring, and heating goes by the mean square of the pull. Those
  are estimates, so too much of either gives a warning, and doesn't refuse the trip.
- The descending skip starts still at the dumping level, and stays empty through the cycle. Neither
  skip's swing reaches the other, or is carried into the next cycle.
- The warning of a steep change of speed is given for a refused trip too. It isn't among the reasons.
- A version that's put back, or read from storage, gets " (restored)" after a name that's taken.

## Stet's parts

It uses the starter's look, extra/data_table, extra/sortable, extra/undo, icons, and the dialog,
toasts, tabs, menus, tooltips and shortcuts widgets. It leaves out three that might have fit.

- The stages and the zones aren't in extra/data_table or its grid. They're forms whose fields are
  always open, and the stages' order is the trip itself, so it's dragged and never sorted.
- There's no extra/panes, since the columns have to stack on a small screen.
- There's no extra/zoomable, since a drag on the chart moves a corner.
