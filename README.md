# Mine Hoist Trip Shaper

A motion editor for one trip up a potash mine's shaft. It shows what a few seconds off each lift
are worth in tonnes per hour, and what they cost in motor heating and rope bounce. It's for a first
planning study, and not for designing or certifying a hoist. The mine that it opens with is made up.

It's a web page with no server, written in Stet, whose pages are experimental. It has been tried
only in Chromium.

    stet run --watch    # serves it at http://127.0.0.1:8080, and needs Node 22.15 or later
    stet prove          # proves the claims
    stet test           # runs the tests
    stet release        # writes the site to site/dist

## Using it

- **Shape the trip** by dragging the speed chart's corners, or by typing in the list of stages. The
  cruise resizes itself to fit the shaft. A stage's menu adds or removes stages, and can match its
  easing to one swing of the rope, which cancels most of the bounce that it starts.
- **Describe your mine** under "Shaft and limits" and "Hoist".
- **Watch the skip** in the preview, or click a chart to see that moment.
- **Save versions,** which are ranked by tonnes per hour and compared with one that you choose. They
  and the trip that you're editing are kept in this browser only.

## The rules, and what's proved

The rules are in site/src/rules, which has no vars or views. The motion is worked out in whole
numbers, as stretches of constant acceleration, so these hold exactly. Each is proved for every call
that returns. That the calls don't panic is only tested.

- **Every accepted trip ends at rest at the dumping level.** It starts from rest at the loading
  pocket, never jumps in speed or height, and never goes above the dumping level.
- **No accepted trip is over a speed limit at any depth** in that limit's zone, or over the top speed
  anywhere. Depths are told apart to 5 micrometers.
- **A trip is refused only if it breaks one of those rules, or takes over an hour.** A refused trip
  has no output, and can't be saved as a version.
- **The cruise fills the shaft** whenever it has speed and the other stages leave room. Each of
  those covers its mean speed times its time, whatever its easing.
- **Hourly output counts only whole trips,** and as many as fit. With the same payload, a longer
  cycle never delivers more. The cut that's said to fit one more trip is the least that does.
  Adding up the stops and the stages into a cycle time is only tested.

These are only tested too:

- The bounce, the heating and the motor's pull, against sums done by hand. The examples' bounce is
  also compared with a slow model that makes the same assumptions. None has been compared with
  measurements from a real hoist.
- The shape of the easing, and the stage, speed and depth that a refusal names.
- All that the page shows and does: its figures, charts and preview, the ranking, editing, dragging,
  undo and storage.

## What's assumed

The brief left these open.

- Two skips balance each other on a friction hoist with tail ropes, so each cycle delivers a load.
  For a single skip, its return can be entered as the changeover, but the motor is then taken to
  rest meanwhile, so the heating reads low.
- Limits apply to the rising skip, at the speed that the wheel drives it. The descending skip and
  the bounce aren't counted, and "at rest" likewise means that the wheel has stopped.
- Depths are below the dumping level. A zone includes its ends, and stays put if the pocket moves.
- Times are in tenths of a second. The cruise's is rounded up, so output is never overstated.
- The skip is one mass on one damped spring, and heating goes by the mean square of the pull. Those
  are estimates, so too much of either gives a warning, and doesn't refuse the trip.

## Stet's parts

It uses the starter's look, extra/data_table, extra/sortable, extra/undo, icons, and the dialog,
toasts, tabs, menus, tooltips and shortcuts widgets. It leaves out three that might have fit.

- The stages and the zones aren't in extra/data_table or its grid. They're forms whose fields are
  always open, and the stages' order is the trip itself, so it's dragged and never sorted.
- There's no extra/panes, since the columns have to stack on a small screen.
- There's no extra/zoomable, since a drag on the chart moves a corner.
