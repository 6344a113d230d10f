// Says how the figures are worked out, and what they leave out.
import icons { Icon }
import widgets/dialog { Dialog }
import ../rules/hoist { friction_share, headroom }
import ./format { short }

pub view HelpButton(children: view()) {
  var is_open = false

  <button class="ghost" on.click={@is_open = true}><Icon name={icons.info}/>"How it works"</button>
  if @is_open {
    <Dialog aria-label="How it works" class="help" on.close={@is_open = false}>
      <h2 tabindex="-1" autofocus>"How it works"</h2>
      <p>
        "This is for a first planning study, and not for designing or certifying a hoist. The mine that it opens with is made up."
      </p>
      <Explanation/>
      <Searching/>
      <Availability/>
      <h3>"Keys"</h3>
      <p>"The arrow keys move a corner of the speed chart, and Shift makes their steps larger."</p>
      children()
      <footer><button on.click={@is_open = false}>"Close"</button></footer>
    </Dialog>
  }
}

view Explanation() {
  <h3>"The trip"</h3>
  <p>
    "The skip is the container that carries the ore. Each of its stages has a set time, apart "
    "from the cruise, which takes whatever is left of the shaft. A trip is accepted if it ends at "
    "rest at the dumping level, keeps both skips to their limits at every depth, and fits in an hour."
  </p>
  <h3>"The hoist"</h3>
  <p>
    "Two skips balance each other on a friction wheel {short(headroom)} m above the dumping level, so the "
    "empty one goes down as the full one rises. A zone's limit binds both skips, or just the one "
    "that you choose, at the speed that the wheel drives them. "
    "If loading and dumping overlap at your mine, enter only "
    "the time that each adds."
  </p>
  <h3>"Acceleration"</h3>
  <p>
    "A change of speed's steepest acceleration is its size, over its time less its easing. One "
    "that's above what the hoist allows, in braking too, could slip the ropes. It gets a warning, "
    "and doesn't refuse the trip."
  </p>
  <h3>"Bounce"</h3>
  <p>
    "Each skip is treated as one mass on a spring that stiffens as its rope shortens. Bounce is how "
    "far it swings from where a steady pull would hold it. Easing brings an acceleration in and out "
    "gradually, and if it lasts for one swing of the rope, the bounce that it starts nearly cancels."
  </p>
  <p>
    "Peak bounce is the larger of the two skips'. The descending skip is taken to start still at the "
    "dumping level, and to stay empty through the cycle. It makes the last stop on its longest rope, "
    "so a hard stop there can bounce it far more than the rising one."
  </p>
  <h3>"Motor heating"</h3>
  <p>
    "The motor lifts the ore, with {short(100.0 * friction_share)}% more for friction, and accelerates all that moves. Heating "
    "is the mean square of that pull through the cycle, over the square of the rated pull. At rest "
    "the brake holds the load, and a fan keeps cooling the motor. Peak pull is that of the steepest "
    "instant of any stage, in braking too, so it can be more than the chart's tenths of a second show."
  </p>
}

view Searching() {
  <h3>"Find the seconds"</h3>
  <p>
    "A trip is clean if it's accepted, with no warning. The search tries thousands of other times, "
    "speeds and easings for your stages, and offers only clean trips. It never changes loading, "
    "dumping, the changeover, a wait, a speed of 0, the shaft or the hoist. It may miss the best "
    "trip, but the same entries and locks always give the same offers."
  </p>
  <p>
    "If your trip is clean, “One more trip” has the fewest extra whole trips that were found, and "
    "“The most” has the most. If it isn't, there's only “The most”, which may have fewer than yours. "
    "Putting back any one of an offer's changes would lose a whole trip, or leave it not clean. "
    "“Use this” puts an offer in the editor, and Undo takes it back. Any edit clears the offers."
  </p>
  <h3>"Locks"</h3>
  <p>
    "The padlock beside a stage has every offer keep its time, its easing and the speeds at both "
    "its ends. So locking a creep also fixes the speed that leads into it. A locked cruise keeps its "
    "speed, and still resizes. A lock changes no figure, and you can still edit the stage by hand. "
    "Locks are kept with the trip and with each version."
  </p>
}

view Availability() {
  <h3>"Availability"</h3>
  <p>
    "This is the share of each hour in which the hoist is free to lift ore. Tonnes per hour count "
    "the whole trips that fit in that time: 75% leaves 2700 s, which fits 18 trips of 147.4 s. So a "
    "figure may not be just 75% of what it was, and a trip that's longer than that time gives 0 t/h. "
    "The search counts trips in the same way, and changing the availability clears its offers."
  </p>
  <p>
    "It changes no verdict or warning, and heating is still that of trips run back to back. One "
    "figure applies to your trip and to every version. It's kept in this browser, and opening a "
    "version or pressing Undo leaves it alone."
  </p>
}
