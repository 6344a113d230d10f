// How hard each change of speed is. One that's too steep could slip the ropes, which is warned of
// and never refused.
import ./motion { speed_after }
import ./plan { Stage }

// Whether a stage's change of speed, over its time less the easing that fits, is above this many
// hundredths of a m/s². Each of those gains 10 units of speed in a tick.
pub spec fn is_steeper(stages: [Stage], at: Int, hundredths: Int) -> Bool {
  require 0 <= at < stages.size

  :ramp(ramp) = stages[at].move else return false
  change = (speed_after(stages[..at + 1]) - speed_after(stages[..at])).abs()
  change > 10 * hundredths * (ramp.time.units - min(ramp.easing.units, ramp.time.units / 2))
}
