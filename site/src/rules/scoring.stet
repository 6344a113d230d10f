// Tells a search how far a trip is from being clean. This only steers, and decides nothing. So
// it doesn't go by the gauges of strain.stet, whose rounding would hide a small gain.
import ./estimate { estimate }
import ./motion { Motion }
import ./retiming { speed_into }
import ./shaft { Limit, Skip }
import ./speeding { find_breach }
import ./steepness { steepest_acceleration }
import ./study { Study }
import ./units { ShaftDepth, length_of, speed_of, ticks_per_hour }

// Roughly the share by which a value is over its limit. Even a hair over counts for something.
pub fn share_over(value: F64, limit: F64) -> F64 {
  if value > limit { 0.001 + (value / limit).ln() } else { 0.0 }
}

// This is 0 for a clean trip, and the weights were found by trial. It gives up with none once it's
// past `most`, which spares most trips the estimate. `work` counts in the time of one frame of
// that.
pub fn excess_of(study: Study, motion: Motion, cycle: Int, most: F64, edit work: Int) -> F64? {
  (stages, shaft, hoist) = (study.plan.stages, study.shaft, study.hoist)
  miss = (motion.height - length_of(shaft.depth)).abs()
  var excess = 3.0 * share_over(F64(length_of(shaft.depth) + miss), F64(length_of(shaft.depth)))
  excess += share_over(F64(cycle), F64(ticks_per_hour))
  if motion.speed > 0 { excess += 1.0 }
  for at, stage in stages {
    (from, to) = (speed_of(speed_into(stages, at)), speed_of(speed_into(stages, at + 1)))
    steepest = steepest_acceleration(stage.move, from, to)
    excess += 0.3 * share_over(F64(steepest), F64(hoist.allowed_acceleration))
  }

  for limit in shaft.limits() {
    for skip in Skip.all {
      if excess > most { return none }
      work += motion.stretches.size / 40
      breach = find_breach(motion, limit, skip, shaft.depth) else continue
      excess += 0.3 * share_over(F64(breach.speed), F64(limit.speed()))
      excess += 10.0 * ticks_gained(motion, limit, skip, shaft.depth) / F64(cycle)
    }
  }

  if excess > most { return none }
  played = estimate(study.plan, motion, hoist, F64(shaft.depth))
  work += played.frames.size
  excess += 3.0 * share_over(played.heating * 100.0, 100.0)
  excess += share_over(played.peak_pull, F64(hoist.peak_pull))
  excess += 0.2 * share_over(played.widest_bounces().larger() * 1000.0, F64(hoist.allowed_bounce))
  if excess > most { none } else { excess }
}

// The time that's gained by breaking a limit. Unlike the highest speed under it, it falls as a fast
// stretch is moved out.
fn ticks_gained(motion: Motion, limit: Limit, skip: Skip, depth: ShaftDepth) -> F64 {
  (entry, exit) = limit.heights(skip, depth)
  allowed = 2 * speed_of(limit.speed())
  motion.stretches.sum(stretch => {
    (inside, step) =
      (min(stretch.top, exit) - max(stretch.bottom, entry), stretch.from + stretch.to)
    if inside > 0 and step > allowed {
      F64(inside) / F64(allowed) - F64(inside) / F64(step)
    } else {
      0.0
    }
  })
}
