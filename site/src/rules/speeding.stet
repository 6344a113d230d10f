// Checks a motion against a speed limit. The check goes by height alone and never by time, and it
// covers every height, including those that are passed between two ticks.
import ./motion { Motion, Stretch }
import ./shaft { Binding, Limit, Shaft, Skip, SpeedLimit }
import ./units { MetersPerSecond, ShaftDepth, Speed, length_of, max_speed, speed_of }

// A skip's highest speed where a limit is slower than that, with its stage and its own depth.
pub data Breach { limit: Limit, skip: Skip, stage: Int, depth: Int, speed: MetersPerSecond }

// Under constant acceleration, the square of the speed changes evenly with height.
pub spec fn is_faster_at(stretch: Stretch, height: Int, limit: Int) -> Bool {
  (below, above) = (height - stretch.bottom, stretch.top - height)
  below >= 0
    and above >= 0
    and stretch.from * stretch.from * above + stretch.to * stretch.to * below
      > limit * limit * (below + above)
}

// A stretch that's over a limit at both of its ends is over it all the way.
pub proof fn is_faster_between(stretch: Stretch, height: Int, limit: Speed) {
  claim if stretch.bottom < height < stretch.top and min(stretch.from, stretch.to) > limit {
    is_faster_at(stretch, height, limit)
  }
}

// A skip's own depth, when the rising one is at this height.
spec fn depth_at(height: Int, skip: Skip, depth: ShaftDepth) -> Int {
  if skip == :rising { length_of(depth) - height } else { height }
}

// The claims read a limit by these two, and not by the methods that the check uses.
pub spec fn allowed_by(limit: Limit) -> SpeedLimit {
  match limit {
    :zone(zone) => zone.limit
    :top_speed(speed, _) => speed
  }
}

spec fn covers(limit: Limit, depth: Int) -> Bool {
  match limit {
    :zone(zone) => {
      (from, to) = (length_of(zone.from), length_of(zone.to))
      from <= depth <= to or to <= depth <= from
    }
    :top_speed(_, pocket) => 0 <= depth <= length_of(pocket)
  }
}

// Whether a limit applies to a skip, when the rising one is at this height. None applies below the
// pocket.
pub spec fn is_bound_at(height: Int, limit: Limit, skip: Skip, depth: ShaftDepth) -> Bool {
  here = depth_at(height, skip, depth)
  is_for_the_other = match limit {
    :zone(zone) => zone.binds == if skip == :rising { Binding.descending } else { Binding.rising }
    :top_speed(..) => skip == :descending
  }

  not is_for_the_other and here <= length_of(depth) and covers(limit, here)
}

pub spec fn keeps_to(stretch: Stretch, limit: Limit, skip: Skip, depth: ShaftDepth) -> Bool {
  every height: Int {
    not (is_bound_at(height, limit, skip, depth)
      and is_faster_at(stretch, height, speed_of(allowed_by(limit))))
  }
}

// It names a depth that its limit covers, and a speed that's over that limit.
pub spec fn is_over_its_limit(breach: Breach) -> Bool {
  covers(breach.limit, breach.depth) and breach.speed > allowed_by(breach.limit)
}

// The stretch is in the stage that's named, and is over the limit as the skip passes that depth.
spec fn is_made_by(breach: Breach, stretch: Stretch, depth: ShaftDepth) -> Bool {
  height = if breach.skip == :rising { length_of(depth) - breach.depth } else { breach.depth }
  stretch.stage == breach.stage
    and is_faster_at(stretch, height, speed_of(allowed_by(breach.limit)))
}

pub fn find_breach(motion: Motion, limit: Limit, skip: Skip, depth: ShaftDepth) -> Breach? {
  claim (result is none)
    == every stretch in motion.stretches { keeps_to(stretch, limit, skip, depth) }
  claim if result is some(breach) {
    breach.limit == limit
      and breach.skip == skip
      and is_over_its_limit(breach)
      and any stretch in motion.stretches { is_made_by(breach, stretch, depth) }
  }

  if not limit.applies_to(skip) { return none }

  // A search spends much of its time in this loop, so the heights are worked out just once.
  heights = limit.heights(skip, depth)
  var worst: Breach? = none
  for stretch in motion.stretches {
    breach = breach_by(stretch, limit, skip, depth, heights) else continue
    if worst is some(other) and other.speed >= breach.speed { continue }
    worst = breach
  }

  worst
}

spec fn is_speeding(stretch: Stretch, shaft: Shaft) -> Bool {
  any limit in shaft.limits() {
    any skip: Skip { not keeps_to(stretch, limit, skip, shaft.depth) }
  }
}

// These are the ids of all the stages in which either skip is over a limit, and of no others.
pub spec fn marks_speeding(stages: [Int], motion: Motion, shaft: Shaft) -> Bool {
  every id: Int {
    stages.has(id)
      == any stretch in motion.stretches { stretch.stage == id and is_speeding(stretch, shaft) }
  }
}

pub fn speeding_stages(motion: Motion, shaft: Shaft) -> List<Int> {
  claim marks_speeding(result, motion, shaft)

  limits = shaft.limits()
  var stages = List<Int>()
  for stretch in motion.stretches {
    if stages.has(stretch.stage) { continue }
    if limits.any(limit => is_over(stretch, limit, shaft.depth)) { stages.push(stretch.stage) }
  }

  stages
}

fn is_over(stretch: Stretch, limit: Limit, depth: ShaftDepth) -> Bool {
  proved require is_short_or_steady(stretch)
  claim result == any skip: Skip { not keeps_to(stretch, limit, skip, depth) }

  Skip.all.any(skip => {
    limit.applies_to(skip)
      and breach_by(stretch, limit, skip, depth, limit.heights(skip, depth)) is not none
  })
}

fn breach_by(
  stretch: Stretch,
  limit: Limit,
  skip: Skip,
  depth: ShaftDepth,
  heights: (Int, Int),
) -> Breach? {
  proved require is_short_or_steady(stretch)
  proved require limit.applies_to(skip) and heights == limit.heights(skip, depth)
  claim (result is none) == keeps_to(stretch, limit, skip, depth)
  claim if result is some(breach) {
    breach.limit == limit
      and breach.skip == skip
      and is_over_its_limit(breach)
      and is_made_by(breach, stretch, depth)
  }

  (lowest, highest) = heights
  prove every height: Int {
    is_bound_at(height, limit, skip, depth) == (lowest <= height <= highest)
  }

  (entry, exit) = (max(stretch.bottom, lowest), min(stretch.top, highest))
  if entry > exit { return none }

  // A stretch only gains speed or only loses it, so it's fastest at one end of its part under
  // the limit.
  fastest = if stretch.from < stretch.to { exit } else { entry }
  (square, allowed) = (squared_speed(stretch, fastest), speed_of(limit.speed()))
  prove is_bound_at(fastest, limit, skip, depth) and allowed == speed_of(allowed_by(limit))
  prove every height in entry..=exit {
    if is_faster_at(stretch, height, allowed) { is_faster_at(stretch, fastest, allowed) }
  }

  prove (square > allowed * allowed) == is_faster_at(stretch, fastest, allowed)

  if square <= allowed * allowed { return none }
  own_depth = if skip == :rising { length_of(depth) - fastest } else { fastest }
  Breach { limit, skip, stage: stretch.stage, depth: own_depth, speed: root_of(square) }
}

// A speed only changes within a tick's length, so `squared_speed` can't overflow.
spec fn is_short_or_steady(stretch: Stretch) -> Bool {
  stretch.from == stretch.to or stretch.top - stretch.bottom <= 2 * max_speed
}

// This is rounded up. A stretch with no length passes no height, and so has no speed to judge.
fn squared_speed(stretch: Stretch, height: Int) -> Int {
  require stretch.bottom <= height <= stretch.top
  proved require is_short_or_steady(stretch)

  if stretch.bottom == stretch.top { return 0 }
  (start, end) = (stretch.from * stretch.from, stretch.to * stretch.to)
  prove (end - start).abs() <= max_speed * max_speed
  prove (end - start).abs() * (height - stretch.bottom) <= max_speed * max_speed * 2 * max_speed
  start + ((end - start) * (height - stretch.bottom)).ceil_div(stretch.top - stretch.bottom)
}

// This is rounded up too, so that a speed just over a limit isn't shown as equal to it.
fn root_of(square: Int) -> MetersPerSecond { MetersPerSecond.units((square - 1).isqrt() / 100 + 1) }
