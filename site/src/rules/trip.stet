// Decides whether a plan is accepted. Only this file can make a `Trip`, so whatever has one has a
// trip that keeps the rules.
import ./motion { Motion, Stretch, cruise_room, fit, ticks_in, travel_ticks }
import ./plan { Plan }
import ./shaft { Limit, Shaft, Skip, Zone }
import ./speeding {
  Breach, allowed_by, find_breach, is_faster_at, is_faster_between, is_bound_at, keeps_to,
}
import ./units { Depth, Seconds, ShaftDepth, Speed, length_of, speed_of, ticks_per_hour }

// An accepted trip. `cycle` is the ticks from the start of its loading to the start of the next.
pub type Trip { pub readonly shaft: Shaft, pub readonly motion: Motion, pub readonly cycle: Int }
  claim @motion.speed == 0 and @motion.height == length_of(@shaft.depth)
  claim keeps_limits(@motion, @shaft)
  claim 1 <= @cycle <= ticks_per_hour

pub type Fault =
  | overshoots(length: Int)
  | falls_short(length: Int)
  | still_moving(Speed)
  | speeding(Breach)
  | over_an_hour

pub type Verdict = accepted(Trip) | refused(List<Fault>)

pub spec fn keeps_limits(motion: Motion, shaft: Shaft) -> Bool {
  every limit in shaft.limits() {
    every skip: Skip {
      every stretch in motion.stretches { keeps_to(stretch, limit, skip, shaft.depth) }
    }
  }
}

// Each skip has a fault for each limit that it breaks, and none for one that it keeps to.
pub spec fn names_broken_limits(faults: [Fault], motion: Motion, shaft: Shaft) -> Bool {
  every limit in shaft.limits() {
    every skip: Skip {
      is_named = any fault in faults {
        fault is :speeding(breach) and breach.limit == limit and breach.skip == skip
      }

      is_named != every stretch in motion.stretches { keeps_to(stretch, limit, skip, shaft.depth) }
    }
  }
}

// The cycle as it's worked out by hand from what was entered, without laying out any motion.
pub spec fn planned_cycle(plan: Plan, depth: ShaftDepth) -> Int {
  travel = travel_ticks(plan.stages, cruise_room(plan.stages, depth))
  plan.loading.units + travel + plan.dumping.units + plan.changeover.units
}

pub fn cycle_of(plan: Plan, motion: Motion) -> Int {
  claim every depth: ShaftDepth {
    if motion == fit(plan.stages, depth) { result == planned_cycle(plan, depth) }
  }

  stops = plan.loading.units + plan.dumping.units + plan.changeover.units
  stops + motion.stretches.sum(stretch => stretch.ticks)
}

pub fn judge(plan: Plan, shaft: Shaft) -> Verdict {
  claim never panics
  claim terminates

  spec fitted = fit(plan.stages, shaft.depth)
  spec ends_well = fitted.speed == 0 and fitted.height == length_of(shaft.depth)
  spec planned = planned_cycle(plan, shaft.depth)
  claim (result is :accepted(_))
    == (ends_well and keeps_limits(fitted, shaft) and planned <= ticks_per_hour)
  claim match result {
    :accepted(trip) => trip.shaft == shaft and trip.motion == fitted and trip.cycle == planned
    :refused(faults) => not faults.is_empty() and names_broken_limits(faults, fitted, shaft)
  }

  // A refusal gives each of its other reasons just when it's true, and with the right figure.
  spec excess = fitted.height - length_of(shaft.depth)
  claim if result is :refused(faults) {
    every fault: Fault {
      match fault {
        :overshoots(length) => faults.has(fault) == (0 < length and length == excess)
        :falls_short(length) => faults.has(fault) == (0 < length and length == -excess)
        :still_moving(speed) => faults.has(fault) == (0 < speed and speed == fitted.speed)
        :over_an_hour => faults.has(fault) == (planned > Seconds(3600).units)
        :speeding(breach) => if faults.has(fault) { shaft.limits().has(breach.limit) }
      }
    }
  }

  motion = fit(plan.stages, shaft.depth)
  (cycle, miss) = (cycle_of(plan, motion), motion.height - length_of(shaft.depth))

  var faults = List<Fault>()
  if miss > 0 { faults.push(:overshoots(miss)) }
  if miss < 0 { faults.push(:falls_short(-miss)) }
  if motion.speed > 0 { faults.push(:still_moving(motion.speed)) }
  if cycle > ticks_per_hour { faults.push(:over_an_hour) }
  faults.append(speeding_faults(motion, shaft))

  if faults.is_empty() { :accepted(Trip { shaft, motion, cycle }) } else { :refused(faults) }
}

fn speeding_faults(motion: Motion, shaft: Shaft) -> List<Fault> {
  claim result.is_empty() == keeps_limits(motion, shaft)
  claim names_broken_limits(result, motion, shaft)
  claim every fault in result {
    fault is :speeding(breach) and shaft.limits().has(breach.limit)
  }

  faults = shaft.limits().flat_map(limit => limit_faults(motion, limit, shaft.depth))
  prove every limit in shaft.limits() {
    every fault in limit_faults(motion, limit, shaft.depth) { faults.has(fault) }
  }

  prove every fault in faults {
    fault is :speeding(breach) and limit_faults(motion, breach.limit, shaft.depth).has(fault)
  }

  faults
}

// There's one fault for each skip that's over the limit, with the rising one's first.
fn limit_faults(motion: Motion, limit: Limit, depth: ShaftDepth) -> List<Fault> {
  claim every fault in result { fault is :speeding(breach) and breach.limit == limit }
  claim every skip: Skip {
    is_named = any fault in result { fault is :speeding(breach) and breach.skip == skip }
    is_named != every stretch in motion.stretches { keeps_to(stretch, limit, skip, depth) }
  }

  claim every skip: Skip {
    result.count(fault => fault is :speeding(breach) and breach.skip == skip) <= 1
  }

  var faults = List<Fault>()
  if find_breach(motion, limit, :rising, depth) is some(up) { faults.push(:speeding(up)) }
  if find_breach(motion, limit, :descending, depth) is some(down) { faults.push(:speeding(down)) }
  faults
}

// The skip is never wound past the dumping level into the headframe, even for a moment.
pub proof fn never_overwinds(trip: Trip) {
  claim every stretch in trip.motion.stretches { stretch.top <= length_of(trip.shaft.depth) }
}

// Output is never overstated by a cycle that leaves too little time, after the stops, to run the
// whole shaft at the top speed. This doesn't use the stages' times.
pub proof fn never_beats_the_top_speed(plan: Plan, shaft: Shaft, trip: Trip) {
  require judge(plan, shaft) == :accepted(trip)

  spec travel = trip.cycle - plan.loading.units - plan.dumping.units - plan.changeover.units
  claim 2 * speed_of(shaft.top_speed) * travel >= length_of(shaft.depth)

  height_takes_time(trip, trip.motion.stretches.size - 1)
}

proof fn height_takes_time(trip: Trip, at: Int) {
  require 0 <= at < trip.motion.stretches.size

  spec stretch = trip.motion.stretches[at]
  spec most_per_tick = 2 * speed_of(trip.shaft.top_speed)
  claim stretch.top <= most_per_tick * ticks_in(trip.motion.stretches[..at + 1])

  dials_never_show_speeding(trip, at)
  if at > 0 {
    dials_never_show_speeding(trip, at - 1)
    height_takes_time(trip, at - 1)
  }
}

// Neither the speed nor the height ever changes in no time, within a stretch or between two.
pub proof fn never_jumps(trip: Trip) {
  spec stretches = trip.motion.stretches
  claim every stretch in stretches {
    if stretch.from != stretch.to or stretch.bottom != stretch.top { stretch.ticks >= 1 }
  }

  claim every i in 1..stretches.size {
    stretches[i].from == stretches[i - 1].to and stretches[i].bottom == stretches[i - 1].top
  }
}

// Whoever reads the hoist's dials at the end of a stretch never sees a speed that's too high for
// either skip's depth. This uses neither the formula nor the list of limits that the check does.
pub proof fn dials_never_show_speeding(trip: Trip, at: Int) {
  require 0 <= at < trip.motion.stretches.size

  spec stretch = trip.motion.stretches[at]
  spec depth = length_of(trip.shaft.depth) - stretch.top
  claim stretch.to <= speed_of(trip.shaft.top_speed)
  claim every zone in trip.shaft.zones {
    (from, to) = (length_of(zone.from), length_of(zone.to))
    has_rising = zone.binds != :descending and min(from, to) <= depth <= max(from, to)
    has_descending = zone.binds != :rising and min(from, to) <= stretch.top <= max(from, to)
    if has_rising or has_descending { stretch.to <= speed_of(zone.limit) }
  }

  // The check passes over a stretch with no length, but that leaves the dials as they were.
  if stretch.top == stretch.bottom {
    if at > 0 { dials_never_show_speeding(trip, at - 1) }
    return
  }

  prove every limit in trip.shaft.limits() {
    every skip: Skip {
      if is_bound_at(stretch.top, limit, skip, trip.shaft.depth) {
        stretch.to <= speed_of(allowed_by(limit))
      }
    }
  } by {
    prove if stretch.to > speed_of(allowed_by(limit)) {
      is_faster_at(stretch, stretch.top, speed_of(allowed_by(limit)))
    }
  }
}

// Nor can a short zone be missed between two such readings, as in the middle of the cruise.
pub proof fn never_rushes_through(trip: Trip, stretch: Stretch, zone: Zone, depth: Depth) {
  require trip.motion.stretches.has(stretch) and trip.shaft.zones.has(zone)
  require min(zone.from, zone.to) <= depth <= max(zone.from, zone.to)

  spec height = length_of(trip.shaft.depth) - length_of(depth)
  spec has_rising = zone.binds != :descending and stretch.bottom < height < stretch.top
  spec has_descending = zone.binds != :rising and stretch.bottom < length_of(depth) < stretch.top
  claim if has_rising or has_descending { min(stretch.from, stretch.to) <= speed_of(zone.limit) }

  prove trip.shaft.limits().has(:zone(zone))
  prove if has_rising { is_bound_at(height, :zone(zone), :rising, trip.shaft.depth) }
  prove if has_descending {
    is_bound_at(length_of(depth), :zone(zone), :descending, trip.shaft.depth)
  }

  is_faster_between(stretch, height, speed_of(zone.limit))
  is_faster_between(stretch, length_of(depth), speed_of(zone.limit))
}
