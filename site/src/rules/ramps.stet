// The shape of a change of speed, tick by tick.
import ./plan { Ramp }
import ./units { Speed, speed_of }

// The second half of a ramp mirrors the first, so their roundings cancel, and the ramp is exactly
// as long with easing as without.
pub fn ramp_speed(ramp: Ramp, from: Speed, tick: Int) -> Int {
  require 0 <= tick <= ramp.time.units
  claim if tick == 0 { result == from }
  claim if tick == ramp.time.units { result == speed_of(ramp.to) }

  (to, ticks) = (speed_of(ramp.to), ramp.time.units)
  if 2 * tick < ticks {
    from + early_change(ramp, to - from, tick)
  } else if 2 * tick > ticks {
    to - early_change(ramp, to - from, ticks - tick)
  } else {
    (from + to) / 2
  }
}

// How much of a ramp's change of speed has been made by a tick in its first half.
fn early_change(ramp: Ramp, change: Int, tick: Int) -> Int {
  (ticks, easing) = (ramp.time.units, ramp.easing_ticks())
  if tick < easing {
    change * tick * tick / (2 * easing * (ticks - easing))
  } else {
    change * (2 * tick - easing) / (2 * (ticks - easing))
  }
}

// The length that a ramp covers in its first `ticks`.
pub spec fn covered(ramp: Ramp, from: Speed, ticks: Int) -> Int {
  require 0 <= ticks <= ramp.time.units

  if ticks == 0 { return 0 }
  covered(ramp, from, ticks - 1) + ramp_speed(ramp, from, ticks - 1) + ramp_speed(ramp, from, ticks)
}

// Taken together, a ramp's first `ticks` and its last `ticks` are run at its mean speed.
pub proof fn ends_balance(ramp: Ramp, from: Speed, ticks: Int) {
  require 0 <= ticks <= ramp.time.units

  require from % 2 == 0  // Every set speed is even, so the speed halfway isn't rounded.

  spec at_end = covered(ramp, from, ramp.time.units) - covered(ramp, from, ramp.time.units - ticks)
  claim covered(ramp, from, ticks) + at_end == 2 * (from + speed_of(ramp.to)) * ticks

  if ticks > 0 { ends_balance(ramp, from, ticks - 1) }
}
