// The shape of a change of speed, tick by tick.
import ./plan { Ramp }
import ./units { Speed, max_speed, speed_of }

// The second half of a ramp mirrors the first, so their roundings cancel, and the ramp is exactly
// as long with easing as without.
pub fn ramp_speed(ramp: Ramp, from: Speed, tick: Int) -> Int {
  require 0 <= tick <= ramp.time.units
  claim if tick == 0 { result == from }
  claim if tick == ramp.time.units { result == speed_of(ramp.to) }

  (to, ticks) = (speed_of(ramp.to), ramp.time.units)
  if 2 * tick < ticks {
    from + early_change(ramp, to - from, tick)
  } else if 2 * tick > ticks {
    to - early_change(ramp, to - from, ticks - tick)
  } else {
    (from + to) / 2
  }
}

// How much of a ramp's change of speed has been made by a tick in its first half.
fn early_change(ramp: Ramp, change: Int, tick: Int) -> Int {
  (ticks, easing) = (ramp.time.units, ramp.easing_ticks())
  if tick < easing {
    change * tick * tick / (2 * easing * (ticks - easing))
  } else {
    change * (2 * tick - easing) / (2 * (ticks - easing))
  }
}

// Whether `first` and then `second` are passed on the way from one speed to another.
pub spec fn is_on_the_way(from: Int, first: Int, second: Int, to: Int) -> Bool {
  from <= first <= second <= to or from >= first >= second >= to
}

// Whatever its easing, a ramp stays between its two speeds, and never turns back.
pub proof fn goes_one_way(ramp: Ramp, from: Speed, tick: Int) {
  require 0 <= tick < ramp.time.units

  spec now = ramp_speed(ramp, from, tick)
  claim is_on_the_way(from, now, ramp_speed(ramp, from, tick + 1), speed_of(ramp.to))

  // A tick in the second half mirrors one in the first.
  early_change_grows(ramp, speed_of(ramp.to) - from, min(tick, ramp.time.units - tick - 1))
}

// In a ramp's first half, the change that's been made only grows, and to no more than half.
proof fn early_change_grows(ramp: Ramp, change: Int, tick: Int) {
  require 0 <= 2 * tick < ramp.time.units and change.abs() <= max_speed

  spec made = early_change(ramp, change, tick)
  claim is_on_the_way(0, made, made, change / 2)
  claim if 2 * (tick + 1) < ramp.time.units {
    is_on_the_way(0, made, early_change(ramp, change, tick + 1), change / 2)
  }

  (ticks, easing, next) = (ramp.time.units, ramp.easing_ticks(), tick + 1)
  (curved, straight) = (2 * easing * (ticks - easing), 2 * (ticks - easing))
  (part, whole) = if tick < easing { (tick * tick, curved) } else { (2 * tick - easing, straight) }
  prove made == change * part / whole
  shares_keep_order(change, part, whole, 1, 2)
  if 2 * next >= ticks { return }

  (next_part, next_whole) = if next < easing {
    (next * next, curved)
  } else {
    (2 * next - easing, straight)
  }

  prove early_change(ramp, change, next) == change * next_part / next_whole
  shares_keep_order(change, part, whole, next_part, next_whole)
  shares_keep_order(change, next_part, next_whole, 1, 2)
}

// A larger fraction of an amount is no nearer to 0, even once both are rounded.
proof fn shares_keep_order(amount: Int, part: Int, whole: Int, next_part: Int, next_whole: Int) {
  require part >= 0 and next_part >= 0 and whole > 0 and next_whole > 0
  require part * next_whole <= next_part * whole

  spec share = amount * part / whole
  spec next_share = amount * next_part / next_whole
  claim if amount >= 0 { 0 <= share <= next_share } else { 0 >= share >= next_share }

  size = amount.abs()
  least = size * part / whole
  prove least * whole <= size * part
  scaling_keeps_order(least * whole, size * part, next_whole)
  scaling_keeps_order(least * next_whole, size * next_part, whole)
  prove least * next_whole <= size * next_part
  quotient_bound(size * next_part, next_whole, least)
}

// The length that a ramp covers in its first `ticks`.
pub spec fn covered(ramp: Ramp, from: Speed, ticks: Int) -> Int {
  require 0 <= ticks <= ramp.time.units

  if ticks == 0 { return 0 }
  covered(ramp, from, ticks - 1) + ramp_speed(ramp, from, ticks - 1) + ramp_speed(ramp, from, ticks)
}

// Taken together, a ramp's first `ticks` and its last `ticks` are run at its mean speed.
pub proof fn ends_balance(ramp: Ramp, from: Speed, ticks: Int) {
  require 0 <= ticks <= ramp.time.units

  require from % 2 == 0  // Every set speed is even, so the speed halfway isn't rounded.

  spec at_end = covered(ramp, from, ramp.time.units) - covered(ramp, from, ramp.time.units - ticks)
  claim covered(ramp, from, ticks) + at_end == 2 * (from + speed_of(ramp.to)) * ticks

  if ticks > 0 { ends_balance(ramp, from, ticks - 1) }
}
