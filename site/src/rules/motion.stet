// Turns a plan's stages into the motion of the hoist, and sizes the cruise to fit the shaft.
import ./plan { Ramp, Stage, Stages }
import ./units { ShaftDepth, Speed, length_of, speed_of }

// A piece of one stage in which the acceleration is constant. `bottom` and `top` are heights above
// the loading pocket.
pub data Stretch { stage: Int, from: Speed, to: Speed, ticks: Int, bottom: Int, top: Int }

// Its time is the fewest whole ticks in which its speeds cover its length. So the skip never jumps,
// and never goes down.
spec fn is_physical(stretch: Stretch) -> Bool {
  (length, step) = (stretch.top - stretch.bottom, stretch.from + stretch.to)
  stretch.ticks >= 0
    and 0 <= length <= step * stretch.ticks
    and (step == 0 or length > step * (stretch.ticks - 1))
}

// Stretches that start from rest at the loading pocket, each where the one before it ended and at
// the same speed. `height` and `speed` are where the last one leaves the skip.
pub type Motion {
  pub readonly stretches: List<Stretch> = [],
  pub readonly height: Int = 0,
  pub readonly speed: Speed = 0,
}
  claim every stretch in @stretches { is_physical(stretch) }
  claim @height >= 0
    and every stretch in @stretches { 0 <= stretch.bottom and stretch.top <= @height }
  claim if @stretches.first() is some(first) { first.bottom == 0 and first.from == 0 }
  claim every i in 1..@stretches.size {
    @stretches[i].bottom == @stretches[i - 1].top and @stretches[i].from == @stretches[i - 1].to
  }
  claim if @stretches.last() is some(last) {
    last.top == @height and last.to == @speed
  } else {
    @height == 0 and @speed == 0
  }

// The cruise gets whatever the other stages leave of the shaft. It gets nothing if they leave
// nothing, or if it has no speed, and the motion may then miss the dumping level.
pub fn fit(stages: Stages, depth: ShaftDepth) -> Motion {
  room = length_of(depth) - lay_out(stages, 0).height
  lay_out(stages, max(room, 0))
}

fn lay_out(stages: [Stage], cruise_length: Int) -> Motion {
  require cruise_length >= 0

  var motion = Motion {}
  for stage in stages {
    match stage.move {
      :ramp(ramp) => motion.ramp(stage.id, ramp)
      :hold(time) => motion.advance(stage.id, motion.speed, time.units)
      :cruise => motion.cruise(stage.id, cruise_length)
    }
  }

  motion
}

fn Motion.advance(edit self, stage: Int, to: Speed, ticks: Int) {
  require ticks >= 0

  top = @height + (@speed + to) * ticks
  @stretches.push(Stretch { stage, from: @speed, to, ticks, bottom: @height, top })
  (@height, @speed) = (top, to)
}

// The time is rounded up to a whole tick, so that the output is never overstated.
fn Motion.cruise(edit self, stage: Int, length: Int) {
  require length >= 0

  if @speed == 0 { return @advance(stage, 0, 0) }
  (ticks, top) = (length.ceil_div(2 * @speed), @height + length)
  @stretches.push(Stretch { stage, from: @speed, to: @speed, ticks, bottom: @height, top })
  @height = top
}

fn Motion.ramp(edit self, stage: Int, ramp: Ramp) {
  from = @speed
  for tick in 1..=ramp.time.units { @advance(stage, ramp_speed(ramp, from, tick), 1) }
}

// The second half of a ramp mirrors the first, so their roundings cancel, and the ramp is exactly
// as long with easing as without.
fn ramp_speed(ramp: Ramp, from: Speed, tick: Int) -> Speed {
  require 0 <= tick <= ramp.time.units

  (to, ticks) = (speed_of(ramp.to), ramp.time.units)
  if 2 * tick < ticks {
    from + early_change(ramp, to - from, tick)
  } else if 2 * tick > ticks {
    to - early_change(ramp, to - from, ticks - tick)
  } else {
    (from + to) / 2
  }
}

// How much of a ramp's change of speed has been made by a tick in its first half.
fn early_change(ramp: Ramp, change: Int, tick: Int) -> Int {
  ticks = ramp.time.units
  easing = min(ramp.easing.units, ticks / 2)
  if tick < easing {
    change * tick * tick / (2 * easing * (ticks - easing))
  } else {
    change * (2 * tick - easing) / (2 * (ticks - easing))
  }
}
