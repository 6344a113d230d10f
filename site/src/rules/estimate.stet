// Plays a cycle through, tick by tick, to estimate the bounce and the motor's heating. This is in
// floating point, and has no say in whether a trip is accepted.
import ./hoist { Hoist, gravity }
import ./motion { Motion, Stretch }
import ./plan { Plan }
import ./units { in_meters, in_meters_per_second, in_seconds, ticks_per_hour }

// How things stand at the start of a tick, in meters, seconds and kN. `fill` runs from 0 for an
// empty skip to 1, and `bounce` is how far the skip is above where a steady pull would hold it.
pub data Frame {
  height: F64,
  fill: F64,
  speed: F64 = 0.0,
  acceleration: F64 = 0.0,
  pull: F64 = 0.0,
  bounce: F64 = 0.0,
}

// `heating` is the motor's mean heat as a share of what it's rated for.
pub data Estimate {
  frames: List<Frame>,
  peak_bounce: F64,
  peak_pull: F64,
  rms_pull: F64,
  heating: F64,
}

pub fn estimate(plan: Plan, motion: Motion, hoist: Hoist, depth: F64) -> Estimate {
  var frames = cycle_frames(plan, motion)
  add_pull(edit frames, hoist, depth)
  add_bounce(edit frames, hoist, depth)

  // Heat goes by the square of the current, and the current goes by the pull.
  mean_square = frames.sum(frame => frame.pull * frame.pull) / F64(frames.size)
  Estimate {
    peak_bounce: peak(frames, frame => frame.bounce),
    peak_pull: peak(frames, frame => frame.pull),
    rms_pull: mean_square.sqrt(),
    heating: mean_square / F64(hoist.rated_pull).powi(2),
    frames,
  }
}

pub fn peak(frames: [Frame], measure: fn(Frame) -> F64) -> F64 {
  var largest = 0.0
  for frame in frames { largest = max(largest, measure(frame).abs()) }
  largest
}

// A crawl up a deep shaft can take days. It's refused, and only its first hour is played.
fn cycle_frames(plan: Plan, motion: Motion) -> List<Frame> {
  (loading, dumping) = (plan.loading.units, plan.dumping.units)
  var frames =
    List.filled_by(loading, tick => Frame { height: 0.0, fill: F64(tick) / F64(loading) })
  for stretch in motion.stretches {
    for tick in 0..stretch.ticks {
      if frames.size == ticks_per_hour { return frames }
      frames.push(moving_frame(stretch, tick))
    }
  }

  height = in_meters(motion.height)
  for tick in 0..dumping + plan.changeover.units {
    frames.push(Frame { height, fill: max(1.0 - F64(tick) / F64(dumping), 0.0) })
  }

  frames
}

fn moving_frame(stretch: Stretch, tick: Int) -> Frame {
  speed = in_meters_per_second(stretch.from)
  acceleration = in_meters_per_second(stretch.to - stretch.from) / in_seconds(stretch.ticks)
  time = in_seconds(tick)
  Frame {
    height: in_meters(stretch.bottom) + (speed + acceleration * time / 2.0) * time,
    fill: 1.0,
    speed: speed + acceleration * time,
    acceleration,
  }
}

// At rest, the brake holds the load and the motor cools.
fn add_pull(edit frames: List<Frame>, hoist: Hoist, depth: F64) {
  for edit frame in frames {
    if frame.speed > 0.0 or frame.acceleration > 0.0 {
      frame.pull = hoist.pull(frame.acceleration, depth)
    }
  }
}

// Each change in the rope's load moves the point where the skip would hang still. The skip can't
// jump there, so it's left that far off, and swings.
fn add_bounce(edit frames: List<Frame>, hoist: Hoist, depth: F64) {
  var swing = Swing {}, last_fill = 0.0, last_acceleration = 0.0
  for edit frame in frames {
    spring = hoist.spring(frame.height, depth, fill: frame.fill)
    from_ore = (frame.fill - last_fill) * F64(hoist.payload) * gravity
    from_drive = (frame.acceleration - last_acceleration) * spring.mass
    swing.offset += (from_ore + from_drive) / spring.stiffness
    frame.bounce = swing.offset

    swing = swing.after_tick(spring.frequency(), F64(hoist.damping) / 100.0)
    (last_fill, last_acceleration) = (frame.fill, frame.acceleration)
  }
}

type Swing { offset: F64 = 0.0, rate: F64 = 0.0 }

// This is the exact solution for a damped spring, so it's stable however short the rope gets.
fn Swing.after_tick(self, frequency: F64, damping: F64) -> Swing {
  (decay, damped) = (damping * frequency, frequency * (1.0 - damping * damping).sqrt())
  (fade, angle) = ((-decay * in_seconds(1)).exp(), damped * in_seconds(1))
  (along, across) = (fade * angle.cos(), fade * angle.sin() / damped)
  Swing {
    offset: along * @offset + across * (@rate + decay * @offset),
    rate: along * @rate - across * (decay * @rate + frequency * frequency * @offset),
  }
}
