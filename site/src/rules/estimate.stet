// Estimates the bounce, the motor's heating and its peak pull. The first two come from playing a
// cycle through, tick by tick, and the peak pull from each stage's steepest instant. This is in
// floating point, and has no say in whether a trip is accepted.
import ./hoist { Hoist, gravity }
import ./motion { Motion, Stretch }
import ./plan { Plan }
import ./shaft { PerSkip, Skip }
import ./spring { Spring, Swing }
import ./units { SetSpeed, in_meters, in_meters_per_second, in_seconds, ticks_per_hour }

// How things stand at the start of a tick, in meters, seconds and kN. The motion and the load are
// the rising skip's, and `fill` runs from 0 for an empty skip to 1.
pub data Frame {
  height: F64,
  fill: F64,
  flow: F64 = 0.0,  // How fast `fill` is changing.
  speed: F64 = 0.0,
  acceleration: F64 = 0.0,
  pull: F64 = 0.0,
}

// How many meters a skip is above where a steady pull would hold it, at the start of each tick. Its
// widest swing may come between two ticks.
pub data Bounce { by_tick: List<F64>, widest: F64 }

// `heating` is the motor's mean heat as a share of what it's rated for.
pub data Estimate {
  frames: List<Frame>,
  bounces: PerSkip<Bounce>,
  peak_pull: F64,
  rms_pull: F64,
  heating: F64,
}

pub fn Estimate.widest_bounces(self) -> PerSkip<F64> {
  PerSkip.by(skip => @bounces.of(skip).widest)
}

pub fn estimate(plan: Plan, motion: Motion, hoist: Hoist, depth: F64) -> Estimate {
  var frames = cycle_frames(plan, motion)
  add_pull(edit frames, hoist, depth)

  // Heat goes by the square of the current, and the current goes by the pull.
  mean_square = frames.sum(frame => frame.pull * frame.pull) / F64(frames.size)
  Estimate {
    bounces: PerSkip.by(skip => bounce_of(skip, frames, hoist, depth)),
    peak_pull: peak_pull(plan, hoist, depth),
    rms_pull: mean_square.sqrt(),
    heating: mean_square / F64(hoist.rated_pull).powi(2),
    frames,
  }
}

pub fn peak<T>(samples: [T], measure: fn(T) -> F64) -> F64 {
  var largest = 0.0
  for sample in samples { largest = max(largest, measure(sample).abs()) }
  largest
}

// A crawl up a deep shaft can take days. It's refused, and only its first hour is played.
fn cycle_frames(plan: Plan, motion: Motion) -> List<Frame> {
  var frames = standing_frames(0.0, plan.loading.units, 0.0, 1.0)
  for stretch in motion.stretches {
    for tick in 0..stretch.ticks {
      if frames.size == ticks_per_hour { return frames }
      frames.push(moving_frame(stretch, tick))
    }
  }

  height = in_meters(motion.height)
  frames.append(standing_frames(height, plan.dumping.units, 1.0, 0.0))
  frames.append(standing_frames(height, plan.changeover.units, 0.0, 0.0))
  frames
}

fn standing_frames(height: F64, ticks: Int, first_fill: F64, last_fill: F64) -> List<Frame> {
  List.filled_by(ticks, tick => {
    flow = (last_fill - first_fill) / in_seconds(ticks)
    Frame { height, fill: first_fill + flow * in_seconds(tick), flow }
  })
}

fn moving_frame(stretch: Stretch, tick: Int) -> Frame {
  speed = in_meters_per_second(stretch.from)
  acceleration = in_meters_per_second(stretch.to - stretch.from) / in_seconds(stretch.ticks)
  time = in_seconds(tick)
  Frame {
    height: in_meters(stretch.bottom) + (speed + acceleration * time / 2.0) * time,
    fill: 1.0,
    speed: speed + acceleration * time,
    acceleration,
  }
}

// At rest, the brake holds the load and the motor cools.
fn add_pull(edit frames: List<Frame>, hoist: Hoist, depth: F64) {
  for edit frame in frames {
    if frame.speed > 0.0 or frame.acceleration > 0.0 {
      frame.pull = hoist.pull(frame.acceleration, depth)
    }
  }
}

// A frame has its tick's mean pull, which can miss the steepest instant, so this goes by the
// stages. A steady speed takes less than the acceleration that led to it.
fn peak_pull(plan: Plan, hoist: Hoist, depth: F64) -> F64 {
  var hardest = 0.0, speed: SetSpeed = 0
  for stage in plan.stages {
    if stage.move is :ramp(ramp) and ramp.to != speed {
      steepest = F64(ramp.to - speed) / in_seconds(ramp.effective_ticks())
      hardest = max(hardest, hoist.pull(steepest, depth).abs())
      speed = ramp.to
    }
  }

  hardest
}

// A change in acceleration moves the point where the skip would hang still. The skip can't jump
// there, so it's left that far off, and swings. Flowing ore moves that point steadily, so when the
// flow starts or stops, it's the skip's speed that's left off.
fn bounce_of(skip: Skip, frames: [Frame], hoist: Hoist, depth: F64) -> Bounce {
  var swing = Swing {}, widest = 0.0, last_flow = 0.0, last_acceleration = 0.0
  var by_tick = List.filled(frames.size, 0.0)
  for tick, frame in frames {
    own = if skip == :rising { copy frame } else { frame.mirrored(depth) }
    spring = spring_during(own, hoist, depth)
    swing.offset += (own.acceleration - last_acceleration) * spring.mass / spring.stiffness
    swing.rate += (own.flow - last_flow) * F64(hoist.payload) * gravity / spring.stiffness
    by_tick[tick] = swing.offset

    // Finding a crest is slow, and few ticks could have the widest.
    if spring.could_pass(swing, widest) {
      widest = max(widest, spring.widest_swing(swing, in_seconds(1)))
    }

    swing = spring.swing_after(swing, in_seconds(1))
    (last_flow, last_acceleration) = (own.flow, own.acceleration)
  }

  Bounce { by_tick, widest }
}

// The descending skip's motion and load. It starts at the dumping level, and stays empty.
fn Frame.mirrored(self, depth: F64) -> Frame {
  Frame { height: depth - @height, fill: 0.0, speed: -@speed, acceleration: -@acceleration }
}

// For the whole of a tick, the rope is taken to be as it is halfway through.
fn spring_during(frame: Frame, hoist: Hoist, depth: F64) -> Spring {
  half = in_seconds(1) / 2.0
  hoist.spring(frame.height + frame.speed * half, depth, fill: frame.fill + frame.flow * half)
}
