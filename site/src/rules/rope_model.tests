// Compares the bounce with a slow model of the rope, on generated hoists and trips. The model takes
// the wheel's motion from the frames, and shares no code with the estimate.
import ./estimate { Estimate, Frame, estimate }
import ./example
import ./helpers { Brief }
import ./hoist { Hoist, Tenths }
import ./motion { fit }
import ./plan { Plan, numbered, ramp }
import ./shaft { Skip }
import ./study { Study }
import ./units { Meters, MetersPerSecond, Seconds, ShaftDepth, Tonnes }

// In tonnes, kN and meters. `settling` is how fast pouring ore lowers the point of rest.
data Rope { mass: F64, stiffness: F64, drag: F64, settling: F64 }

// The descending skip starts at the dumping level, and never has any ore.
fn rope_at(skip: Skip, frame: Frame, seconds: F64, hoist: Hoist, depth: F64) -> Rope {
  wound = min(frame.height + frame.speed * seconds, depth)
  length = 40.0 + if skip == :rising { depth - wound } else { wound }
  height = depth + 40.0 - length
  payload = if skip == :rising { F64(hoist.payload) } else { 0.0 }
  ore = payload * (frame.fill + frame.flow * seconds)
  mass = F64(hoist.skip_mass) + ore + F64(hoist.rope_mass) / 1000.0 * (height + length / 3.0)
  stiffness = 1000.0 * F64(hoist.rope_stiffness) / length
  drag = F64(hoist.damping) / 100.0 * 2.0 * (stiffness * mass).sqrt()
  Rope { mass, stiffness, drag, settling: payload * 9.81 * frame.flow / stiffness }
}

// How fast the skip's sag below its point of rest is changing, and how fast its sinking is.
fn Rope.rates(self, sag: F64, sinking: F64) -> (F64, F64) {
  (sinking - @settling, -(@stiffness * sag + @drag * (sinking - @settling)) / @mass)
}

// One step of the classic Runge-Kutta method.
fn Rope.step(self, sag: F64, sinking: F64, seconds: F64) -> (F64, F64) {
  first = @rates(sag, sinking)
  second = @rates(sag + first.0 * seconds / 2.0, sinking + first.1 * seconds / 2.0)
  third = @rates(sag + second.0 * seconds / 2.0, sinking + second.1 * seconds / 2.0)
  fourth = @rates(sag + third.0 * seconds, sinking + third.1 * seconds)
  (
    sag + (first.0 + 2.0 * second.0 + 2.0 * third.0 + fourth.0) * seconds / 6.0,
    sinking + (first.1 + 2.0 * second.1 + 2.0 * third.1 + fourth.1) * seconds / 6.0,
  )
}

// The estimate holds the rope's length and load fixed through each tick, as `by_ticks` does.
type Winding = by_ticks | smooth

// Returns the bounce at the start of each tick, and its peak at any time.
fn slow_bounce(
  skip: Skip,
  frames: [Frame],
  hoist: Hoist,
  depth: F64,
  winding: Winding,
) -> (List<F64>, F64) {
  var bounces = List<F64>(), widest = 0.0, sag = 0.0, sinking = 0.0, last_acceleration = 0.0
  for frame in frames {
    halfway = rope_at(skip, frame, 0.05, hoist, depth)
    upward = if skip == :rising { frame.acceleration } else { -frame.acceleration }

    // That's about 200 steps to a swing, however stiff the rope.
    steps = (3.0 * (halfway.stiffness / halfway.mass).sqrt()).to_int_clamped(20, 10_000)
    seconds = 0.1 / F64(steps)
    for step in 0..steps {
      rope = match winding {
        :by_ticks => halfway
        :smooth => rope_at(skip, frame, (F64(step) + 0.5) * seconds, hoist, depth)
      }

      if step == 0 {
        sag -= rope.mass * (upward - last_acceleration) / rope.stiffness
        bounces.push(-sag)
        widest = max(widest, sag.abs())
      }

      (sag, sinking) = rope.step(sag, sinking, seconds)
      widest = max(widest, sag.abs())
    }

    last_acceleration = upward
  }

  (bounces, widest)
}

fn played(plan: Plan, hoist: Hoist, depth: ShaftDepth) -> Estimate {
  estimate(plan, fit(plan.stages, depth), hoist, F64(depth))
}

// The furthest that either skip swings, in meters.
fn slow_peak(frames: [Frame], hoist: Hoist, depth: F64, winding: Winding) -> F64 {
  max(
    slow_bounce(:rising, frames, hoist, depth, winding).1,
    slow_bounce(:descending, frames, hoist, depth, winding).1,
  )
}

// Whether neither skip bounces more than is allowed, to within the model's own 0.1%.
pub fn keeps_both_skips_steady(study: Study) -> Bool {
  frames = played(study.plan, study.hoist, study.shaft.depth).frames
  1000.0 * slow_peak(frames, study.hoist, F64(study.shaft.depth), :by_ticks)
    <= 1.001 * F64(study.hoist.allowed_bounce)
}

// This only keeps a trip short enough to follow in small steps.
type Brisk = MetersPerSecond where 10 <= it <= 30

test "on any hoist, each skip's bounce at every tick is the slow model's, to 0.1% of its peak" (
  hoist: Hoist,
  depth: ShaftDepth,
  speed: Brisk,
  times: [Brief; 6],
) {
  set_time_limit(120s)
  [loading, rising, rise_easing, braking, brake_easing, dumping] = times
  stages = numbered([ramp(speed, rising, rise_easing), :cruise, ramp(0, braking, brake_easing)])
  found = played(Plan { loading, stages, dumping, changeover: 3 }, hoist, depth)

  var peak = 0.0
  for skip in Skip.all {
    estimated = found.bounces.of(skip)
    (bounces, widest) = slow_bounce(skip, found.frames, hoist, F64(depth), :by_ticks)
    expect (estimated.widest - widest).abs() <= 0.001 * widest
    for tick, bounce in bounces {
      expect (estimated.by_tick[tick] - bounce).abs() <= 0.001 * widest
    }

    peak = max(peak, widest)
  }

  expect (found.widest_bounces().larger() - peak).abs() <= 0.001 * peak
}

type UsualMass = Tonnes where 5 <= it <= 60
type UsualRopeMass = Tenths where 5 <= it <= 80
type UsualStiffness = Int where 100 <= it <= 1000
type UsualDamping = Tenths where 0.5 <= it <= 10
type UsualDepth = Meters where 600 <= it <= 2500
type UsualSpeed = MetersPerSecond where 8 <= it <= 20
type UsualTime = Seconds where 8 <= it <= 30

// This measures what holding the rope fixed through a tick costs. That grows with how much a tick
// changes, and has been over 20% for a skip that's filled in one, so these are workable hoists.
test "on a usual hoist, the peak bounce is within 2% of a smoothly wound rope's" (
  masses: [UsualMass; 2],
  rope_mass: UsualRopeMass,
  rope_stiffness: UsualStiffness,
  damping: UsualDamping,
  depth: UsualDepth,
  speed: UsualSpeed,
  times: [UsualTime; 4],
  easing: Brief,
) {
  set_time_limit(120s)
  [payload, skip_mass] = masses
  [loading, rising, braking, dumping] = times
  hoist = Hoist { ..example.today.hoist, payload, skip_mass, rope_mass, rope_stiffness, damping }
  stages = numbered([ramp(speed, rising, easing), :cruise, ramp(0, braking, easing)])
  found = played(Plan { loading, stages, dumping, changeover: 3 }, hoist, depth)

  widest = slow_peak(found.frames, hoist, F64(depth), :smooth)
  expect (found.widest_bounces().larger() - widest).abs() <= 0.02 * widest
}
