import ./example
import ./helpers { plan_of }
import ./motion { fit }
import ./plan { Pause, ramp }

// In a shaft of 960 m there are 1000 m of rope. So 150 t move in all, and at the bottom 50 t hang
// on a spring of 316 kN/m, whose period is 2.5 s.
const machine = Hoist {
  payload: 20,
  skip_mass: 20,
  turning_mass: 30,
  rope_mass: 30,
  rope_stiffness: 316,
  damping: 0,
  rated_pull: 200,
  peak_pull: 400,
  allowed_bounce: 100,
}

fn played(plan: Plan, hoist: Hoist = machine) -> Estimate {
  estimate(plan, fit(plan.stages, 960), hoist, 960.0)
}

fn lift(easing: Pause = 0) -> Plan { plan_of([ramp(10, 10, easing), :cruise, ramp(0, 10)]) }

fn rising_bounce(plan: Plan, hoist: Hoist = machine) -> List<F64> {
  played(plan, hoist).bounces.rising.by_tick
}

// The rising skip's bounce from when it moves off. It has the same mass, but so little of that is
// loaded, and so gently, that it starts still.
fn from_stillness(easing: Pause) -> List<F64> {
  hoist = Hoist { ..machine, payload: 1, skip_mass: 39 }
  rising_bounce(Plan { ..lift(easing), loading: 300 }, hoist)[3000..]
}

fn widest_of(bounce: [F64]) -> F64 { peak(bounce, meters => meters) }

test "the rope's period shortens as the skip rises" {
  expect (machine.spring(0.0, 960.0).period() - 2.499).abs() < 0.001

  // At the top, 69.2 t hang on 7900 kN/m.
  expect (machine.spring(960.0, 960.0).period() - 0.588).abs() < 0.001
}

test "heating is the mean square of the pull over the whole cycle" {
  // The pull is 365.82 kN for 10 s, 215.82 for 86 s, 65.82 for 10 s, and nothing for 20 s.
  found = played(lift())
  expect (found.peak_pull - 365.82).abs() < 0.001
  expect (found.rms_pull - 206.78).abs() < 0.01
  expect (found.heating - 1.069).abs() < 0.001
}

test "the peak pull is that of the steepest instant, even in braking that's all easing" {
  // Losing 10 m/s in 2 s reaches 10 m/s², so the motor holds back 1500 kN less the ore's 215.82.
  found = played(plan_of([ramp(10, 10), :cruise, ramp(0, 2, easing: each(1, 5))]))
  expect (found.peak_pull - 1284.18).abs() < 0.001
}

test "a sudden start bounces the skip by its mass times the acceleration over the stiffness" {
  first_swing = from_stillness(0)[..25]
  expect (widest_of(first_swing) - 50.0 / 316.0).abs() < 0.001
  expect first_swing[0] > 0.15 and first_swing[12] < -0.15
}

test "easing for one period of the rope leaves it almost still, and half a period doesn't" {
  expect widest_of(from_stillness(2.5)[30..70]) < 0.002
  expect widest_of(from_stillness(1.2)[30..70]) > 0.1
}

test "the swing that loading leaves is carried up the shaft" {
  expect widest_of(rising_bounce(lift(2.5))[130..170]) > 0.04
}

test "ore that's dropped in at once bounces the skip by its weight over the stiffness" {
  plan = Plan { ..plan_of([:hold(10), :cruise]), loading: 0.1 }
  bounce = rising_bounce(plan, Hoist { ..machine, damping: 5 })

  // While it pours, the skip already follows by (ω t)² / 6 + ζ ω t of that, which is 2.7% at 40 t.
  expect (bounce[1] - 0.973 * 196.2 / 316.0).abs() < 0.001

  // With 5% damping, each swing is exp(-0.1 π) of the one before.
  expect (bounce[26] / bounce[1] - 0.730).abs() < 0.002
}

test "any hoist gives an estimate" (hoist: Hoist) {
  found = played(lift(), hoist)
  expect Skip.all.all(skip => found.bounces.of(skip).widest.is_finite())
  expect found.heating.is_finite()
}

test "only the first hour of a crawl is played" {
  expect played(plan_of([ramp(0.01, 1), :cruise, ramp(0, 1)])).frames.size == 36_000
}

// A slow, plain model of the example's ropes, which follows a skip's sag in steps of a millisecond.
fn plain_widest_bounce(skip: Skip, frames: [Frame]) -> F64 {
  (start, upward, payload) = if skip == :rising { (0.0, 1.0, 30.0) } else { (1000.0, -1.0, 0.0) }
  var sag = 0.0, sinking = 0.0, still_sag = 0.0, last_acceleration = 0.0, widest = 0.0
  for frame in frames {
    acceleration = upward * frame.acceleration
    for step in 0..100 {
      time = F64(step) / 1000.0
      height = start + upward * (frame.height + frame.speed * time)
      ore = payload * (frame.fill + frame.flow * time)
      rope = 1040.0 - height
      (mass, stiffness) = (28.0 + ore + 0.036 * (height + rope / 3.0), 440_000.0 / rope)
      settling = payload * 9.81 * frame.flow / stiffness
      still_sag += settling / 1000.0 + mass * (acceleration - last_acceleration) / stiffness
      last_acceleration = acceleration

      drag = 0.04 * (stiffness * mass).sqrt() * (sinking - settling)
      sinking -= (stiffness * (sag - still_sag) + drag) / mass / 1000.0
      sag += sinking / 1000.0
      widest = max(widest, (sag - still_sag).abs())
    }
  }

  widest
}

test "in each example, each skip's bounce is within 0.3 mm of the plain model's" {
  study = example.first_shelf.versions[each(0..3)].study
  found = estimate(study.plan, fit(study.plan.stages, 1000), study.hoist, 1000.0)
  for skip in Skip.all {
    expect (found.bounces.of(skip).widest - plain_widest_bounce(skip, found.frames)).abs() < 0.0003
  }
}
