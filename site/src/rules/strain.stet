// How hard a trip is on the machine. These are estimates, so they warn and never refuse.
import fields
import ./estimate { Estimate }
import ./hoist { Hoist }
import ./shaft { PerSkip, Skip }

// The value is rounded up, so that one that's just over its limit doesn't read as equal to it.
pub data Gauge is fields.Fields { value: Int, limit: Int }

pub fn Gauge.is_over(self) -> Bool { @value > @limit }

// In percent, mm and kN. `bounce` gauges the larger of the `skip_bounces`.
pub data Strain is fields.Fields {
  heating: Gauge,
  bounce: Gauge,
  pull: Gauge,
  skip_bounces: PerSkip<Int>,
}

pub fn strain_of(estimate: Estimate, hoist: Hoist) -> Strain {
  claim result.bounce.value == max(result.skip_bounces.rising, result.skip_bounces.descending)

  skip_bounces = PerSkip.by(skip => rounded_up(estimate.bounces.of(skip).widest * 1000.0))
  Strain {
    heating: gauge(estimate.heating * 100.0, 100),
    bounce: Gauge { value: skip_bounces.larger(), limit: hoist.allowed_bounce },
    pull: gauge(estimate.peak_pull, hoist.peak_pull),
    skip_bounces,
  }
}

// The warning of bounce names the skip that bounces more, or the rising one on a tie.
pub proof fn names_the_bouncier_skip(bounces: PerSkip<Int>) {
  spec named = bounces.skip_with_larger()
  claim every skip: Skip { bounces.of(skip) <= bounces.of(named) }
  claim if bounces.rising == bounces.descending { named == :rising }
}

fn gauge(value: F64, limit: Int) -> Gauge { Gauge { value: rounded_up(value), limit } }

fn rounded_up(value: F64) -> Int { value.ceil().to_int_clamped() }

expect gauge(100.01, 100).is_over() and not gauge(100.0, 100).is_over()
