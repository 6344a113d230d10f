// How hard a trip is on the machine. These are estimates, so they warn and never refuse.
import fields
import ./estimate { Estimate }
import ./hoist { Hoist }
import ./shaft { Skip }

// The value is rounded up, so that one that's just over its limit doesn't read as equal to it.
pub data Gauge is fields.Fields { value: Int, limit: Int }

pub fn Gauge.is_over(self) -> Bool { @value > @limit }

// In percent, mm and kN.
pub data Strain is fields.Fields {
  heating: Gauge,
  bounce: Gauge,
  pull: Gauge,
  rising_bounce: Int,
  descending_bounce: Int,
}

pub fn Strain.bounce_of(self, skip: Skip) -> Int {
  if skip == :rising { @rising_bounce } else { @descending_bounce }
}

// The skip that bounces more, or the rising one on a tie.
pub fn Strain.bouncier_skip(self) -> Skip {
  claim every skip: Skip { @bounce_of(skip) <= @bounce_of(result) }
  claim if @rising_bounce == @descending_bounce { result == :rising }

  if @descending_bounce > @rising_bounce { :descending } else { :rising }
}

pub fn strain_of(estimate: Estimate, hoist: Hoist) -> Strain {
  claim result.bounce.value == max(result.rising_bounce, result.descending_bounce)

  rising_bounce = rounded_up(estimate.rising_bounce * 1000.0)
  descending_bounce = rounded_up(estimate.descending_bounce * 1000.0)
  Strain {
    heating: gauge(estimate.heating * 100.0, 100),
    bounce: Gauge { value: max(rising_bounce, descending_bounce), limit: hoist.allowed_bounce },
    pull: gauge(estimate.peak_pull, hoist.peak_pull),
    rising_bounce,
    descending_bounce,
  }
}

fn gauge(value: F64, limit: Int) -> Gauge { Gauge { value: rounded_up(value), limit } }

fn rounded_up(value: F64) -> Int { value.ceil().to_int_clamped() }

expect gauge(100.01, 100).is_over() and not gauge(100.0, 100).is_over()
