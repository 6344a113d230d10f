// What a trip is warned of. There are four measures of how hard it is on the machine, and each has
// a limit. Going over one earns a warning, and never refuses the trip.
import fields
import ./estimate { Estimate }
import ./hoist { Hoist }
import ./legs { Leg }
import ./shaft { PerSkip, Skip }

// The warnings are given in this order. A refused trip is warned only of what `outlasts_refusal`.
pub table Measure | label: Str  | unit: Str | outlasts_refusal: Bool {
  acceleration    | "Steepest"  | " m/s²"   | true
  heating         | "Heating"   | "%"       | false
  pull            | "Peak pull" | " kN"     | false
  bounce          | "Bounce"    | " mm"     | false
}

// The value is rounded up, so that one that's just over its limit doesn't read as equal to it.
pub data Gauge is fields.Fields { value: Int, limit: Int }

pub fn Gauge.is_over(self) -> Bool { @value > @limit }

pub data Strain is fields.Fields {
  acceleration: Gauge,  // The steepest stage's, in hundredths of a m/s².
  heating: Gauge,       // In percent.
  pull: Gauge,          // In kN.
  bounce: Gauge,        // The larger of the `skip_bounces`, in mm.
  skip_bounces: PerSkip<Int>,
}

pub fn Strain.gauge(self, measure: Measure) -> Gauge {
  match measure {
    :acceleration => @acceleration
    :heating => @heating
    :pull => @pull
    :bounce => @bounce
  }
}

pub fn Strain.warnings(self, is_refused: Bool) -> List<Measure> {
  claim every measure: Measure {
    result.has(measure)
      == (@gauge(measure).is_over() and (measure == :acceleration or not is_refused))
  }

  Measure.all.filter(it => @gauge(it).is_over() and (it.outlasts_refusal or not is_refused))
}

pub fn strain_of(steepest: Leg, estimate: Estimate, hoist: Hoist) -> Strain {
  claim result.bounce.value == max(result.skip_bounces.rising, result.skip_bounces.descending)

  skip_bounces = PerSkip.by(skip => rounded_up(estimate.bounces.of(skip).widest * 1000.0))
  Strain {
    acceleration: acceleration_gauge(steepest, hoist),
    heating: gauge(estimate.heating * 100.0, 100),
    pull: gauge(estimate.peak_pull, hoist.peak_pull),
    bounce: Gauge { value: skip_bounces.larger(), limit: hoist.allowed_bounce },
    skip_bounces,
  }
}

pub fn acceleration_gauge(leg: Leg, hoist: Hoist) -> Gauge {
  Gauge { value: leg.acceleration.units, limit: hoist.allowed_acceleration.units }
}

// The warning of bounce names the skip that bounces more, or the rising one on a tie.
pub proof fn names_the_bouncier_skip(bounces: PerSkip<Int>) {
  spec named = bounces.skip_with_larger()
  claim every skip: Skip { bounces.of(skip) <= bounces.of(named) }
  claim if bounces.rising == bounces.descending { named == :rising }
}

fn gauge(value: F64, limit: Int) -> Gauge { Gauge { value: rounded_up(value), limit } }

fn rounded_up(value: F64) -> Int { value.ceil().to_int_clamped() }

expect gauge(100.01, 100).is_over() and not gauge(100.0, 100).is_over()
