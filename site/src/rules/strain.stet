// How hard a trip is on the machine. These are estimates, so they warn and never refuse.
import fields
import ./estimate { Estimate }
import ./hoist { Hoist }

// The value is rounded up, so that one that's just over its limit doesn't read as equal to it.
pub data Gauge is fields.Fields { value: Int, limit: Int }

pub fn Gauge.is_over(self) -> Bool { @value > @limit }

// In percent, mm and kN.
pub data Strain is fields.Fields { heating: Gauge, bounce: Gauge, pull: Gauge }

pub fn strain_of(estimate: Estimate, hoist: Hoist) -> Strain {
  Strain {
    heating: gauge(estimate.heating * 100.0, 100),
    bounce: gauge(estimate.peak_bounce * 1000.0, hoist.allowed_bounce),
    pull: gauge(estimate.peak_pull, hoist.peak_pull),
  }
}

fn gauge(value: F64, limit: Int) -> Gauge { Gauge { value: value.ceil().to_int_clamped(), limit } }

expect gauge(100.01, 100).is_over() and not gauge(100.0, 100).is_over()
