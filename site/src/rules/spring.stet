// A mass on a damped spring. Its swing is solved exactly, so it's stable however stiff the spring.
import math { pi, tau }

// In tonnes, kN/m and a share of critical damping.
pub data Spring { mass: F64, stiffness: F64, damping: F64 }

// How far the mass is above where it would hang still, and how fast that's changing.
pub data Swing { offset: F64 = 0.0, rate: F64 = 0.0 }

fn Spring.frequency(self) -> F64 { (@stiffness / @mass).sqrt() }

fn Spring.damped_frequency(self) -> F64 { @frequency() * (1.0 - @damping * @damping).sqrt() }

fn Spring.decay(self) -> F64 { @damping * @frequency() }

pub fn Spring.period(self) -> F64 { tau / @frequency() }

// What the swing would be in a quarter of a period, if it didn't fade.
fn Spring.quarter_on(self, swing: Swing) -> Swing {
  Swing {
    offset: (swing.rate + @decay() * swing.offset) / @damped_frequency(),
    rate: -(@decay() * swing.rate + @stiffness / @mass * swing.offset) / @damped_frequency(),
  }
}

pub fn Spring.swing_after(self, swing: Swing, seconds: F64) -> Swing {
  (fade, angle) = ((-@decay() * seconds).exp(), @damped_frequency() * seconds)
  (along, across, later) = (fade * angle.cos(), fade * angle.sin(), @quarter_on(swing))
  Swing {
    offset: along * swing.offset + across * later.offset,
    rate: along * swing.rate + across * later.rate,
  }
}

// A swing only ever loses energy, and this is whether it has enough to get that far.
pub fn Spring.could_pass(self, swing: Swing, distance: F64) -> Bool {
  @stiffness * (swing.offset * swing.offset - distance * distance) + @mass * swing.rate * swing.rate
    > 0.0
}

// The furthest that the mass gets within this time, which may be at a crest partway through.
pub fn Spring.widest_swing(self, swing: Swing, seconds: F64) -> F64 {
  to_crest = swing.rate.atan2(-@quarter_on(swing).rate).floor_mod(pi) / @damped_frequency()
  max(swing.offset.abs(), @swing_after(swing, min(to_crest, seconds)).offset.abs())
}

test "a crest between two ticks isn't missed" {
  // This goes out by a meter and comes back, in a tenth of a second.
  stiff = Spring { mass: 1.0, stiffness: 100.0 * pi * pi, damping: 0.0 }
  swing = Swing { rate: each(10.0, -10.0) * pi }
  expect stiff.swing_after(swing, 0.1).offset.abs() < 1e-9
  expect (stiff.widest_swing(swing, 0.1) - 1.0).abs() < 1e-9
}
