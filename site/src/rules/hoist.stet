// The machine: a friction hoist with two like skips and tail ropes. Those balance one another, so
// the motor lifts only the ore, though it has to accelerate everything.
import json { Json }
import ./spring { Spring }
import ./units { MetersPerSecondSquared, Tonnes }

pub const gravity = 9.81

// Friction in the shaft adds this share to the weight of the ore.
pub const friction_share = 0.1

// The meters of rope between the dumping level and the wheel.
pub const headroom = 40.0

pub type Mass = Tonnes where 1 <= it <= 1000
pub type Tenths = Decimal(1)
pub type RopeMass = Tenths where 0.1 <= it <= 500
pub type Damping = Tenths where 0 <= it <= 50
pub type Rating = Int where 1 <= it <= 10_000
pub type AllowedAcceleration = MetersPerSecondSquared where 0.1 <= it <= 10

pub data Hoist is Json {
  payload: Mass,
  skip_mass: Mass,
  turning_mass: Mass,      // The wheel and the motor, as a mass that moves with the rope.
  rope_mass: RopeMass,     // In kg/m, for all the head ropes together.
  rope_stiffness: Rating,  // Their modulus times their area, in MN.
  damping: Damping,        // As a percentage of critical damping.
  rated_pull: Rating,      // What the motor can give all day, in kN at the rope.
  peak_pull: Rating,       // What it can give for a moment, in kN.
  allowed_bounce: Rating,  // In mm.

  // This covers braking too. The default is for hoists that were stored without it.
  allowed_acceleration: AllowedAcceleration = 1.2,
}

// The motor's pull in kN, with a full skip.
pub fn Hoist.pull(self, acceleration: F64, depth: F64) -> F64 {
  ropes = 2.0 * (depth + headroom) * F64(@rope_mass) / 1000.0
  moving = F64(@payload + @skip_mass * 2 + @turning_mass) + ropes
  F64(@payload) * gravity * (1.0 + friction_share) + moving * acceleration
}

// Either skip and its rope, as one mass on one spring. The tail rope hangs from the skip, and a
// third of a spring's own mass swings with its load.
pub fn Hoist.spring(self, height: F64, depth: F64, fill: F64 = 1.0) -> Spring {
  // A refused trip may take a skip past either end of the shaft, and is still previewed.
  below = height.clamp(0.0, depth)
  above = depth - below + headroom
  ropes = (below + above / 3.0) * F64(@rope_mass) / 1000.0
  Spring {
    mass: F64(@skip_mass) + fill * F64(@payload) + ropes,
    stiffness: F64(@rope_stiffness) * 1000.0 / above,
    damping: F64(@damping) / 100.0,
  }
}
