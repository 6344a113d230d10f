// What people type is a decimal, and the motion is worked out from it in whole numbers of small
// units. Nothing is lost to rounding, so "at the dumping level" can mean exactly that.
import ./ranges { range_of }

pub type Seconds = Decimal(1)
pub type Meters = Decimal(1)
pub type MetersPerSecond = Decimal(2)
pub type MetersPerSecondSquared = Decimal(2)
pub type Tonnes = Decimal(1)

// These ranges are well beyond any hoist that has been built.
pub type Depth = Meters where 0 <= it <= 4000
pub type ShaftDepth = Meters where 20 <= it <= 4000
pub type SetSpeed = MetersPerSecond where 0 <= it <= 30

// Time is counted in ticks, which are the tenths that `Seconds.units` gives.
pub const ticks_per_second = 10
pub const ticks_per_hour = 3600 * ticks_per_second

// A speed is in tenths of a millimeter per second.
pub type Speed = Int where 0 <= it <= max_speed

// The proofs need this written out, so a test holds it to the range that can be typed.
pub const max_speed = 300_000

expect max_speed == speed_of(MetersPerSecond.units(range_of<SetSpeed>.most))

// A length is in units of 5 micrometers. That makes the length that's covered in one tick the sum
// of the speeds at the tick's two ends.
const lengths_per_meter = 200_000
pub const max_length = length_of(Meters.units(range_of<Depth>.most))

pub fn speed_of(speed: SetSpeed) -> Speed { speed.units * 100 }

// This is exact for the speed at either end of a stage.
pub fn set_speed_of(speed: Speed) -> SetSpeed { MetersPerSecond.units(speed / 100) }

pub fn length_of(depth: Depth) -> Int { depth.units * (lengths_per_meter / 10) }

pub fn in_seconds(ticks: Int) -> F64 { F64(ticks) / F64(ticks_per_second) }

pub fn in_meters(length: Int) -> F64 { F64(length) / F64(lengths_per_meter) }

pub fn in_meters_per_second(speed: Int) -> F64 { F64(speed) / 10_000.0 }

// Every other claim goes by these conversions. They keep order, and a speed times a time is still
// the same distance in whole units, whose own size doesn't matter.
pub proof fn conversions_agree(speed: SetSpeed, time: Seconds, distance: Depth) {
  claim every faster: SetSpeed { (speed < faster) == (speed_of(speed) < speed_of(faster)) }
  claim every further: Depth {
    (distance < further) == (length_of(distance) < length_of(further))
  }

  // Hundredths of a m/s times tenths of a second are millimeters.
  claim (speed.units * time.units == 100 * distance.units)
    == (2 * speed_of(speed) * time.units == length_of(distance))
}

// One second at 1 m/s covers one meter.
expect 2 * speed_of(1) * ticks_per_second == length_of(1)
expect in_meters(length_of(12.5)) == 12.5 and in_meters_per_second(speed_of(0.25)) == 0.25
