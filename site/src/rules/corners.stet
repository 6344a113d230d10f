// The corners of the speed chart, and what it means to move one.
import ./edits { Nudge }
import ./legs { Leg }
import ./units { MetersPerSecond, Seconds, Speed }

// A corner adjusts the leg that ends at it. The cruise can't be adjusted, so the corner at its end
// is the start of the next leg. `pace` is how far the corner moves for each tick that the leg
// gains.
pub data Corner { leg: Leg, is_start: Bool = false, pace: F64 = 1.0 }

pub fn Corner.tick(self) -> Int {
  if @is_start { @leg.start } else { @leg.end() }
}

pub fn Corner.speed(self) -> Speed {
  if @is_start { @leg.from } else { @leg.to }
}

// It's still the same corner once its leg has been retimed.
pub fn Corner.is_same_as(self, other: Corner) -> Bool {
  @leg.part == other.leg.part and @is_start == other.is_start
}

pub fn Corner.name(self) -> Text {
  "{if @is_start { "Start" } else { "End" }} of {@leg.title()}"
}

// A corner that would be slower than this can't keep up with a pointer.
const least_pace = 0.2

pub fn corners_of(legs: [Leg]) -> List<Corner> {
  cruise = legs.first_where(leg => leg.phase == :cruise) else panic("a plan has a cruise")
  var corners = List<Corner>()
  for leg in legs {
    if leg.phase is :cruise | :changeover { continue }

    // A longer leg covers more of the shaft. If it's after the cruise, it then starts sooner.
    is_later = leg.number > cruise.number and cruise.to > 0
    sooner = if is_later { F64(leg.from + leg.to) / F64(2 * cruise.to) } else { 0.0 }
    if leg.number == cruise.number + 1 and sooner >= least_pace {
      corners.push(Corner { leg, is_start: true, pace: -sooner })
    }

    corners.push(Corner { leg, pace: if 1.0 - sooner >= least_pace { 1.0 - sooner } else { 1.0 } })
  }

  corners
}

// The speed at a leg's start belongs to an earlier leg, so that corner only changes a time.
pub fn Corner.nudge(self, ticks: Int, tenths_of_speed: Int) -> Nudge {
  gain = if @is_start { 0 } else { 10 * tenths_of_speed }
  Nudge { part: @leg.part, time: Seconds.units(ticks), speed: MetersPerSecond.units(gain) }
}
