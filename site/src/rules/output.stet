// What an accepted trip delivers in an hour.
import ./trip { Trip }
import ./units { Tonnes, ticks_per_hour }

// `spare` is the ticks that are left of the hour, and `to_next` is how many would have to come off
// the cycle for one more trip to fit.
pub data Output { trips: Int, tonnes: Tonnes, spare: Int, to_next: Int }

pub fn hourly_output(trip: Trip, payload: Tonnes) -> Output {
  claim result.trips * trip.cycle <= ticks_per_hour < (result.trips + 1) * trip.cycle
  claim result.tonnes.units == result.trips * payload.units
  claim result.trips * trip.cycle + result.spare == ticks_per_hour

  // Cutting `to_next` is enough, and cutting one tick less isn't.
  claim (result.trips + 1) * (trip.cycle - result.to_next) <= ticks_per_hour
  claim (result.trips + 1) * (trip.cycle - result.to_next + 1) > ticks_per_hour

  trips = ticks_per_hour / trip.cycle
  Output {
    trips,
    tonnes: payload * trips,
    spare: ticks_per_hour % trip.cycle,
    to_next: trip.cycle - ticks_per_hour / (trips + 1),
  }
}

// With the same payload, a comparison never favors the slower of two trips.
pub proof fn slower_never_wins(quick: Trip, slow: Trip, payload: Tonnes) {
  require quick.cycle <= slow.cycle and 0 <= payload <= 1000
  claim hourly_output(slow, payload).tonnes <= hourly_output(quick, payload).tonnes
}
