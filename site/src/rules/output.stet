// What an accepted trip delivers in an hour.
import ./trip { Trip }
import ./units { Tonnes, ticks_per_hour }

// The percentage of each hour in which the hoist is free to lift ore.
pub type Availability = Int where 10 <= it <= 100

pub const full_availability: Availability = 100

pub fn available_ticks(availability: Availability) -> Int {
  claim 100 * result == availability * ticks_per_hour

  ticks_per_hour / 100 * availability
}

// `spare` is the ticks that are left of the available time, and `to_next` is how many would have to
// come off the cycle for one more trip to fit. An accepted trip may be too long for even one.
pub data Output { trips: Int, tonnes: Tonnes, spare: Int, to_next: Int }

pub fn hourly_output(trip: Trip, payload: Tonnes, availability: Availability) -> Output {
  spec time = available_ticks(availability)
  claim result.trips * trip.cycle <= time < (result.trips + 1) * trip.cycle
  claim result.tonnes.units == result.trips * payload.units
  claim result.trips * trip.cycle + result.spare == time

  // Cutting `to_next` is enough, and cutting one tick less isn't.
  claim (result.trips + 1) * (trip.cycle - result.to_next) <= time
  claim (result.trips + 1) * (trip.cycle - result.to_next + 1) > time

  available = available_ticks(availability)
  trips = available / trip.cycle
  Output {
    trips,
    tonnes: payload * trips,
    spare: available % trip.cycle,
    to_next: trip.cycle - available / (trips + 1),
  }
}

// With the same payload, a comparison never favors the slower of two trips.
pub proof fn slower_never_wins(
  quick: Trip,
  slow: Trip,
  payload: Tonnes,
  availability: Availability,
) {
  require quick.cycle <= slow.cycle and 0 <= payload <= 1000
  claim hourly_output(slow, payload, availability).tonnes
    <= hourly_output(quick, payload, availability).tonnes
}
