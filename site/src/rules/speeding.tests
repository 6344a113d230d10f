import ./plan { numbered, ramp }
import ./motion { fit }
import ./shaft { Zone }
import ./units { Depth }

// The skip reaches 10 m/s at 1 m/s², and stops in the same way. So within 50 m of either end, the
// square of its speed is twice its distance from that end.
fn breach_in(from: Depth, to: Depth, limit: SpeedLimit) -> (Int, Int, MetersPerSecond)? {
  motion = fit(numbered([ramp(10, 10), :cruise, ramp(0, 10)]), 1000)
  zone = Zone { id: 1, name: "Slow", from, to, limit }
  breach = try find_breach(motion, :zone(zone), :rising, 1000)
  (breach.stage, breach.depth, breach.speed)
}

test "a skip that enters a zone at just its limit keeps to it" {
  expect breach_in(0, 8, 4) is none
  expect breach_in(0, 8, 3.99) == some((3, length_of(8), 4))
}

test "a skip that's gaining speed is judged where it leaves the zone" {
  expect breach_in(982, 1000, 6) is none
  expect breach_in(982, 1000, 5) == some((1, length_of(982), 6))
}

test "a zone that's passed between two ticks still counts" {
  expect breach_in(500.2, 500.3, 9.99) == some((2, length_of(500.3), 10))

  // The speed here is the root of 60.2, or 7.7589 m/s.
  expect breach_in(30.1, 30.1, 7.75) == some((3, length_of(30.1), 7.76))
  expect breach_in(30.1, 30.1, 7.76) is none
}

test "a zone's ends may be in either order" {
  expect breach_in(18, 0, 4) == some((3, length_of(18), 6))
}

test "a zone below the loading pocket is never entered" {
  expect breach_in(1000, 1200, 0.1) is none
}
