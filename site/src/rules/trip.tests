import ./helpers { open_shaft, plan_of }
import ./plan { Move, ramp }

fn faults(moves: [Move], shaft: Shaft = open_shaft) -> List<Fault> {
  match judge(plan_of(moves), shaft) {
    :accepted(_) => []
    :refused(found) => found
  }
}

test "the cycle is the stops and the stages together" {
  verdict = judge(plan_of([ramp(10, 10), :cruise, ramp(0, 10)]), open_shaft)
  expect verdict is :accepted(trip) and trip.cycle == 1300
}

test "a trip that doesn't end at rest at the dumping level is refused" {
  expect faults([ramp(10, 10), :cruise, ramp(0.01, 10)]) == [:still_moving(100)]
  expect faults([ramp(10, 100), :cruise, ramp(0, 100.1)]) == [:overshoots(length_of(0.5))]
  expect faults([:cruise, ramp(10, 10), ramp(0, 10)]) == [:falls_short(length_of(900))]
  expect faults([:cruise]) == [:falls_short(length_of(1000))]
}

test "stages that just fill the shaft need no cruise" {
  expect faults([ramp(10, 100), :cruise, ramp(0, 100)]) == []
}

test "the top speed applies all the way up" {
  expect faults([ramp(12, 10), :cruise, ramp(0, 10)]) == []
  expect faults([ramp(12.01, 10), :cruise, ramp(0, 10)]) is [:speeding(_)]
}

test "quickening an early stage can move a later one into a zone, and that's noticed" {
  shaft = Shaft {
    ..open_shaft,
    zones: [Zone { id: 1, name: "Guides", from: 875, to: 950, limit: 5 }],
  }

  rest: List<Move> = [:hold(20), ramp(10, 5), :cruise, ramp(0, 10)]
  expect faults([ramp(5, 10)] + rest, shaft) == []
  expect faults([ramp(5, 9.9)] + rest, shaft) is [:speeding(breach)] and breach.stage == 3
}

test "a trip of over an hour is refused" {
  expect faults([ramp(0.25, 1), :cruise, ramp(0, 1)]) == [:over_an_hour]
}

test "the top speed is one reason, though both skips are over it" {
  expect faults([ramp(13, 10), :cruise, ramp(0, 10)]) is [:speeding(breach)]
    and breach.skip == :rising
}

// The skips overshoot by 100 m, and pass the end of the shaft at 10 m/s.
fn overshoot_with(from: Depth, to: Depth) -> List<Fault> {
  zone = Zone { id: 1, name: "Sump", from, to, limit: 1, binds: :descending }
  faults([ramp(10, 10), :hold(100), :cruise, ramp(0, 10)], Shaft { ..open_shaft, zones: [zone] })
}

test "a limit binds the descending skip down to the pocket, and no further" {
  expect overshoot_with(1000.1, 1200) == [:overshoots(length_of(100))]
  expect overshoot_with(1000, 1200) is [:overshoots(_), :speeding(breach)]
    and breach.depth == length_of(1000)
}
