import ./helpers { open_shaft, plan_of }
import ./plan { Pause, Plan, ramp }
import ./trip { judge }

// The cycle is 127 s and the changeover.
fn output_with(changeover: Pause, availability: Availability = 100) -> Output {
  plan = Plan { ..plan_of([ramp(10, 10), :cruise, ramp(0, 10)]), changeover }
  :accepted(trip) = judge(plan, open_shaft) else panic("the plan keeps every rule")
  hourly_output(trip, 20.5, availability)
}

test "a trip that ends on the hour counts" {
  expect output_with(23) == Output { trips: 24, tonnes: 492, spare: 0, to_next: 60 }
}

test "a trip that's nearly done doesn't" {
  expect output_with(23.1) == Output { trips: 23, tonnes: 471.5, spare: 1477, to_next: 1 }
}

test "a trip counts if it ends just as the available time does, and not if it's nearly done" {
  expect output_with(23, availability: 75)
    == Output { trips: 18, tonnes: 369, spare: 0, to_next: 79 }
  expect output_with(23.1, availability: 75)
    == Output { trips: 17, tonnes: 348.5, spare: 1483, to_next: 1 }
}

test "if no trip fits, the cut is the one that fits the first" {
  expect output_with(273, availability: 10)
    == Output { trips: 0, tonnes: 0, spare: 3600, to_next: 400 }
}
