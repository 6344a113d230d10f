import ./example
import ./helpers { open_shaft, plan_of }
import ./plan { Pause, Plan, ramp }
import ./shaft { Shaft }
import ./study { Study }

// The skip crawls up 890 m in 3561 s, so the cycle is 3578 s and the changeover.
fn crawl_with(changeover: Pause) -> Summary {
  plan = Plan { ..plan_of([ramp(0.25, 1), :cruise, ramp(0, 1)]), changeover }
  study = Study { ..example.today, plan, shaft: Shaft { ..open_shaft, depth: 890 } }
  summary_of(Version { id: 1, name: "Crawl", study })
}

test "a cycle of just an hour delivers one load" {
  summary = crawl_with(22)
  expect summary.cycle == 3600 and summary.trips == 1 and summary.tonnes == 30
}

test "a tenth of a second more delivers nothing" {
  summary = crawl_with(22.1)
  expect summary.cycle == 3600.1 and summary.trips is none and summary.tonnes is none
}
