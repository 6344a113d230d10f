import ./example
import ./helpers { open_shaft, plan_of }
import ./plan { Pause, Plan, ramp }
import ./shaft { Shaft }
import ./study { Study }

// The skip crawls up 890 m in 3561 s, so the cycle is 3578 s and the changeover.
fn crawl_with(changeover: Pause, availability: Availability = 100) -> Summary {
  plan = Plan { ..plan_of([ramp(0.25, 1), :cruise, ramp(0, 1)]), changeover }
  study = Study { ..example.today, plan, shaft: Shaft { ..open_shaft, depth: 890 } }
  summary_of(Version { id: 1, name: "Crawl", study }, availability)
}

test "a cycle of just an hour delivers one load" {
  summary = crawl_with(22)
  expect summary.cycle == 3600 and summary.trips == 1 and summary.tonnes == 30
}

test "a tenth of a second more delivers nothing" {
  summary = crawl_with(22.1)
  expect summary.cycle == 3600.1 and summary.trips is none and summary.tonnes is none
}

test "an accepted trip that outlasts the available time has an output of nothing" {
  summary = crawl_with(22, availability: 99)
  expect summary.trips == 0 and summary.tonnes == 0
}

// The cycles are 147.4 s, 143.0 s and 130.0 s. Scaling 750 and 810 would give 562.5 and 607.5.
test "the examples lift only the whole trips that fit in 2700 s, at 75%" {
  summaries = example.first_shelf.versions.map(version => summary_of(version, 75))
  expect summaries.filter_map(it => it.trips) == [18, 18, 20]
  expect summaries.filter_map(it => it.tonnes) == [540, 540, 600]
}
