// The made-up mine that the page opens with, and three ways to run it.
import ./hoist { Hoist }
import ./plan { Plan, numbered, ramp }
import ./shaft { Shaft, Zone }
import ./shelf { Shelf, StoredShelf, Version }
import ./study { Study }

// Each trip slows twice for the worn guides, since the two skips pass them at different times.
pub const today = Study {
  plan: Plan {
    loading: 12,
    stages: numbered([
      ramp(0.5, 2),
      :hold(9.5),
      ramp(10, 14, easing: 0.5),
      :hold(22.5),
      ramp(14, 7, easing: 0.5),
      :cruise,
      ramp(10, 7, easing: 0.5),
      :hold(22.5),
      ramp(0.8, 14, easing: 0.5),
      :hold(6),
      ramp(0, 2),
    ]),
    dumping: 10,
    changeover: 3,
  },
  shaft: Shaft {
    depth: 1000,
    top_speed: 16,
    zones: [
      Zone { id: 1, name: "Dump scrolls", from: 0, to: 5, limit: 1, binds: :both },
      Zone { id: 2, name: "Collar", from: 5, to: 60, limit: 9, binds: :both },
      Zone { id: 3, name: "Worn guides", from: 700, to: 860, limit: 10, binds: :both },
      Zone { id: 4, name: "Loading pocket", from: 998, to: 1000, limit: 1, binds: :both },
    ],
  },
  hoist: Hoist {
    payload: 30,
    skip_mass: 28,
    turning_mass: 40,
    rope_mass: 36,
    rope_stiffness: 440,
    damping: 2,
    rated_pull: 310,
    peak_pull: 560,
    allowed_bounce: 150,
    allowed_acceleration: 1.2,
  },
}

// Each large change of speed eases for one period of the rising skip's rope.
const tuned = Plan {
  ..today.plan,
  stages: numbered([
    ramp(0.8, 2.6),
    :hold(5),
    ramp(10, 15, easing: 2.6),
    :hold(21.5),
    ramp(14, 7, easing: 2.3),
    :cruise,
    ramp(10, 7, easing: 1.8),
    :hold(22),
    ramp(0.9, 14, easing: 1),
    :hold(5.5),
    ramp(0, 2),
  ]),
}

const flat_out = Plan {
  loading: 10,
  stages: numbered([
    ramp(1, 2), :hold(4.1), ramp(10, 12.5), :hold(22.7), ramp(16, 4), :cruise, ramp(10, 4),
    :hold(22.7), ramp(1, 12.5), :hold(4.1), ramp(0, 2),
  ]),
  dumping: 9,
  changeover: 2,
}

pub const first_shelf = Shelf(StoredShelf {
  versions: [
    Version { id: 1, name: "Today", study: today },
    Version { id: 2, name: "Tuned to the rope", study: Study { ..today, plan: tuned } },
    Version { id: 3, name: "Flat out", study: Study { ..today, plan: flat_out } },
  ],
  next_id: 4,
  baseline: 1,
})
