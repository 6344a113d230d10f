// The made-up mine that the page opens with.
import ./hoist { Hoist }
import ./plan { Plan, Ramp, Stage }
import ./shaft { Shaft, Zone }
import ./study { Study }

pub const today = Study {
  plan: Plan {
    loading: 12,
    stages: [
      Stage { id: 1, move: :ramp(Ramp { to: 0.5, time: 2 }) },
      Stage { id: 2, move: :hold(4) },
      Stage { id: 3, move: :ramp(Ramp { to: 10, time: 14, easing: 0.5 }) },
      Stage { id: 4, move: :hold(23) },
      Stage { id: 5, move: :ramp(Ramp { to: 14, time: 7, easing: 0.5 }) },
      Stage { id: 6, move: :cruise },
      Stage { id: 7, move: :ramp(Ramp { to: 0.8, time: 20, easing: 0.5 }) },
      Stage { id: 8, move: :hold(8) },
      Stage { id: 9, move: :ramp(Ramp { to: 0, time: 2 }) },
    ],
    dumping: 10,
    changeover: 3,
  },
  shaft: Shaft {
    depth: 1000,
    top_speed: 16,
    zones: [
      Zone { id: 1, name: "Dump scrolls", from: 0, to: 5, limit: 1 },
      Zone { id: 2, name: "Collar", from: 5, to: 60, limit: 9 },
      Zone { id: 3, name: "Worn guides", from: 700, to: 860, limit: 10 },
      Zone { id: 4, name: "Loading pocket", from: 998, to: 1000, limit: 1 },
    ],
  },
  hoist: Hoist {
    payload: 30,
    skip_mass: 28,
    turning_mass: 40,
    rope_mass: 36,
    rope_stiffness: 440,
    damping: 2,
    rated_pull: 310,
    peak_pull: 560,
    allowed_bounce: 150,
  },
}
