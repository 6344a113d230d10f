// What the tests of the rules share.
import ./example
import ./hoist { Hoist }
import ./plan { Move, Plan, Stage, StageTime, Pause, numbered, ramp }
import ./shaft { Shaft }
import ./study { Study }
import ./units { Seconds }

// A time that's short enough for a slow model to play through.
pub type Brief = Seconds where 0.1 <= it <= 20

// The stops take 20 s in all.
pub fn plan_of(moves: [Move]) -> Plan {
  Plan { loading: 10, stages: numbered(moves), dumping: 7, changeover: 3 }
}

pub const open_shaft = Shaft { depth: 1000, top_speed: 12, zones: [] }

// Only its braking is unlocked. Its cycle is 125 s, and half of the braking's time.
pub fn roomy_trip(braking: StageTime = 20, easing: Pause = 0) -> Study {
  stages = [
    Stage { id: 1, move: ramp(10, 10), is_locked: true },
    Stage { id: 2, move: :cruise, is_locked: true },
    Stage { id: 3, move: ramp(0, braking, easing) },
  ]

  Study {
    plan: Plan { loading: 10, stages, dumping: 10, changeover: 0 },
    shaft: Shaft { depth: 1000, top_speed: 16, zones: [] },
    hoist: Hoist { ..example.today.hoist, rated_pull: 400, allowed_bounce: 300 },
  }
}
