// What the tests of the rules share.
import ./plan { Move, Plan, numbered }
import ./shaft { Shaft }
import ./units { Seconds }

// A time that's short enough for a slow model to play through.
pub type Brief = Seconds where 0.1 <= it <= 20

// The stops take 20 s in all.
pub fn plan_of(moves: [Move]) -> Plan {
  Plan { loading: 10, stages: numbered(moves), dumping: 7, changeover: 3 }
}

pub const open_shaft = Shaft { depth: 1000, top_speed: 12, zones: [] }
