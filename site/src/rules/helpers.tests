// Short ways to write a plan in a test.
import ./plan { Move, Pause, Plan, Ramp, Stage, StageTime, Stages }
import ./shaft { Shaft }
import ./units { SetSpeed }

pub fn ramp(to: SetSpeed, time: StageTime, easing: Pause = 0) -> Move {
  :ramp(Ramp { to, time, easing })
}

// The stages' ids count from 1.
pub fn stages(moves: [Move]) -> Stages {
  List.filled_by(moves.size, i => Stage { id: i + 1, move: moves[i] })
}

// The stops take 20 s in all.
pub fn plan_of(moves: [Move]) -> Plan {
  Plan { loading: 10, stages: stages(moves), dumping: 7, changeover: 3 }
}

pub const open_shaft = Shaft { depth: 1000, top_speed: 12, zones: [] }
