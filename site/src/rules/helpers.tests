// Short ways to write a plan in a test.
import ./plan { Move, Pause, Ramp, Stage, StageTime, Stages }
import ./units { SetSpeed }

pub fn ramp(to: SetSpeed, time: StageTime, easing: Pause = 0) -> Move {
  :ramp(Ramp { to, time, easing })
}

// The stages' ids count from 1.
pub fn stages(moves: [Move]) -> Stages {
  List.filled_by(moves.size, i => Stage { id: i + 1, move: moves[i] })
}
