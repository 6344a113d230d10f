// A plan is a trip as the engineer writes it down: the stops, and the stages in between.
import json { Json }
import ./units { Seconds, SetSpeed }

pub const max_stages = 24

pub type StageTime = Seconds where 0.1 <= it <= 300
pub type Pause = Seconds where 0 <= it <= 300

// A change of speed. The acceleration builds up during `easing`, and dies away over the same time.
pub data Ramp is Json { to: SetSpeed, time: StageTime, easing: Pause = 0 }

// A ramp has room for no more easing than half its time.
pub fn Ramp.easing_ticks(self) -> Int { min(@easing.units, @time.units / 2) }

// The time that it would take at its steepest throughout. Each eased end does half the work of its
// time, so between them they cost one easing.
pub fn Ramp.effective_ticks(self) -> Int { @time.units - @easing_ticks() }

// A hold keeps the speed that it's given for a set time. The cruise keeps it for as long as it
// takes to fill the shaft.
pub type Move = ramp(Ramp) | hold(StageTime) | cruise
pub Move is Json

pub fn ramp(to: SetSpeed, time: StageTime, easing: Pause = 0) -> Move {
  :ramp(Ramp { to, time, easing })
}

// A lock binds only the search for a better trip. It has no say in the motion.
pub data Stage is Json { key id: Int, move: Move, is_locked: Bool = false }

pub fn Stage.is_cruise(self) -> Bool { @move is :cruise }

pub type Stages = List<Stage>
  where it.size <= max_stages
    and it.count(stage => stage.is_cruise()) == 1
    and it.all(stage => it.count(other => other.id == stage.id) == 1)

// Gives the moves ids, which count from 1.
pub fn numbered(moves: [Move]) -> Stages {
  List.filled_by(moves.size, i => Stage { id: i + 1, move: moves[i] })
}

// The changeover is the wait after dumping, until the next skip is ready to load.
pub data Plan is Json { loading: StageTime, stages: Stages, dumping: StageTime, changeover: Pause }

// Names one of a plan's stops, or one of its stages by id.
pub type Part = loading | stage(Int) | dumping | changeover
