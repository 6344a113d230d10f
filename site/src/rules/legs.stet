// The timetable of a cycle, with one leg for each stop and each stage.
import ./motion { Motion, Stretch }
import ./plan { Move, Part, Plan }
import ./units { Speed, speed_of }

// A hold at this speed or less is called a creep.
const creep_speed = speed_of(2)

pub table Phase | label: Str {
  load          | "Load"
  accelerate    | "Accelerate"
  creep         | "Creep"
  hold          | "Hold"
  wait          | "Wait"
  cruise        | "Cruise"
  brake         | "Brake"
  dump          | "Dump"
  changeover    | "Changeover"
}

// `number` counts from 1, and `start` is in ticks from the start of loading.
pub data Leg {
  key part: Part,
  phase: Phase,
  ticks: Int,
  bottom: Int,
  top: Int,
  from: Speed = 0,
  to: Speed = 0,
  number: Int = 0,
  start: Int = 0,
}

pub fn Leg.end(self) -> Int { @start + @ticks }

pub fn Leg.title(self) -> Text { "{@number}. {@phase.label}" }

pub fn legs_of(plan: Plan, motion: Motion) -> List<Leg> {
  var legs: List<Leg> = [stop(:loading, :load, plan.loading.units, 0)]
  for stage in plan.stages {
    legs.push(travel(stage.move, motion.stretches.filter(stretch => stretch.stage == stage.id)))
  }

  legs.push(stop(:dumping, :dump, plan.dumping.units, motion.height))
  legs.push(stop(:changeover, :changeover, plan.changeover.units, motion.height))

  var start = 0
  for i, edit leg in legs {
    (leg.number, leg.start) = (i + 1, start)
    start += leg.ticks
  }

  legs
}

fn stop(part: Part, phase: Phase, ticks: Int, height: Int) -> Leg {
  Leg { part, phase, ticks, bottom: height, top: height }
}

fn travel(move: Move, stretches: [Stretch]) -> Leg {
  (first, last) = (stretches[0], stretches[stretches.size - 1])
  Leg {
    part: :stage(first.stage),
    phase: phase_of(move, first.from, last.to),
    ticks: stretches.sum(stretch => stretch.ticks),
    bottom: first.bottom,
    top: last.top,
    from: first.from,
    to: last.to,
  }
}

fn phase_of(move: Move, from: Speed, to: Speed) -> Phase {
  if move is :cruise { return :cruise }
  if from != to {
    return if from < to { :accelerate } else { :brake }
  }

  steady_phase(to)
}

pub fn steady_phase(speed: Speed) -> Phase {
  if speed == 0 { :wait } else if speed <= creep_speed { :creep } else { :hold }
}
