// The timetable of a cycle, with one leg for each stop and each stage.
import ./motion {
  Motion, Stretch, cruise_room, height_after, planned_ticks, runs_stage, runs_stages, speed_after,
  travel_ticks,
}
import ./plan { Move, Part, Plan, Stage }
import ./steepness { is_steepest_of, steepest_acceleration }
import ./trip { planned_cycle }
import ./units { MetersPerSecondSquared, ShaftDepth, Speed, speed_of }

// A hold at this speed or less is called a creep.
const creep_speed = speed_of(2)

pub table Phase | label: Str {
  load          | "Load"
  accelerate    | "Accelerate"
  creep         | "Creep"
  hold          | "Hold"
  wait          | "Wait"
  cruise        | "Cruise"
  brake         | "Brake"
  dump          | "Dump"
  changeover    | "Changeover"
}

// `number` counts from 1, and `start` is in ticks from the start of loading.
pub data Leg {
  key part: Part,
  phase: Phase,
  ticks: Int,
  bottom: Int,
  top: Int,
  from: Speed = 0,
  to: Speed = 0,
  acceleration: MetersPerSecondSquared = 0,  // At its steepest, and positive for braking too.
  number: Int = 0,
  start: Int = 0,
}

pub fn Leg.end(self) -> Int { @start + @ticks }

pub fn Leg.title(self) -> Text { "{@number}. {@phase.label}" }

// The legs are numbered in order, and follow one another from tick 0 with no gap or overlap.
spec fn are_consecutive(legs: [Leg]) -> Bool {
  every i, leg in legs {
    leg.number == i + 1
      and leg.start == if i == 0 { 0 } else { legs[i - 1].start + legs[i - 1].ticks }
  }
}

spec fn shows_stop(leg: Leg, part: Part, ticks: Int, height: Int) -> Bool {
  leg.part == part
    and leg.ticks == ticks
    and leg.bottom == height
    and leg.top == height
    and leg.from == 0
    and leg.to == 0
    and leg.acceleration == 0
}

spec fn shows_stage(leg: Leg, stages: [Stage], at: Int, cruise_length: Int) -> Bool {
  require 0 <= at < stages.size

  (earlier, so_far) = (stages[..at], stages[..at + 1])
  leg.part == :stage(stages[at].id)
    and leg.ticks == planned_ticks(stages[at].move, speed_after(earlier), cruise_length)
    and leg.from == speed_after(earlier)
    and leg.to == speed_after(so_far)
    and leg.bottom == height_after(earlier, cruise_length)
    and leg.top == height_after(so_far, cruise_length)
    and is_steepest_of(stages, at, leg.acceleration)
}

// Each leg has the time, speeds, heights and acceleration of its stop or stage, and together they
// fill the cycle.
pub spec fn is_timetable(legs: [Leg], plan: Plan, depth: ShaftDepth) -> Bool {
  (count, room) = (plan.stages.size, cruise_room(plan.stages, depth))
  top = height_after(plan.stages, room)
  legs.size == count + 3
    and shows_stop(legs[0], :loading, plan.loading.units, 0)
    and every at in 0..count { shows_stage(legs[at + 1], plan.stages, at, room) }
    and shows_stop(legs[count + 1], :dumping, plan.dumping.units, top)
    and shows_stop(legs[count + 2], :changeover, plan.changeover.units, top)
    and are_consecutive(legs)
    and legs[count + 2].start + legs[count + 2].ticks == planned_cycle(plan, depth)
}

pub fn legs_of(plan: Plan, motion: Motion, depth: ProofOnly<ShaftDepth>) -> List<Leg> {
  spec room = cruise_room(plan.stages, depth)
  proved require runs_stages(motion, plan.stages, room)
  claim is_timetable(result, plan, depth)

  var legs = List<Leg>()
  append(edit legs, stop(:loading, :load, plan.loading.units, 0))
  for at, stage in plan.stages {
    invariant legs[at].start + legs[at].ticks
      == plan.loading.units + travel_ticks(plan.stages[..at], room)

    leg = travel(stage.move, motion.stretches.filter(stretch => stretch.stage == stage.id))
    prove runs_stage(motion.stretches, plan.stages, at, room)
    prove shows_stage(leg, plan.stages, at, room)
    append(edit legs, leg)
  }

  append(edit legs, stop(:dumping, :dump, plan.dumping.units, motion.height))
  append(edit legs, stop(:changeover, :changeover, plan.changeover.units, motion.height))
  legs
}

// No leg is steeper, and no earlier one is as steep.
pub spec fn is_first_steepest(leg: Leg, legs: [Leg]) -> Bool {
  any at, found in legs {
    found == leg and every i, other in legs {
      if i < at {
        other.acceleration < leg.acceleration
      } else {
        other.acceleration <= leg.acceleration
      }
    }
  }
}

pub fn steepest_leg(legs: [Leg]) -> Leg {
  claim is_first_steepest(result, legs)

  legs.max_by(leg => leg.acceleration) else panic("a cycle has legs")
}

fn append(edit legs: List<Leg>, leg: Leg) {
  legs.push(Leg { ..leg, number: legs.size + 1, start: legs.last()?.end() else 0 })
}

fn stop(part: Part, phase: Phase, ticks: Int, height: Int) -> Leg {
  Leg { part, phase, ticks, bottom: height, top: height }
}

fn travel(move: Move, stretches: [Stretch]) -> Leg {
  (first, last) = (stretches[0], stretches[stretches.size - 1])
  Leg {
    part: :stage(first.stage),
    phase: phase_of(move, first.from, last.to),
    ticks: stretches.sum(stretch => stretch.ticks),
    bottom: first.bottom,
    top: last.top,
    from: first.from,
    to: last.to,
    acceleration: steepest_acceleration(move, first.from, last.to),
  }
}

fn phase_of(move: Move, from: Speed, to: Speed) -> Phase {
  if move is :cruise { return :cruise }
  if from != to {
    return if from < to { :accelerate } else { :brake }
  }

  steady_phase(to)
}

pub fn steady_phase(speed: Speed) -> Phase {
  if speed == 0 { :wait } else if speed <= creep_speed { :creep } else { :hold }
}
