// Turns a plan's stages into the motion of the hoist, and sizes the cruise to fit the shaft.
import ./plan { Move, Ramp, Stage, Stages }
import ./ramps { covered, ends_balance, goes_one_way, is_on_the_way, ramp_speed }
import ./units { ShaftDepth, Speed, length_of, max_length, speed_of }

// A piece of one stage in which the acceleration is constant. `bottom` and `top` are heights above
// the loading pocket.
pub data Stretch { stage: Int, from: Speed, to: Speed, ticks: Int, bottom: Int, top: Int }

// Its time is the fewest whole ticks in which its speeds cover its length, so the skip never jumps
// in height, and never goes down. A change of speed takes time, which is never rounded.
spec fn is_physical(stretch: Stretch) -> Bool {
  (length, step) = (stretch.top - stretch.bottom, stretch.from + stretch.to)
  stretch.ticks >= 0
    and 0 <= length <= step * stretch.ticks
    and (step == 0 or length > step * (stretch.ticks - 1))
    and (stretch.from == stretch.to or (stretch.ticks >= 1 and length == step * stretch.ticks))
}

// Stretches that start from rest at the loading pocket, each where the one before it ended and at
// the same speed. `height` and `speed` are where the last one leaves the skip.
pub type Motion {
  pub readonly stretches: List<Stretch> = [],
  pub readonly height: Int = 0,
  pub readonly speed: Speed = 0,
}
  claim every stretch in @stretches { is_physical(stretch) }
  claim @height >= 0
    and every stretch in @stretches { 0 <= stretch.bottom and stretch.top <= @height }
  claim if @stretches.first() is some(first) { first.bottom == 0 and first.from == 0 }
  claim every i in 1..@stretches.size {
    @stretches[i].bottom == @stretches[i - 1].top and @stretches[i].from == @stretches[i - 1].to
  }
  claim if @stretches.last() is some(last) {
    last.top == @height and last.to == @speed
  } else {
    @height == 0 and @speed == 0
  }

  // A ramp is laid out tick by tick, which keeps the check on speeds from overflowing.
  claim every stretch in @stretches { stretch.from == stretch.to or stretch.ticks == 1 }

// The speed that these stages leave the skip at.
pub spec fn speed_after(stages: [Stage]) -> Int {
  claim result % 2 == 0

  last = stages.last() else return 0
  if last.move is :ramp(ramp) { speed_of(ramp.to) } else { speed_after(stages[..stages.size - 1]) }
}

// What all but the cruise cover, as it's worked out by hand: each one's mean speed times its time.
pub spec fn timed_length(stages: [Stage]) -> Int {
  claim result >= 0

  last = stages.last() else return 0
  earlier = stages[..stages.size - 1]
  ticks = match last.move {
    :ramp(ramp) => ramp.time.units
    :hold(time) => time.units
    :cruise => 0
  }

  timed_length(earlier) + (speed_after(earlier) + speed_after(stages)) * ticks
}

// How many cruises begin with the skip under way. For a plan, that's 1 or 0.
pub spec fn moving_cruises(stages: [Stage]) -> Int {
  claim 0 <= result <= stages.count(stage => stage.is_cruise())

  last = stages.last() else return 0
  earlier = stages[..stages.size - 1]
  moving_cruises(earlier) + (if last.is_cruise() and speed_after(earlier) > 0 { 1 } else { 0 })
}

// What the other stages leave of the shaft.
pub spec fn cruise_room(stages: [Stage], depth: ShaftDepth) -> Int {
  max(length_of(depth) - timed_length(stages), 0)
}

// The time that's written down for a move that starts at this speed. A cruise's is its length over
// its speed, rounded up.
pub spec fn planned_ticks(move: Move, speed: Int, cruise_length: Int) -> Int {
  match move {
    :ramp(ramp) => ramp.time.units
    :hold(time) => time.units
    :cruise => if speed > 0 { cruise_length.ceil_div(2 * speed) } else { 0 }
  }
}

pub spec fn travel_ticks(stages: [Stage], cruise_length: Int) -> Int {
  claim if 0 <= cruise_length <= max_length { 0 <= result <= stages.size * max_length }

  last = stages.last() else return 0
  earlier = stages[..stages.size - 1]
  travel_ticks(earlier, cruise_length)
    + planned_ticks(last.move, speed_after(earlier), cruise_length)
}

pub spec fn ticks_in(stretches: [Stretch]) -> Int { stretches.sum(stretch => stretch.ticks) }

// In each stage, the speed goes one way, from the one that it's given to the one that it leaves.
pub spec fn keeps_to_set_speeds(stretches: [Stretch], stages: [Stage]) -> Bool {
  every stretch in stretches {
    any at, stage in stages {
      (from, to) = (speed_after(stages[..at]), speed_after(stages[..at + 1]))
      stretch.stage == stage.id and is_on_the_way(from, stretch.from, stretch.to, to)
    }
  }
}

pub spec fn height_after(stages: [Stage], cruise_length: Int) -> Int {
  timed_length(stages) + cruise_length * moving_cruises(stages)
}

// The stretches that bear a stage's id take its time, and go from its start to its end.
pub spec fn runs_stage(stretches: [Stretch], stages: [Stage], at: Int, cruise_length: Int) -> Bool {
  require 0 <= at < stages.size

  own = stretches.filter(stretch => stretch.stage == stages[at].id)
  (earlier, so_far) = (stages[..at], stages[..at + 1])
  own.size > 0
    and ticks_in(own) == planned_ticks(stages[at].move, speed_after(earlier), cruise_length)
    and own[0].from == speed_after(earlier)
    and own[0].bottom == height_after(earlier, cruise_length)
    and own[own.size - 1].to == speed_after(so_far)
    and own[own.size - 1].top == height_after(so_far, cruise_length)
}

pub spec fn runs_stages(motion: Motion, stages: [Stage], cruise_length: Int) -> Bool {
  motion.height == height_after(stages, cruise_length)
    and ticks_in(motion.stretches) == travel_ticks(stages, cruise_length)
    and every at in 0..stages.size { runs_stage(motion.stretches, stages, at, cruise_length) }
}

// The cruise gets whatever the other stages leave of the shaft. It gets nothing if they leave
// nothing, or if it has no speed, and the motion may then miss the dumping level.
pub fn fit(stages: Stages, depth: ShaftDepth) -> Motion {
  claim never panics
  claim result.speed == speed_after(stages)
  claim result.height
    == if moving_cruises(stages) == 1 {
      max(timed_length(stages), length_of(depth))
    } else {
      timed_length(stages)
    }

  claim keeps_to_set_speeds(result.stretches, stages)
  claim runs_stages(result, stages, cruise_room(stages, depth))

  room = length_of(depth) - lay_out(stages, 0).height
  lay_out(stages, max(room, 0))
}

fn lay_out(stages: Stages, cruise_length: Int) -> Motion {
  require cruise_length >= 0
  claim result.speed == speed_after(stages)
  claim keeps_to_set_speeds(result.stretches, stages)
  claim runs_stages(result, stages, cruise_length)

  var motion = Motion {}
  for at, stage in stages {
    invariant motion.speed == speed_after(stages[..at])
    invariant motion.height == height_after(stages[..at], cruise_length)
    invariant keeps_to_set_speeds(motion.stretches, stages)
    invariant ticks_in(motion.stretches) == travel_ticks(stages[..at], cruise_length)
    invariant has_run(motion.stretches, stages, at, cruise_length)

    spec before = motion
    motion.add(stage, cruise_length)
    prove motion.speed == speed_after(stages[..at + 1])
    prove motion.height == height_after(stages[..at + 1], cruise_length)
    spec added = motion.stretches[before.stretches.size..]
    prove motion.stretches == before.stretches + added
    prove added[0].from == before.speed and added[0].bottom == before.height
    prove added[added.size - 1].to == motion.speed and added[added.size - 1].top == motion.height
    proof filter_all(added, stretch => stretch.stage == stages[at].id)
    proof runs_one_more(before.stretches, added, stages, at, cruise_length)
  }

  motion
}

// The first `count` stages have their stretches, and the rest have none yet.
spec fn has_run(stretches: [Stretch], stages: [Stage], count: Int, cruise_length: Int) -> Bool {
  every at, stage in stages {
    if at < count {
      runs_stage(stretches, stages, at, cruise_length)
    } else {
      every stretch in stretches { stretch.stage != stage.id }
    }
  }
}

proof fn runs_one_more(
  before: [Stretch],
  added: [Stretch],
  stages: Stages,
  at: Int,
  cruise_length: Int,
) {
  require 0 <= at < stages.size and has_run(before, stages, at, cruise_length)
  require every stretch in added { stretch.stage == stages[at].id }
  require runs_stage(added, stages, at, cruise_length)
  claim has_run(before + added, stages, at + 1, cruise_length)

  // No two stages have the same id, so one's stretches are never taken for another's.
  prove every other in 0..stages.size { other == at or stages[other].id != stages[at].id }
  prove every other in 0..=at { runs_stage(before + added, stages, other, cruise_length) } by {
    filter_none(
      if other == at { before } else { added },
      stretch => stretch.stage == stages[other].id,
    )
  }
}

fn Motion.add(edit self, stage: Stage, cruise_length: Int) {
  require cruise_length >= 0
  proved require @speed % 2 == 0
  claim @speed == if stage.move is :ramp(ramp) { speed_of(ramp.to) } else { old @speed }
  claim @height - old @height == match stage.move {
    :ramp(ramp) => (old @speed + @speed) * ramp.time.units
    :hold(time) => 2 * @speed * time.units
    :cruise => if @speed > 0 { cruise_length } else { 0 }
  }

  spec known = old @stretches.size
  claim @stretches.size > known and @stretches[..known] == old @stretches
  claim every stretch in @stretches[known..] {
    stretch.stage == stage.id and is_on_the_way(old @speed, stretch.from, stretch.to, @speed)
  }

  claim ticks_in(@stretches)
    == ticks_in(old @stretches) + planned_ticks(stage.move, old @speed, cruise_length)

  match stage.move {
    :ramp(ramp) => @ramp(stage.id, ramp)
    :hold(time) => @advance(stage.id, @speed, time.units)
    :cruise => @cruise(stage.id, cruise_length)
  }
}

fn Motion.advance(edit self, stage: Int, to: Speed, ticks: Int) {
  require ticks >= 0
  proved require ticks == 1 or to == @speed

  top = @height + (@speed + to) * ticks
  @stretches.push(Stretch { stage, from: @speed, to, ticks, bottom: @height, top })
  (@height, @speed) = (top, to)
}

// The time is rounded up to a whole tick, so that the output is never overstated.
fn Motion.cruise(edit self, stage: Int, length: Int) {
  require length >= 0

  if @speed == 0 { return @advance(stage, 0, 0) }
  (ticks, top) = (length.ceil_div(2 * @speed), @height + length)
  @stretches.push(Stretch { stage, from: @speed, to: @speed, ticks, bottom: @height, top })
  @height = top
}

fn Motion.ramp(edit self, stage: Int, ramp: Ramp) {
  proved require @speed % 2 == 0
  claim @speed == speed_of(ramp.to)
  claim @height == old @height + (old @speed + @speed) * ramp.time.units

  spec known = old @stretches.size
  claim @stretches.size > known and @stretches[..known] == old @stretches
  claim every stretch in @stretches[known..] {
    stretch.stage == stage and is_on_the_way(old @speed, stretch.from, stretch.to, @speed)
  }

  claim ticks_in(@stretches) == ticks_in(old @stretches) + ramp.time.units

  from = @speed
  for tick in 0..ramp.time.units {
    invariant @speed == ramp_speed(ramp, from, tick)
    invariant @height == old @height + covered(ramp, from, tick)
    invariant @stretches.size == known + tick and @stretches[..known] == old @stretches
    invariant every stretch in @stretches[known..] {
      stretch.stage == stage and is_on_the_way(from, stretch.from, stretch.to, speed_of(ramp.to))
    }

    invariant ticks_in(@stretches) == ticks_in(old @stretches) + tick

    proof goes_one_way(ramp, from, tick)
    @advance(stage, ramp_speed(ramp, from, tick + 1), 1)
  }

  proof ends_balance(ramp, from, ramp.time.units)
}
