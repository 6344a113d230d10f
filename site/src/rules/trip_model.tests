// Compares the preview and the motor's figures with a plain model, on generated plans whose stages
// are in any order. The model works from what was entered, and shares no code with the analysis.
import ./estimate { peak }
import ./example
import ./helpers { Brief, open_shaft }
import ./hoist { Hoist }
import ./plan { Move, Plan, Ramp, numbered, ramp }
import ./shaft { Shaft }
import ./study { Study, analyze }
import ./units { Seconds, SetSpeed, ShaftDepth }

type BriefPause = Seconds where 0 <= it <= 20
type Step = change(SetSpeed, Brief, BriefPause) | keep(Brief)
type Steps = List<Step> where it.size <= 5

data Sketch { loading: Brief, early: Steps, late: Steps, dumping: Brief, changeover: BriefPause }

fn Step.move(self) -> Move {
  match self {
    :change(to, time, easing) => ramp(to, time, easing)
    :keep(time) => :hold(time)
  }
}

fn Sketch.study(self, depth: ShaftDepth, hoist: Hoist) -> Study {
  moves = @early.map(step => step.move()) + [Move.cruise] + @late.map(step => step.move())
  plan = Plan {
    loading: @loading,
    stages: numbered(moves),
    dumping: @dumping,
    changeover: @changeover,
  }

  Study { plan, shaft: Shaft { ..open_shaft, depth }, hoist }
}

// The share of a ramp's change of speed that's made in each of its ticks.
fn shares_of(change: Ramp) -> List<F64> {
  ticks = change.time.units
  easing = F64(min(change.easing.units, ticks / 2))
  weights = List.filled_by(ticks, tick => {
    from_an_end = F64(min(tick, ticks - 1 - tick)) + 0.5
    if from_an_end < easing { from_an_end / easing } else { 1.0 }
  })

  whole = weights.sum()
  weights.map(weight => weight / whole)
}

// This is in half millimeters, where it's exact.
fn room_to_cruise(study: Study) -> Int {
  var room = 200 * study.shaft.depth.units, speed = 0
  for stage in study.plan.stages {
    if stage.move is :hold(time) { room -= 2 * speed * time.units }
    if stage.move is :ramp(change) {
      room -= (speed + change.to.units) * change.time.units
      speed = change.to.units
    }
  }

  max(room, 0)
}

// The rising skip at the start of a tick.
data Snapshot { height: F64 = 0.0, speed: F64 = 0.0, fill: F64 = 0.0 }

type Journal { ticks: List<Snapshot> = [], now: Snapshot = Snapshot {} }

fn Journal.run(edit self, ticks: Int, gain: F64 = 0.0, pour: F64 = 0.0) {
  for _ in 0..ticks {
    @ticks.push(@now)
    @now.height += (@now.speed + gain / 2.0) / 10.0
    @now.speed += gain
    @now.fill += pour / F64(ticks)
  }
}

// A crawl is cut short, since only its first hour is previewed.
fn plain_cycle(study: Study) -> List<Snapshot> {
  var journal = Journal {}, set_speed: SetSpeed = 0
  journal.run(study.plan.loading.units, pour: 1.0)
  for stage in study.plan.stages {
    match stage.move {
      :ramp(change) => {
        for share in shares_of(change) { journal.run(1, gain: share * F64(change.to - set_speed)) }
        set_speed = change.to
      }
      :hold(time) => journal.run(time.units)
      :cruise => if set_speed > 0 {
        (start, room) = (journal.now.height, room_to_cruise(study))
        journal.run(min(room.ceil_div(2 * set_speed.units), 36_000))
        journal.now.height = start + F64(room) / 2000.0
      }
    }
  }

  // A refused trip that doesn't stop is shown standing still to dump.
  journal.now.speed = 0.0
  journal.run(study.plan.dumping.units, pour: -1.0)
  journal.run(study.plan.changeover.units)
  journal.ticks
}

// A ramp's speeds are rounded to 0.1 mm/s, which adds up to at most 1 mm by its middle.
test "the preview shows the plain model's speed, height and load at every tick" (
  sketch: Sketch,
  depth: ShaftDepth,
) {
  set_time_limit(120s)
  study = sketch.study(depth, example.today.hoist)
  (analysis, model) = (analyze(study), plain_cycle(study))
  frames = analysis.estimate.frames
  if model.size <= 36_000 {
    expect frames.size == model.size and analysis.cycle == model.size
  }

  for tick in 0..min(model.size, 36_000) {
    expect (frames[tick].speed - model[tick].speed).abs() < 0.0001
    expect (frames[tick].height - model[tick].height).abs() < 0.001
    expect (frames[tick].fill - model[tick].fill).abs() < 1e-9
  }

  // The bounce and the pull are worked out from these rates.
  for tick in 1..frames.size {
    (frame, next) = (frames[tick - 1], frames[tick])
    is_last_of_travel = frame.flow == 0.0 and next.flow < 0.0
    speed = if is_last_of_travel { last_set_speed(study.plan) } else { next.speed }
    expect (frame.speed + frame.acceleration / 10.0 - speed).abs() < 1e-9
    expect (frame.fill + frame.flow / 10.0 - next.fill).abs() < 1e-9
  }
}

// Rounding a ramp's speeds to 0.1 mm/s can add that much to a tick's gain, or take it off.
test "a stage's steepest acceleration is the most that its preview reaches" (sketch: Sketch) {
  set_time_limit(120s)
  study = sketch.study(1000, example.today.hoist)
  analysis = analyze(study)
  frames = analysis.estimate.frames
  for at, stage in study.plan.stages {
    leg = analysis.legs[at + 1]
    if leg.end() > frames.size { break }
    reached = peak(frames[leg.start..leg.end()], frame => frame.acceleration)
    expect reached < F64(leg.acceleration) + 0.0011

    // A ramp that's all easing is at its steepest for just an instant, which no tick shows.
    if stage.move is :ramp(change) and 2 * change.easing >= change.time { continue }
    expect reached > F64(leg.acceleration) - 0.0111
  }
}

fn last_set_speed(plan: Plan) -> F64 {
  for stage in plan.stages.reversed() {
    if stage.move is :ramp(change) { return F64(change.to) }
  }

  0.0
}

// The acceleration of each change of speed at its steepest. Drawn against time, it's a trapezoid
// whose area is that change, or a triangle if it's all easing.
fn steepest_instants(plan: Plan) -> List<F64> {
  var instants = List<F64>(), speed = 0.0
  for stage in plan.stages {
    :ramp(change) = stage.move else continue
    time = F64(change.time)
    level_time = time - 2.0 * F64(min(change.easing.units, change.time.units / 2)) / 10.0
    if F64(change.to) != speed {
      instants.push(2.0 * (F64(change.to) - speed) / (time + level_time))
    }

    speed = F64(change.to)
  }

  instants
}

test "on any hoist, the pull and the heating are the plain model's" (
  sketch: Sketch,
  depth: ShaftDepth,
  hoist: Hoist,
) {
  set_time_limit(120s)
  study = sketch.study(depth, hoist)
  analysis = analyze(study)
  one_side = F64(hoist.skip_mass) + (F64(depth) + 40.0) * F64(hoist.rope_mass) / 1000.0
  moving = 2.0 * one_side + F64(hoist.payload) + F64(hoist.turning_mass)
  steady = 1.1 * 9.81 * F64(hoist.payload)

  var hardest = 0.0
  for instant in steepest_instants(study.plan) {
    hardest = max(hardest, (steady + moving * instant).abs())
  }

  var heat = 0.0
  for frame in analysis.estimate.frames {
    is_braked = frame.speed == 0.0 and frame.acceleration == 0.0
    pull = if is_braked { 0.0 } else { steady + moving * frame.acceleration }
    expect (frame.pull - pull).abs() < 1e-6
    heat += (pull / F64(hoist.rated_pull)).powi(2)

    // No tick needs more than the peak, but for the rounding of each of its two speeds to 0.1 mm/s.
    expect pull.abs() <= F64(analysis.strain.pull.value) + 0.002 * moving
  }

  expect is_rounded_up(analysis.strain.pull.value, hardest)
  expect is_rounded_up(
    analysis.strain.heating.value,
    100.0 * heat / F64(analysis.estimate.frames.size),
  )
}

fn is_rounded_up(shown: Int, exact: F64) -> Bool {
  exact * (1.0 - 1e-9) <= F64(shown) < exact * (1.0 + 1e-9) + 1.0
}
