import ./helpers { roomy_trip }
import ./plan { Move, Ramp, StageTime }
import ./retiming { free_entries, is_retiming }

type Step = change(Ramp) | stop(StageTime) | keep(StageTime)
type Steps = List<(Step, Bool)> where it.size <= 23

// A tweak that broke a lock would never be offered, but would waste the search that made it.
test "any plan can be tweaked, and is still a retiming of itself" (
  steps: Steps,
  cruise: u8,
  seed: u8,
) {
  var stages = List<Stage>(), rng = random.new(seed)
  for i, (step, is_locked) in steps {
    move = match step {
      :change(ramp) => Move.ramp(ramp)
      :stop(time) => Move.ramp(Ramp { to: 0, time })
      :keep(time) => Move.hold(time)
    }

    stages.push(Stage { id: i + 1, move, is_locked: is_locked and i % 2 == 0 })
  }

  stages.insert(Int(cruise) % (stages.size + 1), Stage { id: 0, move: :cruise })
  var original = roomy_trip()
  original.plan.stages = copy stages
  free = free_entries(stages)
  if free.is_empty() { return }

  tweaker = Tweaker { original, free, return_share: 0.1 }
  for _ in 0..100 {
    stages = tweaker.tweak(stages, edit rng)
    expect is_retiming(tweaker.original.plan.stages, stages)
  }
}
