import random
import ./example
import ./motion { fit }
import ./offers { clean_trips }
import ./retiming { free_entries }
import ./trip { cycle_of }
import ./tweaks { Tweaker }

test "a trip has no excess just when it's clean, for tweaks of each example" {
  set_time_limit(120s)
  original = example.first_shelf.versions[each(0..3)].study
  tweaker = Tweaker { original, free: free_entries(original.plan.stages), return_share: 0.0 }
  var rng = random.new(1), study = copy original, work = 0
  for _ in 0..300 {
    study.plan.stages = tweaker.tweak(original.plan.stages, edit rng)
    motion = fit(study.plan.stages, study.shaft.depth)
    excess = excess_of(study, motion, cycle_of(study.plan, motion), 0.0, edit work)
    expect (excess == 0.0) == (clean_trips(study, 100) is not none)
  }
}
