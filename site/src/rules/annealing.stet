// Looks for better stages by simulated annealing: it walks from tweak to tweak, and takes a worse
// one less and less often. Its seeds are fixed and it counts work and not time, so it's repeatable.
import random
import ./motion { fit }
import ./offers { with_stages }
import ./plan { Stages }
import ./retiming { changes_between, free_entries }
import ./scoring { excess_of, share_over }
import ./study { Study }
import ./trip { cycle_of }
import ./tweaks { Tweaker }

// The shortest cycle, or the least change from her trip that fits this many whole trips in the
// available ticks.
pub type Goal = quickest | least_change(trips: Int, available: Int)

// `excess` is 0 if the trip is clean and meets its goal, and then a lower `cost` is better.
pub data Candidate { stages: Stages, cycle: Int, excess: F64, cost: F64 }

pub fn Candidate.rank(self) -> (F64, F64) { (@excess, @cost) }

// A tweak that costs this much more is taken about one time in three, at a walk's start and end.
const first_leeway = 0.0015
const last_leeway = 0.0001

// `strictness` is what excess costs at first. It rises while the walk is outside what's clean and
// falls while it's inside, so the walk keeps near the edge, where the best trips are.
pub fn anneal(
  original: Study,
  start: Stages,
  goal: Goal,
  seed: Int,
  strictness: F64 = 0.3,
) -> Candidate {
  var work = 0, tries = 0, weight = strictness, progress = 0.0, rng = random.new(seed)
  var now =
    weigh(original, start, goal, weight, F64.infinity(), edit work) else panic("it has no bar")
  var best = copy now
  free = free_entries(start)
  if free.is_empty() { return best }

  tweaker = Tweaker { original, free, return_share: if goal == :quickest { 0.03 } else { 0.3 } }
  (most_tries, most_work) = effort(original, free.size)
  while progress < 1.0 {
    leeway = first_leeway * (last_leeway / first_leeway).pow(progress)
    bar = now.cost + weight * now.excess - leeway * (1.0 - rng.float()).ln()
    stages = tweaker.tweak(now.stages, edit rng)
    if stages != now.stages
        and weigh(original, stages, goal, weight, bar, edit work) is some(next) {
      now = next
      if now.rank() < best.rank() { best = copy now }
    }

    tries += 1
    step = max(F64(tries) / F64(most_tries), F64(work) / F64(most_work)) - progress
    weight = (weight * (step * if now.excess > 0.0 { 20.0 } else { -20.0 }).exp()).clamp(0.1, 100.0)
    progress += step
  }

  best
}

// The most tweaks and the most work for one walk. A study with more entries or a longer cycle gets
// more, up to a few seconds' worth.
fn effort(original: Study, entries: Int) -> (Int, Int) {
  cycle = cycle_of(original.plan, fit(original.plan.stages, original.shaft.depth))
  size = entries + 4
  (250 * size, min(35 * size * max(cycle, 1500), 10_000_000))
}

// Gives none if the cost and the weighted excess come to more than `bar`.
fn weigh(
  original: Study,
  stages: Stages,
  goal: Goal,
  weight: F64,
  bar: F64,
  edit work: Int,
) -> Candidate? {
  study = with_stages(original, stages)
  motion = fit(stages, study.shaft.depth)
  work += 40 + motion.stretches.size / 20
  cycle = cycle_of(study.plan, motion)
  (cost, lateness) = match goal {
    :quickest => (F64(cycle).ln(), 0.0)
    :least_change(trips, available) => (
      size_of_change(original, stages) + 0.01 * F64(max(available / cycle - trips, 0)),
      if trips == 0 { 0.0 } else { 2.0 * share_over(F64(cycle), F64(available / trips)) },
    )
  }

  excess = try excess_of(study, motion, cycle, (bar - cost) / weight - lateness, edit work)
  Candidate { stages: copy stages, cycle, excess: excess + lateness, cost }
}

// She has to justify each change, so fewer is better, and then smaller.
fn size_of_change(original: Study, stages: Stages) -> F64 {
  changes_between(original.plan.stages, stages).sum(change => {
    0.002
      * (1.0 + F64((change.after - change.before).abs()) / F64(change.after + change.before + 20))
  })
}
