import ./plan { numbered, ramp }

fn Motion.of_stage(self, id: Int) -> List<Stretch> { @stretches.filter(it => it.stage == id) }

test "the cruise fills what the other stages leave" {
  // The ramps cover 50 m, 44 m and 1 m, and the creep 5 m.
  motion = fit(numbered([ramp(10, 10), :cruise, ramp(1, 8), :hold(5), ramp(0, 2)]), 1000)
  cruise = motion.of_stage(2)[0]
  expect (cruise.bottom, cruise.top, cruise.ticks) == (length_of(50), length_of(950), 900)
  expect (motion.height, motion.speed) == (length_of(1000), 0)
}

test "a cruise's time is rounded up, and its length isn't" {
  motion = fit(numbered([ramp(10, 10), :cruise, ramp(0, 10)]), 200.1)
  expect motion.of_stage(2)[0].ticks == 101
  expect motion.height == length_of(200.1)
}

test "stages that are longer than the shaft leave no cruise" {
  motion = fit(numbered([ramp(10, 10), :cruise, ramp(0, 10)]), 80)
  expect motion.of_stage(2)[0].ticks == 0
  expect motion.height == length_of(100)
}

test "a cruise from rest goes nowhere" {
  expect fit(numbered([:cruise, ramp(10, 10), ramp(0, 10)]), 500).height == length_of(100)
}

test "easing builds the acceleration up, and lets it die away" {
  // The steepest part is 8 m/s in 10 - 2 s, or 1 m/s².
  rising = fit(numbered([ramp(8, 10, easing: 2), :cruise]), 500).of_stage(1)
  speeds = [1, 2, 3, 5, 8, 9, 10].map(second => rising[second * 10 - 1].to)
  expect speeds == [2500, 10_000, 20_000, 40_000, 70_000, 77_500, 80_000]
}

test "a ramp goes one way, and covers its mean speed times its time" (start: Ramp, next: Ramp) {
  stretches = fit(numbered([:cruise, :ramp(start), :ramp(next)]), 500).of_stage(3)
  (from, to) = (speed_of(start.to), speed_of(next.to))
  expect stretches.sum(it => it.top - it.bottom) == (from + to) * next.time.units
  expect stretches.all(it => if from <= to { it.from <= it.to } else { it.from >= it.to })
}
