// What the plots share: round numbers for their axes, the points of a line, and room for labels.
import ../rules/estimate { Frame }
import ./format { short }

const most_points = 3000

// Round numbers from 0 up to `top`, with at most `count` steps between them.
pub fn axis_marks(top: F64, count: Int) -> List<F64> {
  least = top / F64(count)
  power = F64(10).pow(least.log10().floor())
  step = power * ([1.0, 2.0, 5.0].first_where(times => times * power >= least) else 10.0)
  List.filled_by((top / step + 1e-9).to_int_clamped(0, count) + 1, i => F64(i) * step)
}

// The ticks to draw. A long cycle is thinned to the lowest and highest of each run of samples, so
// that no peak is lost.
pub fn ticks_to_draw<T>(samples: [T], measure: fn(T) -> F64) -> List<Int> {
  if samples.size <= most_points { return List.filled_by(samples.size, tick => tick) }

  run_size = samples.size.ceil_div(most_points / 2)
  var ticks = List<Int>()
  for start in 0..samples.size by run_size {
    var run = List.filled_by(min(run_size, samples.size - start), i => start + i)
    run.sort_by(tick => measure(samples[tick]))
    ticks.extend([run[0], run[run.size - 1]].sorted())
  }

  ticks
}

// Moves labels down until each is `gap` below the one before, and then up until none is past
// `last`.
pub fn spread(wanted: [F64], gap: F64, last: F64) -> List<F64> {
  var places = List<F64>()
  for i, place in wanted {
    lowered = if places.last() is some(above) { max(place, above + gap) } else { place }
    places.push(min(lowered, last - gap * F64(wanted.size - 1 - i)))
  }

  places
}

pub fn point(x: F64, y: F64) -> Text { "{short(x)},{short(y)}" }

expect axis_marks(1000.0, 5) == [0.0, 200.0, 400.0, 600.0, 800.0, 1000.0]
expect axis_marks(17.0, 4) == [0.0, 5.0, 10.0, 15.0]
expect spread([10.0, 11.0, 50.0, 98.0, 99.0], 5.0, 100.0) == [10.0, 15.0, 50.0, 95.0, 100.0]

test "thinning keeps a peak of a single tick" {
  var pulls = List.filled(36_000, 0.0)
  pulls[12_345] = 9.0
  pulls[12_346] = -9.0
  ticks = ticks_to_draw(pulls, pull => pull)
  expect ticks.size == 3000 and ticks.has(12_345) and ticks.has(12_346)
}
