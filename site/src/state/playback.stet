// The moment of the cycle that the preview shows.
import ../rules/estimate { Frame }
import ../rules/units { ticks_per_second }
import ./draft

pub var is_playing = not Window.matches_media("(prefers-reduced-motion: reduce)")
pub var rate = 4
var elapsed = 0.0  // In ticks.

// An edit may shorten the cycle to less than has been played.
pub live last_tick = draft.analysis.estimate.frames.size - 1
pub live tick = @elapsed.to_int_clamped(0, @last_tick)
pub live frame = draft.analysis.estimate.frames[@tick]

pub live leg =
  draft.analysis.legs.first_where(leg => @tick < leg.end()) else panic("every tick is in a leg")

// The picture is drawn more often than there are ticks, so it moves smoothly from one to the next.
pub live smooth_frame = Frame {
  ..@frame,
  height: smoothed(draft.analysis.estimate.frames, it => it.height),
}

// The picture shows only the rising skip's bounce.
pub live smooth_bounce = smoothed(draft.analysis.estimate.bounces.rising.by_tick, meters => meters)

fn smoothed<T>(samples: [T], measure: fn(T) -> F64) -> F64 {
  (from, to) = (measure(samples[@tick]), measure(samples[min(@tick + 1, @last_tick)]))
  from + (to - from) * min(@elapsed - F64(@tick), 1.0)
}

pub fn toggle() { @is_playing = not @is_playing }

pub fn set_rate(times: Int) { @rate = times }

pub fn seek(to: Int) {
  @is_playing = false
  @elapsed = F64(to)
}

task play {
  run while @is_playing

  var last_frame = await Window.next_frame()
  loop {
    now = await Window.next_frame()

    // A hidden tab gets no frames, so a long gap counts as a short one.
    seconds = min(now - last_frame, 250.0) / 1000.0
    last_frame = now
    @elapsed += seconds * F64(@rate * ticks_per_second)
    if @elapsed >= F64(@last_tick + 1) { @elapsed = 0.0 }
  }
}
