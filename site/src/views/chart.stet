// A chart against time. Its drawing is in the data's own units and stretches to fit, while its
// labels are laid over that, so they keep their size on any screen.
import ../rules/estimate { Frame }
import ../rules/units { in_seconds, ticks_per_second }
import ../state/playback
import ./format { short }
import ./plotting { axis_marks, point, ticks_to_draw }

pub data Scale { seconds: F64, low: F64 = 0.0, high: F64 }

// These give a place as a percentage of the plot, from its left and from its top.
pub fn Scale.across(self, seconds: F64) -> F64 { 100.0 * seconds / @seconds }

pub fn Scale.down(self, value: F64) -> F64 { 100.0 * (@high - value) / (@high - @low) }

fn Scale.marks(self, count: Int) -> List<F64> {
  sizes = axis_marks(max(@high, -@low), count)
  (sizes + sizes[1..].map(size => -size)).filter(mark => @low <= mark <= @high)
}

// There's one sample for each tick, and `start` is the tick of the first.
pub fn line_of<T>(samples: [T], measure: fn(T) -> F64, start: Int = 0) -> Text {
  ticks = ticks_to_draw(samples, measure)
  ticks.map(tick => point(in_seconds(start + tick), measure(samples[tick]))).join(" ")
}

pub view Chart(
  name: Str,
  scale: Scale,
  mark_count: Int = 2,
  caption: view(),
  drawing: view(),
  overlay: view(),
  ...figure,
) {
  fn seek(event: PointerEvent) {
    playback.seek(
      (event.x / event.width * scale.seconds * F64(ticks_per_second)).round().to_int_clamped()
    )
  }

  <figure ...>
    <figcaption><strong>{name}</strong><small>caption()</small></figcaption>
    <div class="plot">
      <svg
        viewBox="0 {-scale.high} {scale.seconds} {scale.high - scale.low}"
        preserveAspectRatio="none"
        role="presentation"
        on.click={seek(event)}
      >
        <g transform="scale(1 -1)">
          for i, mark in scale.marks(mark_count) key i {
            <path class="grid" d="M0 {mark} H{scale.seconds}"/>
          }
          drawing()
        </g>
      </svg>
      for i, mark in scale.marks(mark_count) key i {
        <span class="mark" style.top="{scale.down(mark)}%" aria-hidden="true">{short(mark)}</span>
      }
      <Playhead scale={scale}/>
      overlay()
    </div>
  </figure>
}

view Playhead(scale: Scale) {
  <div class="playhead" style.left="{min(scale.across(in_seconds(playback.tick)), 100.0)}%"></div>
}

pub view TimeAxis(scale: Scale) {
  <div class="time-axis" aria-hidden="true">
    for i, mark in axis_marks(scale.seconds, 8) key i {
      <span style.left="{scale.across(mark)}%">"{short(mark)} s"</span>
    }
  </div>
}
