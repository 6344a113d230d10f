// The speed, the bounce and the motor's pull, on one time axis.
import ../rules/estimate { peak }
import ../rules/shaft { Skip }
import ../rules/units { in_seconds }
import ../state/draft
import ../state/saved
import ./chart { Chart, Scale, TimeAxis, line_of }
import ./corners
import ./plotting { point }
import ./speed_chart { SpeedChart }

// Each axis goes this much further than what it has to show.
const margin = 1.12

live frames = draft.analysis.estimate.frames
live longest = max(@frames.size, saved.baseline_analysis?.estimate.frames.size else 0)
live duration = in_seconds((@longest + 1).round_up(100))
live fastest = max(peak(@frames, frame => frame.speed), F64(draft.current.shaft.top_speed))

pub view Charts() {
  live scale = corners.held_scale else Scale { seconds: @duration, high: margin * @fastest }

  <section class="charts panel" aria-label="Charts">
    <SpeedChart scale={@scale}/>
    <BounceChart seconds={@scale.seconds}/>
    <PullChart seconds={@scale.seconds}/>
    <TimeAxis scale={@scale}/>
  </section>
}

view BounceChart(seconds: F64) {
  live bounce = draft.analysis.strain.bounce
  live high = margin * F64(max(@bounce.value, @bounce.limit))

  <Chart name="Bounce, mm" scale={Scale { seconds, low: -@high, high: @high }} class="bounce-chart">
    view caption() {
      for skip in Skip.all {
        <span class="skip-key {skip.name}">
          "{skip.label} {skip.arrow} {draft.analysis.strain.skip_bounces.of(skip)}"
        </span>
        " "
      }
      <span>"Dashes mark the {@bounce.limit} mm allowed"</span>
    }
    view drawing() {
      <path class="rating" d="M0 {@bounce.limit} H{seconds} M0 {-@bounce.limit} H{seconds}"/>
      for skip in Skip.all {
        <polyline
          class="line bounce {skip.name}"
          points={line_of(
            draft.analysis.estimate.bounces.of(skip).by_tick,
            meters => meters * 1000.0,
          )}
        />
      }
    }
  </Chart>
}

view PullChart(seconds: F64) {
  live rated = draft.current.hoist.rated_pull
  live rms = draft.analysis.estimate.rms_pull
  live high = margin * F64(max(draft.analysis.strain.pull.value, @rated))
  live low = -margin * peak(@frames, frame => min(frame.pull, 0.0))

  <Chart
    name="Motor pull, kN"
    scale={Scale { seconds, low: @low, high: @high }}
    mark_count={3}
    class="pull-chart"
  >
    view caption() {
      "Peak {draft.analysis.strain.pull.value}, RMS {@rms.to_fixed(0)}. Dashes mark the rated {@rated}"
    }
    view drawing() {
      <polyline
        class="line pull"
        points="{line_of(@frames, frame => frame.pull)} {point(in_seconds(@frames.size), 0.0)}"
      />
      <path class="rating" d="M0 {@rated} H{seconds}"/>
    }
  </Chart>
}
