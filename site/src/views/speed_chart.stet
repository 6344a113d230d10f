// Speed against time, with each stage in its color, and the limits where the skip meets them.
import ../rules/legs { Leg }
import ../rules/shaft { Zone }
import ../rules/units { in_seconds }
import ../state/draft
import ../state/saved
import ./chart { Chart, Scale, line_of }
import ./handles { Handles }
import ./plotting { point }

live frames = draft.analysis.estimate.frames

pub view SpeedChart(scale: Scale) {
  <Chart name="Speed, m/s" scale={scale} mark_count={5} class="speed-chart">
    view caption() {
      "Drag a corner, and keep out of the amber"
      if saved.baseline is some(version) {
        <span class="wide-only">". Dots mark {version.name}"</span>
      }
    }
    view drawing() {
      for zone in draft.current.shaft.limits().sorted_by(zone => draft.analysis.breaks(zone)) {
        <Limit zone={zone} scale={scale}/>
      }
      for leg in draft.analysis.legs {
        if leg.top > leg.bottom {
          <polygon class="area phase-{leg.phase.name}" points={area_of(leg)}/>
        }
      }
      <Baseline/>
      <polyline class="line" points={line_of(@frames, frame => frame.speed)}/>
    }
    view overlay() {
      for zone in draft.current.shaft.zones { <LimitName zone={zone} scale={scale}/> }
      <Handles scale={scale}/>
    }
  </Chart>
}

view Baseline() {
  if saved.baseline_analysis is some(baseline) {
    <polyline class="baseline" points={line_of(baseline.estimate.frames, frame => frame.speed)}/>
  }
}

fn area_of(leg: Leg) -> Text {
  shown = @frames[min(leg.start, @frames.size)..min(leg.end() + 1, @frames.size)]
  outline = line_of(shown, frame => frame.speed, start: leg.start)
  "{point(in_seconds(leg.start), 0.0)} {outline} {point(in_seconds(leg.end()), 0.0)}"
}

// The seconds at which the skip enters a zone and leaves it. Retiming moves these.
fn time_in(zone: Zone) -> (F64, F64) {
  pocket = draft.current.shaft.depth
  entry = @frames.partition_point(frame => frame.height < F64(pocket - zone.deep_end()))
  exit = @frames.partition_point(frame => frame.height <= F64(pocket - zone.shallow_end()))
  (in_seconds(entry), in_seconds(exit))
}

// A zone that's soon passed is widened, so that it can be seen.
view Limit(zone: Zone, scale: Scale) {
  (entry, exit) = time_in(zone)
  is_reached = exit > 0.0 and entry < in_seconds(@frames.size)
  least_width = if is_reached { scale.seconds / 200.0 } else { 0.0 }

  <rect
    class="limit"
    class.broken={draft.analysis.breaks(zone)}
    x={entry}
    y={F64(zone.limit)}
    width={max((exit - entry).round_to(1), least_width)}
    height={scale.high}
  />
}

// A zone is named only where there's room.
view LimitName(zone: Zone, scale: Scale) {
  (entry, exit) = time_in(zone)
  (width, height) = (scale.across(min(exit, scale.seconds) - entry), scale.down(F64(zone.limit)))

  if width >= 9.0 and height >= 25.0 {
    <span class="limit-name" style.left="{scale.across(entry)}%" style.width="{width}%">
      {zone.name}
    </span>
  }
}
