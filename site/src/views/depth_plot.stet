// Speed against depth, drawn beside the shaft and at its scale, with the limits shaded.
import ../rules/estimate { Frame, peak }
import ../rules/shaft { Zone }
import ../state/draft
import ./format { short }
import ./mine { dump_y, overshoot_y, pocket_y, y_of }
import ./plotting { axis_marks, point, ticks_to_draw }

const left = 176.0
const right = 330.0

live depth = F64(draft.current.shaft.depth)
live fastest = peak(draft.analysis.estimate.frames, frame => frame.speed)
live full_scale = 1.1 * max(@fastest, F64(draft.current.shaft.top_speed))
live line = line_through(draft.analysis.estimate.frames)

fn x_of(speed: F64) -> F64 { left + (right - left) * min(speed / @full_scale, 1.0) }

fn y_at(meters_down: F64) -> F64 { y_of(max(@depth - meters_down, 0.0), @depth) }

fn line_through(frames: [Frame]) -> Text {
  ticks = ticks_to_draw(frames, frame => frame.speed)
  ticks.map(tick => point(x_of(frames[tick].speed), y_of(frames[tick].height, @depth))).join(" ")
}

pub view DepthPlot() {
  <rect class="backing" x={left} y={dump_y} width={right - left} height={pocket_y - dump_y}/>
  <text class="heading" x={left} y={overshoot_y - 12.0}>"Speed by depth, m/s"</text>
  for i, speed in axis_marks(@full_scale, 4) key i {
    <path class="grid" d="M{x_of(speed)} {dump_y} V{pocket_y}"/>
    <text x={x_of(speed)} y={dump_y - 7.0} text-anchor="middle">{short(speed)}</text>
  }
  for i, mark in axis_marks(@depth, 6) key i {
    <path class="grid" d="M{left} {y_at(mark)} H{right}"/>
    <text x={left - 6.0} y={y_at(mark) + 4.0} text-anchor="end">"{short(mark)} m"</text>
  }
  for zone in draft.current.shaft.limits().reversed() {
    if F64(zone.shallow_end()) <= @depth { <Limit zone={zone}/> }
  }
  <polyline class="by-depth" points={@line}/>
}

// The speeds that a zone forbids. A thin one is thickened, so that it can be seen.
view Limit(zone: Zone) {
  live x = x_of(F64(zone.limit))
  live y = y_at(F64(zone.shallow_end()))
  live height = max(y_at(F64(zone.deep_end())) - @y, 2.5)

  <g class="zone" class.broken={draft.analysis.breaks(zone)}>
    <rect x={@x} y={@y} width={right - @x} height={@height}/>
    if @height >= 16.0 and draft.current.shaft.zones.has(zone) {
      <text x={right - 4.0} y={@y + min(@height / 2.0 + 4.0, 16.0)} text-anchor="end">
        {zone.name}
      </text>
    }
  </g>
}

pub view DepthMarker(frame: Frame) {
  live y = y_of(frame.height, @depth)

  <path class="leader" d="M{left} {@y} H{x_of(frame.speed)}"/>
  <circle class="marker" cx={x_of(frame.speed)} cy={@y} r="4.5"/>
}
