// Each skip's speed against its depth, drawn beside the shaft and at its scale, with the limits
// shaded.
import ../rules/estimate { Frame, peak }
import ../rules/shaft { Limit, Skip }
import ../state/draft
import ./format { short }
import ./mine { dump_y, overshoot_y, pocket_y, y_of }
import ./plotting { axis_marks, point, spread, ticks_to_draw }

const left = 176.0
const right = 330.0
const name_height = 13.0

live depth = F64(draft.current.shaft.depth)
live fastest = peak(draft.analysis.estimate.frames, frame => frame.speed)
live full_scale = 1.1 * max(@fastest, F64(draft.current.shaft.top_speed))
live ticks = ticks_to_draw(draft.analysis.estimate.frames, frame => frame.speed)
live limits = draft.current.shaft.limits().filter(limit => F64(limit.shallow_end()) <= @depth)

fn x_of(speed: F64) -> F64 { left + (right - left) * min(speed / @full_scale, 1.0) }

fn y_at(meters_down: F64) -> F64 { y_of(max(@depth - meters_down, 0.0), @depth) }

// Where a skip is drawn when the rising one is at this height.
fn y_of_skip(skip: Skip, height: F64) -> F64 {
  match skip {
    :rising => y_of(height, @depth)
    :descending => dump_y + pocket_y - y_of(height, @depth)
  }
}

fn line_of(skip: Skip) -> Text {
  frames = draft.analysis.estimate.frames
  @ticks
    .map(tick => point(x_of(frames[tick].speed), y_of_skip(skip, frames[tick].height)))
    .join(" ")
}

pub view DepthPlot() {
  <rect class="backing" x={left} y={dump_y} width={right - left} height={pocket_y - dump_y}/>
  <text class="heading" x={left} y={overshoot_y - 27.0}>"Speed by depth, m/s"</text>
  <Key skip={:rising} x={left}/>
  <Key skip={:descending} x={left + 65.0}/>
  for i, speed in axis_marks(@full_scale, 4) key i {
    <path class="grid" d="M{x_of(speed)} {dump_y} V{pocket_y}"/>
    <text x={x_of(speed)} y={dump_y - 7.0} text-anchor="middle">{short(speed)}</text>
  }
  for i, mark in axis_marks(@depth, 6) key i {
    <path class="grid" d="M{left} {y_at(mark)} H{right}"/>
    <text x={left - 6.0} y={y_at(mark) + 4.0} text-anchor="end">"{short(mark)} m"</text>
  }
  for limit in @limits.reversed() key limit { <Shade limit={limit}/> }
  for skip in Skip.all {
    <polyline class="by-depth {skip.name}" points={line_of(skip)}/>
  }
  <Names/>
}

view Key(skip: Skip, x: F64) {
  <g class="heading key {skip.name}" transform="translate({point(x, overshoot_y - 12.0)})">
    <path d="M0 -4 h13"/>
    <text x="16">"{skip.label} {skip.arrow}"</text>
  </g>
}

// A thin zone is thickened, so that it can be seen.
fn height_of(limit: Limit) -> F64 {
  max(y_at(F64(limit.deep_end())) - y_at(F64(limit.shallow_end())), 2.5)
}

// The speeds that a limit forbids.
view Shade(limit: Limit) {
  live x = x_of(F64(limit.speed()))

  <g class="zone" class.broken={draft.analysis.breaks(limit)}>
    <rect x={@x} y={y_at(F64(limit.shallow_end()))} width={right - @x} height={height_of(limit)}/>
  </g>
}

// The top speed is named only when it's broken.
fn is_named(limit: Limit) -> Bool { limit is :zone(_) or draft.analysis.breaks(limit) }

fn name_y(limit: Limit) -> F64 {
  y_at(F64(limit.shallow_end())) + (height_of(limit) / 2.0 + 4.0).clamp(12.0, 16.0)
}

view Names() {
  live named = @limits.filter(limit => is_named(limit)).sorted_by(limit => limit.shallow_end())
  live places = spread(@named.map(limit => name_y(limit)), name_height, pocket_y + name_height)

  for i, limit in @named key limit {
    <g class="zone" class.broken={draft.analysis.breaks(limit)}>
      <text x={right - 4.0} y={@places[i]} text-anchor="end">
        {limit.name()}
        if limit is :zone(zone) and zone.binds.only_skip() is some(skip) {
          <tspan class={skip.name}>" {skip.arrow} only"</tspan>
        }
      </text>
    </g>
  }
}

pub view DepthMarker(frame: Frame) {
  live y = y_of(frame.height, @depth)

  <circle
    class="other-marker"
    cx={x_of(frame.speed)}
    cy={y_of_skip(:descending, frame.height)}
    r="3.5"
  />
  <path class="leader" d="M{left} {@y} H{x_of(frame.speed)}"/>
  <circle class="marker" cx={x_of(frame.speed)} cy={@y} r="4.5"/>
}
