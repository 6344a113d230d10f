// Speed against time, with each stage in its color, and the limits where the skips meet them.
import ../rules/legs { Leg }
import ../rules/shaft { Limit, Skip }
import ../rules/units { in_meters, in_seconds }
import ../state/draft
import ../state/saved
import ./chart { Chart, Scale, line_of }
import ./corners { Corners }
import ./plotting { point }

// A broken limit's name has this many hundredths of the chart's width, however narrow its band.
const broken_name_columns = 28

// The seconds at which a skip comes under a limit, and leaves. Retiming moves these.
data Band { limit: Limit, skip: Skip, entry: F64, exit: F64, is_broken: Bool }

live frames = draft.analysis.estimate.frames

live bands = draft.current.shaft.limits().flat_map(limit => {
  Skip.all.filter(skip => limit.applies_to(skip)).map(skip => band_of(limit, skip))
})

fn band_of(limit: Limit, skip: Skip) -> Band {
  (lowest, highest) = limit.heights(skip, draft.current.shaft.depth)
  if lowest > highest {
    return Band { limit, skip, entry: 0.0, exit: 0.0, is_broken: false }
  }

  Band {
    limit,
    skip,
    entry: in_seconds(@frames.partition_point(frame => frame.height < in_meters(lowest))),
    exit: in_seconds(@frames.partition_point(frame => frame.height <= in_meters(highest))),
    is_broken: draft.analysis.breaches()
      .any(breach => breach.limit == limit and breach.skip == skip),
  }
}

fn Band.is_reached(self) -> Bool {
  @exit > 0.0 and @entry < in_seconds(draft.analysis.estimate.frames.size)
}

pub view SpeedChart(scale: Scale) {
  <Chart name="Speed, m/s" scale={scale} mark_count={5} class="speed-chart">
    view caption() {
      "Drag a corner, and keep out of the amber"
      if saved.baseline is some(version) {
        <span class="wide-only">". Dots mark {version.name}"</span>
      }
    }
    view drawing() {
      for band in @bands.sorted_by(band => band.is_broken) key (band.limit, band.skip) {
        <Shade band={band} scale={scale}/>
      }
      for leg in draft.analysis.legs {
        if leg.top > leg.bottom {
          <polygon class="area phase-{leg.phase.name}" points={area_of(leg)}/>
        }
      }
      <Baseline/>
      <polyline class="line" points={line_of(@frames, frame => frame.speed)}/>
    }
    view overlay() {
      <div class="limit-names">
        for band in @bands.sorted_by(band => not band.is_broken) key (band.limit, band.skip) {
          <LimitName band={band} scale={scale}/>
        }
      </div>
      <Corners scale={scale}/>
    }
  </Chart>
}

view Baseline() {
  if saved.baseline_analysis is some(baseline) {
    <polyline class="baseline" points={line_of(baseline.estimate.frames, frame => frame.speed)}/>
  }
}

fn area_of(leg: Leg) -> Text {
  shown = @frames[min(leg.start, @frames.size)..min(leg.end() + 1, @frames.size)]
  outline = line_of(shown, frame => frame.speed, start: leg.start)
  "{point(in_seconds(leg.start), 0.0)} {outline} {point(in_seconds(leg.end()), 0.0)}"
}

// A zone that's soon passed is widened, so that it can be seen.
view Shade(band: Band, scale: Scale) {
  least_width = if band.is_reached() { scale.seconds / 200.0 } else { 0.0 }

  <rect
    class="limit"
    class.broken={band.is_broken}
    x={band.entry}
    y={F64(band.limit.speed())}
    width={max((band.exit - band.entry).round_to(1), least_width)}
    height={scale.high}
  />
}

// Each name takes some of a hundred columns, and the browser moves it down a row if another has
// those. A limit that's kept is named only where its band has room.
view LimitName(band: Band, scale: Scale) {
  (start, end) = (column_at(band.entry, scale), column_at(band.exit, scale))
  is_zone = band.limit is :zone(_)
  name = if is_zone { "{band.limit.name()} {band.skip.arrow}" } else { band.limit.name() }

  if band.is_broken and band.is_reached() {
    first = ((start + end - broken_name_columns) / 2).clamp(0, 100 - broken_name_columns)
    <span class="limit-name broken" style.grid-column="{first + 1} / span {broken_name_columns}">
      {name}
    </span>
  } else if is_zone and end - start >= 9 and scale.down(F64(band.limit.speed())) >= 25.0 {
    <span class="limit-name" style.grid-column="{start + 1} / {end + 1}">{name}</span>
  }
}

fn column_at(seconds: F64, scale: Scale) -> Int {
  scale.across(seconds).round().to_int_clamped(0, 100)
}
