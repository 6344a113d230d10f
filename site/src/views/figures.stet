// The four figures that a trip is judged by.
import ../rules/strain { Measure }
import ../rules/units { in_seconds }
import ../state/availability
import ../state/draft
import ../state/saved
import ./format
import ./verdict { headline }

pub view Figures() {
  live standing = draft.analysis.legs.sum(leg => if leg.bottom == leg.top { leg.ticks } else { 0 })

  <dl class="figures">
    <div class="panel output" class.refused={draft.output is none}>
      <dt>"Hourly output"</dt>
      if draft.output is some(output) {
        <dd class="value">"{format.tonnes(output.tonnes)} t/h"</dd>
        <dd class="detail">
          "{output.trips.with_noun("trip")} of {format.tonnes(draft.current.hoist.payload)} t"
        </dd>
        <Change amount={saved.baseline_output.map(it => F64(output.tonnes - it.tonnes))}/>
      } else {
        <dd class="value">"Refused"</dd>
        <dd class="detail">{headline(draft.analysis.faults[0])}</dd>
      }
      if availability.is_reduced {
        <dd class="availability">"{availability.percent}% availability"</dd>
      }
    </div>
    <div class="panel">
      <dt>"Cycle time"</dt>
      <dd class="value">{format.seconds(draft.analysis.cycle)}</dd>
      <dd class="detail">"{format.seconds(@standing)} at rest"</dd>
      <Change
        amount={saved.baseline_analysis.map(it => in_seconds(draft.analysis.cycle - it.cycle))}
      />
    </div>
    <Dial label="Motor heating" measure={:heating}/>
    <Dial label="Peak bounce" measure={:bounce}/>
  </dl>
}

// The limit is marked two thirds of the way along the bar.
view Dial(label: Str, measure: Measure) {
  gauge = draft.analysis.strain.gauge(measure)
  baseline = saved.baseline_analysis?.strain.gauge(measure)

  <div class="panel" class.over={gauge.is_over()}>
    <dt>{label}</dt>
    <dd class="value">{format.reading(measure, gauge.value)}</dd>
    <dd class="detail gauge">
      <span class="bar">
        <span style.width="{min(200 * gauge.value / (3 * gauge.limit), 100)}%"></span>
      </span>
      "max {gauge.limit}"
    </dd>
    <Change amount={baseline.map(it => F64(gauge.value - it.value))}/>
  </div>
}

view Change(amount: F64?) {
  if amount is some(more) and saved.baseline is some(version) {
    <dd class="change"><strong>{format.change(more)}</strong>" vs {version.name}"</dd>
  }
}
