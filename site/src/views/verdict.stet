// Says whether the trip is accepted, and what's wrong with it if anything is.
import icons { Icon }
import ../rules/output { Output, available_ticks }
import ../rules/shaft { Skip }
import ../rules/strain { Measure }
import ../rules/trip { Fault }
import ../rules/units { set_speed_of }
import ../state/availability
import ../state/draft
import ./format
import ./offers { FindButton, Search }

pub view Verdict() {
  <section class="verdict panel" class.refused={draft.output is none} tabindex="-1">
    <Judgment/>
    <FindButton/>
    <Search/>
  </section>
}

view Judgment() {
  <div class="judgment" role="status">
    if draft.output is some(output) {
      <p class="success">
        <Icon name={icons.circle_check}/>
        <span>
          <strong>"Accepted. "</strong>
          "It ends at rest at the dumping level, within every speed limit."
        </span>
      </p>
      for skip in Skip.all { <OneSkipZones skip={skip}/> }
      <Cautions/>
      <Hour output={output} cycle={draft.analysis.cycle}/>
    }
    for i, fault in draft.analysis.faults key i {
      <p class="danger fault">
        <Icon name={icons.octagon_x}/>
        <span><strong>"{headline(fault)}. "</strong>{explanation(fault)}</span>
      </p>
    }
    if draft.output is none { <Cautions/> }
  </div>
}

pub fn headline(fault: Fault) -> Text {
  match fault {
    :overshoots(_) => "Overshoots"
    :falls_short(_) => "Falls short"
    :still_moving(_) => "Doesn't stop"
    :speeding(breach) => "Too fast in {breach.limit.name()}"
    :over_an_hour => "Takes over an hour"
  }
}

fn explanation(fault: Fault) -> Text {
  match fault {
    :overshoots(length) => "With no cruise at all, the skip ends {format.exact_meters(length)} above the dumping level. Shorten or slow a stage."
    :falls_short(length) => "The cruise starts at rest, so the skip ends {format.exact_meters(length)} below the dumping level. Accelerate before the cruise."
    :still_moving(speed) =>
      "The last stage ends at {set_speed_of(speed)} m/s. Finish with a change of speed to 0."
    :speeding(breach) => {
      leg = draft.analysis.leg(:stage(breach.stage)) else panic("every stage has a leg")
      "Stage {leg.number} runs the {breach.skip.name} skip at {breach.speed} m/s at a depth of {format.meters(breach.depth)}, where the limit is {breach.limit.speed()} m/s."
    }
    :over_an_hour =>
      "Not one trip would be completed, and only the first hour's travel is previewed."
  }
}

// "Every speed limit" says nothing of the other skip in these zones.
view OneSkipZones(skip: Skip) {
  live names =
    draft.current.shaft.zones.filter(zone => zone.binds.only_skip() == skip).map(zone => zone.name)

  if not @names.is_empty() {
    <p class="one-skip">
      <Icon name={icons.info}/>
      <span>"For the {skip.name} skip only: {@names.join(", ")}."</span>
    </p>
  }
}

view Cautions() {
  for measure in draft.analysis.warnings() {
    <p class="warning caution">
      <Icon name={icons.triangle_alert}/><span>{caution(measure)}</span>
    </p>
  }
}

fn caution(measure: Measure) -> Text {
  strain = draft.analysis.strain
  gauge = strain.gauge(measure)
  (value, limit) = (format.reading(measure, gauge.value), format.reading(measure, gauge.limit))
  match measure {
    :acceleration =>
      "Stage {draft.analysis.steepest.number} reaches {value}, where {limit} is allowed."
    :heating => "Trip after trip, the motor would overheat."
    :pull => "It needs a pull of {value}, and the motor's peak is {limit}."
    :bounce => "The {strain.skip_bounces.skip_with_larger().name} skip would bounce more than the {limit} allowed."
  }
}

// The available part of an hour as a bar, with a block for each whole trip.
view Hour(output: Output, cycle: Int) {
  live used = 100.0 * F64(output.trips * cycle) / F64(available_ticks(availability.percent))

  <div class="hour" aria-hidden="true">
    if output.trips > 0 {
      <div
        style.width="{@used.round_to(2)}%"
        style.background-size="{100.0 / F64(output.trips)}% 100%"
      ></div>
    }
  </div>
  <small class="next">
    if availability.is_reduced {
      "At {availability.percent}% availability, an hour"
    } else {
      "An hour"
    }
    " fits {output.trips.with_noun("whole trip")}, with {format.seconds(output.spare)} left over. "
    <strong>"Cut {format.seconds(output.to_next)} from the cycle to fit one more."</strong>
  </small>
}
