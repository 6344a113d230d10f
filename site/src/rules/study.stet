// A study is everything that the engineer has entered, and its analysis is all that follows.
import json { Json }
import ./estimate { Estimate, estimate }
import ./hoist { Hoist }
import ./legs { Leg, is_first_steepest, is_timetable, legs_of, steepest_leg }
import ./motion { fit }
import ./output { Availability, Output, hourly_output }
import ./plan { Part, Pause, Plan }
import ./ranges { range_of }
import ./shaft { Limit, Shaft }
import ./speeding { Breach, marks_speeding, speeding_stages }
import ./steepness { is_steeper }
import ./strain { Measure, Strain, strain_of }
import ./trip { Fault, Trip, cycle_of, judge, planned_cycle }
import ./units { Seconds, Tonnes, in_meters, ticks_per_second }

pub data Study is Json { plan: Plan, shaft: Shaft, hoist: Hoist }

// A refused trip is still timed and previewed, so that its faults can be seen and mended.
pub data Analysis {
  cycle: Int,
  legs: List<Leg>,
  steepest: Leg,
  estimate: Estimate,
  strain: Strain,
  payload: Tonnes,
  faults: List<Fault> = [],
  too_fast: List<Int> = [],  // The ids of the stages that are over a limit.
  trip: Trip? = none,        // This is none if it's refused.
}

pub fn analyze(study: Study) -> Analysis {
  claim match judge(study.plan, study.shaft) {
    :accepted(trip) => result.trip == trip and result.cycle == trip.cycle
    :refused(faults) => result.trip is none and result.faults == faults
  }

  claim result.faults.is_empty() == (result.trip is not none)
  claim result.payload == study.hoist.payload
  claim result.cycle == planned_cycle(study.plan, study.shaft.depth)
  claim is_timetable(result.legs, study.plan, study.shaft.depth)
  claim marks_speeding(result.too_fast, fit(study.plan.stages, study.shaft.depth), study.shaft)
  claim result.warnings().has(:acceleration) == any at in 0..study.plan.stages.size {
    is_steeper(study.plan.stages, at, study.hoist.allowed_acceleration.units)
  }

  claim is_first_steepest(result.steepest, result.legs)
  claim result.strain.acceleration.value == result.steepest.acceleration.units
  claim result.strain.acceleration.limit == study.hoist.allowed_acceleration.units
  claim result.warnings().has(:acceleration)
    == (result.steepest.acceleration > study.hoist.allowed_acceleration)

  motion = fit(study.plan.stages, study.shaft.depth)
  played = estimate(study.plan, motion, study.hoist, F64(study.shaft.depth))
  legs = legs_of(study.plan, motion, proof_only(study.shaft.depth))
  steepest = steepest_leg(legs)
  prove (steepest.acceleration > study.hoist.allowed_acceleration)
    == any at in 0..study.plan.stages.size {
      is_steeper(study.plan.stages, at, study.hoist.allowed_acceleration.units)
    }

  var analysis = Analysis {
    cycle: cycle_of(study.plan, motion),
    legs,
    steepest,
    strain: strain_of(steepest, played, study.hoist),
    estimate: played,
    payload: study.hoist.payload,
  }

  match judge(study.plan, study.shaft) {
    :accepted(trip) => analysis.trip = trip
    :refused(faults) => {
      analysis.faults = faults
      analysis.too_fast = speeding_stages(motion, study.shaft)
    }
  }

  analysis
}

pub fn Analysis.warnings(self) -> List<Measure> { @strain.warnings(is_refused: @trip is none) }

// Nothing else in an analysis depends on the availability.
pub fn Analysis.output(self, availability: Availability) -> Output? {
  claim match @trip {
    some(trip) => result == hourly_output(trip, @payload, availability)
    none => result is none
  }

  claim if result is some(output) { output.tonnes.units == output.trips * @payload.units }

  @trip.map(trip => hourly_output(trip, @payload, availability))
}

pub fn Analysis.breaches(self) -> List<Breach> {
  @faults.filter_map(fault => if fault is :speeding(breach) { some(breach) } else { none })
}

pub fn Analysis.breaks(self, limit: Limit) -> Bool {
  @breaches().any(breach => breach.limit == limit)
}

pub fn Analysis.leg(self, part: Part) -> Leg? { @legs.first_where(leg => leg.part == part) }

// The period of the rising skip's rope where a leg starts, which is where that rope is longest.
// Easing for just this long sets off almost no swing in it there. The descending skip's rope has
// another period, so the same easing can add to that skip's bounce.
pub fn Study.rising_rope_period(self, leg: Leg) -> Pause {
  period = @hoist.spring(in_meters(leg.bottom), F64(@shaft.depth)).period()
  Seconds.units(range_of<Pause>.clamp((period * F64(ticks_per_second)).round().to_int_clamped()))
}
