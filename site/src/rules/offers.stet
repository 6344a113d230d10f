// Decides what's offered. A search only proposes stages, and nothing here takes its word for them.
import ./output { Availability, full_availability }
import ./plan { Plan, Stages }
import ./retiming {
  Change, changes_between, is_retiming, keeps_what_it_must, lists_changes, put_back,
  putting_back_keeps,
}
import ./study { Study, analyze }
import ./trip { judge, planned_cycle }

pub fn with_stages(study: Study, stages: Stages) -> Study {
  Study { ..study, plan: Plan { ..study.plan, stages: copy stages } }
}

// It's accepted, with no warning of heating, pull, acceleration or either skip's bounce.
pub spec fn is_clean(study: Study) -> Bool {
  (strain, hoist) = (analyze(study).strain, study.hoist)
  judge(study.plan, study.shaft) is :accepted(_)
    and strain.heating.value <= 100
    and strain.pull.value <= hoist.peak_pull
    and strain.skip_bounces.rising <= hoist.allowed_bounce
    and strain.skip_bounces.descending <= hoist.allowed_bounce
    and analyze(study).steepest.acceleration <= hoist.allowed_acceleration
}

// A trip's whole trips in the available time, or none if it isn't clean.
pub fn clean_trips(study: Study, availability: Availability) -> Int? {
  claim result == if is_clean(study) { analyze(study).output(availability)?.trips } else { none }
  claim (result is not none) == is_clean(study)

  analysis = analyze(study)
  if analysis.warnings().is_empty() { analysis.output(availability)?.trips } else { none }
}

pub data Offer { study: Study, trips: Int, changes: List<Change> }

// It's a clean trip in her own mine, with her stops and all that her locks keep. It lists what it
// changes, and putting any one of those back would lose a whole trip or leave it not clean.
pub spec fn is_sound(offer: Offer, original: Study, availability: Availability) -> Bool {
  plan = offer.study.plan
  is_clean(offer.study)
    and analyze(offer.study).output(availability)?.trips == offer.trips
    and offer.study.shaft == original.shaft
    and offer.study.hoist == original.hoist
    and plan.loading == original.plan.loading
    and plan.dumping == original.plan.dumping
    and plan.changeover == original.plan.changeover
    and keeps_what_it_must(original.plan.stages, plan.stages)
    and lists_changes(offer.changes, original.plan.stages, plan.stages)
    and every change in offer.changes {
      without = with_stages(original, put_back(plan.stages, change))
      if is_clean(without) {
        analyze(without).output(availability) is some(output) and output.trips < offer.trips
      }
    }
}

spec fn is_usable(proposal: Stages, original: Study) -> Bool {
  keeps_what_it_must(original.plan.stages, proposal) and is_clean(with_stages(original, proposal))
}

// Puts back needless changes until none is left.
fn offer_of(original: Study, proposal: Stages, availability: Availability) -> Offer? {
  claim (result is not none) == is_usable(proposal, original)
  claim if result is some(offer) {
    is_sound(offer, original, availability)
      and offer.trips >= (clean_trips(with_stages(original, proposal), availability) else 0)
  }

  if not is_retiming(original.plan.stages, proposal) { return none }
  var stages: Stages = proposal
  var trips = try clean_trips(with_stages(original, proposal), availability)
  loop {
    invariant keeps_what_it_must(original.plan.stages, stages)
    invariant clean_trips(with_stages(original, stages), availability) == trips

    changes = changes_between(original.plan.stages, stages)
    needless = changes.first_where(
      change => has_trips(original, put_back(stages, change), trips, availability)
    ) else return Offer { study: with_stages(original, stages), trips, changes }
    proof putting_back_keeps(original.plan.stages, stages, needless)
    stages = put_back(stages, needless)
    trips =
      clean_trips(with_stages(original, stages), availability) else panic("it was just found clean")
  }
}

fn has_trips(original: Study, stages: Stages, least: Int, availability: Availability) -> Bool {
  clean_trips(with_stages(original, stages), availability) is some(trips) and trips >= least
}

// Any clean trip is better than one that isn't, even if it's too long for the available time.
pub spec fn trips_to_beat(original: Study, availability: Availability) -> Int {
  clean_trips(original, availability) else -1
}

// The offer with the fewest trips comes first. Of two that have as many, the one with fewer changes
// is taken.
pub fn choose_offers(
  original: Study,
  proposals: [Stages],
  availability: Availability,
) -> List<Offer> {
  spec to_beat = trips_to_beat(original, availability)
  claim every offer in result {
    is_sound(offer, original, availability) and offer.trips > to_beat
  }

  claim result.size <= if is_clean(original) { 2 } else { 1 }
  claim if result.size == 2 { result[0].trips < result[1].trips }

  // Whatever was found that's better lies between the first offer and the last.
  claim every proposal in proposals {
    if offer_of(original, proposal, availability) is some(found) and found.trips > to_beat {
      result.size > 0
        and found.trips <= result[result.size - 1].trips
        and (if is_clean(original) { result[0].trips <= found.trips })
    }
  }

  own_trips = clean_trips(original, availability)
  better = proposals
    .filter_map(proposal => offer_of(original, proposal, availability))
    .filter(offer => offer.trips > (own_trips else -1))
  prove every offer in better { is_sound(offer, original, availability) }
  most = better.min_by(offer => (-offer.trips, offer.changes.size)) else return []
  fewest = better.min_by(offer => (offer.trips, offer.changes.size)) else return []
  if own_trips is none or fewest.trips == most.trips { [most] } else { [fewest, most] }
}

// The quickest clean cycle among her own trip's and the proposals', in ticks.
pub fn quickest_cycle(original: Study, proposals: [Stages]) -> Int? {
  spec found = proposals + [original.plan.stages]
  claim if result is some(cycle) {
    any stages in found {
      is_usable(stages, original)
        and cycle == planned_cycle(with_stages(original, stages).plan, original.shaft.depth)
    }
  }

  claim every stages in found {
    if is_usable(stages, original) {
      result is some(cycle)
        and cycle <= planned_cycle(with_stages(original, stages).plan, original.shaft.depth)
    }
  }

  (proposals + [original.plan.stages]).filter_map(stages => usable_cycle(original, stages)).min()
}

fn usable_cycle(original: Study, stages: Stages) -> Int? {
  study = with_stages(original, stages)
  if not is_retiming(original.plan.stages, stages)
      or clean_trips(study, full_availability) is none {
    return none
  }

  analyze(study).cycle
}

// Whoever uses an offer sees each locked stage and each wait in the timetable as it was, apart from
// the cruise's time.
pub proof fn keeps_locked_stages_and_waits(
  original: Study,
  offer: Offer,
  at: Int,
  availability: Availability,
) {
  require is_sound(offer, original, availability)
  require 0 <= at < original.plan.stages.size

  spec stage = original.plan.stages[at]
  spec was = analyze(original).legs[at + 1]
  spec now = analyze(offer.study).legs[at + 1]
  claim if stage.is_locked or (was.from == 0 and was.to == 0) {
    now.from == was.from and now.to == was.to and (stage.is_cruise() or now.ticks == was.ticks)
  }
}

// If her trip was clean, an offer gets her more ore at the availability that it was found for.
pub proof fn always_gains_ore(original: Study, offer: Offer, availability: Availability) {
  require is_sound(offer, original, availability)
    and offer.trips > trips_to_beat(original, availability)
  claim if is_clean(original) and analyze(original).output(availability) is some(had) {
    analyze(offer.study).output(availability) is some(output) and output.tonnes > had.tonnes
  }
}
