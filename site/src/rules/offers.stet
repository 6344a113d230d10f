// Decides what's offered. A search only proposes stages, and nothing here takes its word for them.
import ./output { Availability, full_availability }
import ./plan { Plan, Stages }
import ./retiming {
  Change, changes_between, is_retiming, keeps_what_it_must, lists_changes, put_back,
  putting_back_keeps,
}
import ./study { Study, analyze }
import ./trip { judge, planned_cycle }

pub fn with_stages(study: Study, stages: Stages) -> Study {
  Study { ..study, plan: Plan { ..study.plan, stages: copy stages } }
}

// It's accepted, with no warning of heating, pull, acceleration or either skip's bounce.
pub spec fn is_clean(study: Study) -> Bool {
  (strain, hoist) = (analyze(study).strain, study.hoist)
  judge(study.plan, study.shaft) is :accepted(_)
    and strain.heating.value <= 100
    and strain.pull.value <= hoist.peak_pull
    and strain.skip_bounces.rising <= hoist.allowed_bounce
    and strain.skip_bounces.descending <= hoist.allowed_bounce
    and analyze(study).steepest.acceleration <= hoist.allowed_acceleration
}

// A trip's whole trips in the available time, or none if it isn't clean.
pub fn clean_trips(study: Study, availability: Availability) -> Int? {
  claim result == if is_clean(study) { analyze(study).output(availability)?.trips } else { none }
  claim (result is not none) == is_clean(study)

  analysis = analyze(study)
  if analysis.warnings().is_empty() { analysis.output(availability)?.trips } else { none }
}

pub data Offer { study: Study, trips: Int, changes: List<Change> }

// It's a clean trip in her own mine, with her stops and all that her locks keep. It lists what it
// changes, and putting any one of those back would lose a whole trip or leave it not clean.
pub spec fn is_sound(offer: Offer, mine: Study, availability: Availability) -> Bool {
  plan = offer.study.plan
  is_clean(offer.study)
    and analyze(offer.study).output(availability)?.trips == offer.trips
    and offer.study.shaft == mine.shaft
    and offer.study.hoist == mine.hoist
    and plan.loading == mine.plan.loading
    and plan.dumping == mine.plan.dumping
    and plan.changeover == mine.plan.changeover
    and keeps_what_it_must(mine.plan.stages, plan.stages)
    and lists_changes(offer.changes, mine.plan.stages, plan.stages)
    and every change in offer.changes {
      without = with_stages(mine, put_back(plan.stages, change))
      if is_clean(without) {
        analyze(without).output(availability) is some(output) and output.trips < offer.trips
      }
    }
}

spec fn is_usable(proposal: Stages, mine: Study) -> Bool {
  keeps_what_it_must(mine.plan.stages, proposal) and is_clean(with_stages(mine, proposal))
}

// Puts back needless changes until none is left.
fn offer_of(mine: Study, proposal: Stages, availability: Availability) -> Offer? {
  claim (result is not none) == is_usable(proposal, mine)
  claim if result is some(offer) {
    is_sound(offer, mine, availability)
      and offer.trips >= (clean_trips(with_stages(mine, proposal), availability) else 0)
  }

  if not is_retiming(mine.plan.stages, proposal) { return none }
  var stages: Stages = proposal, trips = try clean_trips(with_stages(mine, proposal), availability)
  loop {
    invariant keeps_what_it_must(mine.plan.stages, stages)
    invariant clean_trips(with_stages(mine, stages), availability) == trips

    changes = changes_between(mine.plan.stages, stages)
    needless = changes.first_where(
      change => has_trips(mine, put_back(stages, change), trips, availability)
    ) else return Offer { study: with_stages(mine, stages), trips, changes }
    proof putting_back_keeps(mine.plan.stages, stages, needless)
    stages = put_back(stages, needless)
    trips =
      clean_trips(with_stages(mine, stages), availability) else panic("it was just found clean")
  }
}

fn has_trips(mine: Study, stages: Stages, least: Int, availability: Availability) -> Bool {
  clean_trips(with_stages(mine, stages), availability) is some(trips) and trips >= least
}

// Any clean trip is better than one that isn't, even if it's too long for the available time.
pub spec fn trips_to_beat(mine: Study, availability: Availability) -> Int {
  clean_trips(mine, availability) else -1
}

// The offer with the fewest trips comes first. Of two that have as many, the one with fewer changes
// is taken.
pub fn choose_offers(mine: Study, proposals: [Stages], availability: Availability) -> List<Offer> {
  spec to_beat = trips_to_beat(mine, availability)
  claim every offer in result {
    is_sound(offer, mine, availability) and offer.trips > to_beat
  }

  claim result.size <= if is_clean(mine) { 2 } else { 1 }
  claim if result.size == 2 { result[0].trips < result[1].trips }

  // Whatever was found that's better lies between the first offer and the last.
  claim every proposal in proposals {
    if offer_of(mine, proposal, availability) is some(found) and found.trips > to_beat {
      result.size > 0
        and found.trips <= result[result.size - 1].trips
        and (if is_clean(mine) { result[0].trips <= found.trips })
    }
  }

  own_trips = clean_trips(mine, availability)
  better = proposals
    .filter_map(proposal => offer_of(mine, proposal, availability))
    .filter(offer => offer.trips > (own_trips else -1))
  prove every offer in better { is_sound(offer, mine, availability) }
  most = better.min_by(offer => (-offer.trips, offer.changes.size)) else return []
  fewest = better.min_by(offer => (offer.trips, offer.changes.size)) else return []
  if own_trips is none or fewest.trips == most.trips { [most] } else { [fewest, most] }
}

// The quickest clean cycle among her own trip's and the proposals', in ticks.
pub fn quickest_cycle(mine: Study, proposals: [Stages]) -> Int? {
  spec found = proposals + [mine.plan.stages]
  claim if result is some(cycle) {
    any stages in found {
      is_usable(stages, mine)
        and cycle == planned_cycle(with_stages(mine, stages).plan, mine.shaft.depth)
    }
  }

  claim every stages in found {
    if is_usable(stages, mine) {
      result is some(cycle)
        and cycle <= planned_cycle(with_stages(mine, stages).plan, mine.shaft.depth)
    }
  }

  (proposals + [mine.plan.stages]).filter_map(stages => usable_cycle(mine, stages)).min()
}

fn usable_cycle(mine: Study, stages: Stages) -> Int? {
  study = with_stages(mine, stages)
  if not is_retiming(mine.plan.stages, stages) or clean_trips(study, full_availability) is none {
    return none
  }

  analyze(study).cycle
}

// Whoever uses an offer sees each locked stage and each wait in the timetable as it was, apart from
// the cruise's time.
pub proof fn never_costs_her(mine: Study, offer: Offer, at: Int, availability: Availability) {
  require is_sound(offer, mine, availability)
  require 0 <= at < mine.plan.stages.size

  spec stage = mine.plan.stages[at]
  spec was = analyze(mine).legs[at + 1]
  spec now = analyze(offer.study).legs[at + 1]
  claim if stage.is_locked or (was.from == 0 and was.to == 0) {
    now.from == was.from and now.to == was.to and (stage.is_cruise() or now.ticks == was.ticks)
  }
}

// If her trip was clean, an offer gets her more ore at the availability that it was found for.
pub proof fn always_gains_ore(mine: Study, offer: Offer, availability: Availability) {
  require is_sound(offer, mine, availability) and offer.trips > trips_to_beat(mine, availability)
  claim if is_clean(mine) and analyze(mine).output(availability) is some(had) {
    analyze(offer.study).output(availability) is some(output) and output.tonnes > had.tonnes
  }
}
