// Finds the seconds: first the quickest clean trip, and then the least change that's as good.
import ./annealing { Candidate, anneal }
import ./offers {
  Offer, choose_offers, clean_trips, is_clean, is_sound, quickest_cycle, trips_to_beat,
}
import ./output { Availability, available_ticks }
import ./plan { Stage, Stages }
import ./retiming { Entry, free_entries, with_value }
import ./study { Study }
import ./trip { planned_cycle }

// `quickest` is the shortest clean cycle that was found, in ticks.
pub data Findings { offers: List<Offer>, quickest: Int? }

// Here and throughout the search, `original` is the study as she entered it.
export fn search(original: Study, availability: Availability) -> Findings {
  claim every offer in result.offers {
    is_sound(offer, original, availability) and offer.trips > trips_to_beat(original, availability)
  }

  claim result.offers.size <= if is_clean(original) { 2 } else { 1 }
  claim if result.offers.size == 2 { result.offers[0].trips < result.offers[1].trips }
  claim if is_clean(original) {
    result.quickest is some(cycle) and cycle <= planned_cycle(original.plan, original.shaft.depth)
  }

  proposals = propose(original, availability)
  Findings {
    offers: choose_offers(original, proposals, availability),
    quickest: quickest_cycle(original, proposals),
  }
}

fn propose(original: Study, availability: Availability) -> List<Stages> {
  quickest = find_quickest(original)
  if quickest.excess > 0.0 { return [] }

  available = available_ticks(availability)
  most = available / quickest.cycle
  goals: List<Int> = match clean_trips(original, availability) {
    some(own) if most <= own => []
    some(own) if most > own + 1 => [own + 1, most]
    else => [most]
  }

  goals.map(
    trips => anneal(original, quickest.stages, :least_change(trips, available), seed: 5).stages
  ) + [quickest.stages]
}

// A strict walk soon gets to something clean, and a lax one can cross to something better.
fn find_quickest(original: Study) -> Candidate {
  start = brought_to_rest(original.plan.stages)
  var best = anneal(original, start, :quickest, seed: 1, strictness: 10.0)
  for (seed, strictness) in [(2, 0.3), (3, 0.1)] {
    found = anneal(original, start, :quickest, seed, strictness)
    if found.rank() < best.rank() { best = found }
  }

  anneal(original, best.stages, :quickest, seed: 4)
}

// A trip has to end at rest, and no tweak sets a speed to 0.
fn brought_to_rest(stages: Stages) -> Stages {
  at = stages.find_last_where(stage => stage.move is :ramp(_)) else return stages
  if not free_entries(stages).has(Entry { at, field: :speed }) { return stages }
  var stopped: List<Stage> = stages
  stopped[at].move = with_value(stages[at].move, :speed, 0)
  stopped
}
