import ./helpers { roomy_trip }
import ./plan { Pause, Stage, StageTime, ramp }
import ./retiming { Entry }

fn braking(time: StageTime, easing: Pause = 0) -> Stages { roomy_trip(time, easing).plan.stages }

test "a trip isn't clean if it's refused, or has any one of the four warnings" {
  var study = roomy_trip()
  expect clean_trips(study, 100) == 26
  match each(0..5) {
    0 => study.shaft.top_speed = 9.99
    1 => study.hoist.rated_pull = 300
    2 => study.hoist.peak_pull = 524
    3 => study.hoist.allowed_bounce = 100
    else => study.hoist.allowed_acceleration = 0.99
  }

  expect clean_trips(study, 100) is none
}

test "a needless change is put back, and the rest are listed" {
  offers = choose_offers(roomy_trip(), [braking(12, easing: 1)], 100)
  changes = [Change { entry: Entry { at: 2, field: :time }, before: 200, after: 120 }]
  expect offers == [Offer { study: roomy_trip(12), trips: 27, changes }]
}

test "a proposal isn't offered if it breaks a lock, isn't clean or gains no whole trip" {
  var unlocked: List<Stage> = braking(12)
  unlocked[0].move = ramp(10, 9)
  proposals: List<Stages> = [unlocked, braking(8.3), braking(16.7)]
  expect choose_offers(roomy_trip(), proposals, 100) == []
  expect quickest_cycle(roomy_trip(), proposals) == 1334
}

test "a clean trip is offered the fewest extra trips and the most, and another just the most" {
  var study = roomy_trip()
  study.hoist.allowed_acceleration = 3
  proposals = [braking(7), braking(16), braking(12)]
  expect choose_offers(study, proposals, 100).map(offer => offer.trips) == [27, 28]
  expect choose_offers(study, proposals[1..], 100).map(offer => offer.trips) == [27]

  study.plan.stages = braking(1)
  expect choose_offers(study, proposals, 100).map(offer => offer.trips) == [28]
  expect choose_offers(study, [braking(20)], 100).map(offer => offer.trips) == [26]
}
