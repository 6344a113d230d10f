import ./edits
import ./example
import ./helpers { roomy_trip }
import ./plan { Move, numbered, ramp }
import ./retiming { Change, Field, is_retiming, value_of }
import ./rope_model { keeps_both_skips_steady }
import ./study { analyze }

// Checks each offer by the slow model of the ropes, and as she would, by the verdict and by typing
// each old value back.
fn trips_offered(original: Study, availability: Availability = 100) -> List<Int> {
  search(original, availability).offers.map(offer => {
    expect clean_trips(offer.study, availability) == offer.trips
    expect keeps_both_skips_steady(offer.study)
    var restored: List<Stage> = offer.study.plan.stages
    for change in offer.changes {
      (at, field) = (change.entry.at, change.entry.field)
      restored[at].move = with_value(restored[at].move, field, change.before)

      var without = copy offer.study, stages: List<Stage> = offer.study.plan.stages
      stages[at].move = with_value(stages[at].move, field, change.before)
      without.plan.stages = stages
      expect (clean_trips(without, availability) else -1) < offer.trips
    }

    var undone = copy offer.study
    undone.plan.stages = restored
    expect undone == original
    offer.trips
  })
}

test "Today gains one trip, or at least two" {
  set_time_limit(120s)
  expect trips_offered(example.today) is [25, most] and most >= 26
}

test "Tuned to the rope gains a trip" {
  set_time_limit(120s)
  expect trips_offered(example.first_shelf.versions[1].study).max() is some(most) and most >= 26
}

// This notices any change to what's offered. Each change is a stage's place, a field and its new
// value.
test "at 100%, the examples' offers stay the same" {
  set_time_limit(120s)
  offered = example.first_shelf.versions.flat_map(version => search(version.study, 100).offers)
  expect offered.map(offer => offer.trips) == [25, 26, 26, 27]
  expect offered.map(offer => offer.changes.map(it => (it.entry.at, it.entry.field, it.after))) == [
    [(0, :speed, 68), (1, :time, 62)],
    [
      (0, :speed, 98), (1, :time, 40), (2, :time, 129), (8, :speed, 100), (8, :time, 128),
      (9, :time, 42),
    ],
    [
      (2, :time, 132), (2, :easing, 4), (3, :time, 224), (4, :speed, 1588), (4, :time, 75),
      (9, :time, 41),
    ],
    [(4, :time, 67), (6, :time, 53)],
  ]
}

test "Today gains a trip with its cruise and its last creep locked, and keeps them" {
  set_time_limit(120s)
  var original = copy example.today
  for id in [6, 10] { edits.set_lock(edit original.plan, :stage(id), true) }
  offers = search(original, 100).offers
  expect offers[0].trips == 25
  for offer in offers {
    stages = offer.study.plan.stages
    expect value_of(stages[4].move, :speed) == 1400 and value_of(stages[8].move, :speed) == 80
    expect stages[9].move == :hold(6)
  }
}

test "a trip that's refused or warned of gets one offer" {
  set_time_limit(120s)
  var original = copy example.today
  match each("too fast", "flat out", "overshoots") {
    "too fast" => edits.set_time(edit original.plan, :stage(3), 10)
    "flat out" => original = example.first_shelf.versions[2].study
    else => edits.set_time(edit original.plan, :stage(4), 80)
  }

  expect trips_offered(original) is [most] and most >= 26
}

test "the most is offered for a trip that isn't clean, even if it's fewer than it has" {
  var original = roomy_trip(braking: 2)
  expect analyze(original).output(100)?.trips == 28 and trips_offered(original) == [27]
}

test "the roomy trip gains one trip by its braking's time alone" {
  expect search(roomy_trip(), 100).offers is [offer]
    and offer.trips == 27
    and offer.changes is [Change { entry: Entry { at: 2, field: :time }, after, .. }]
    and 84 <= after <= 166
}

test "a hundredth of a m/s² decides whether the roomy trip can gain two" {
  var original = roomy_trip()
  original.hoist.allowed_acceleration = 1.43
  expect search(original, 100).offers is [fewest, most]
    and (fewest.trips, most.trips) == (27, 28)
    and most.changes == [Change { entry: Entry { at: 2, field: :time }, before: 200, after: 70 }]

  original.hoist.allowed_acceleration = 1.42
  expect trips_offered(original) == [27]
}

test "a quicker cycle that gains no trip is reported, and isn't offered" {
  var original = roomy_trip(braking: 16.6)
  expect search(original, 100) == Findings { offers: [], quickest: 1292 }
  edits.set_lock(edit original.plan, :stage(3), true)
  expect search(original, 100) == Findings { offers: [], quickest: 1333 }
}

test "a motor that can't lift the ore gets no offer" {
  set_time_limit(120s)
  var original = copy example.today
  original.hoist.peak_pull = 300
  expect search(original, 100) == Findings { offers: [], quickest: none }
}

fn roomy_with(moves: [Move]) -> Study {
  var study = roomy_trip()
  study.plan.stages = numbered(moves)
  study
}

test "a trip that doesn't stop is brought to rest, unless a lock keeps its last speed" {
  set_time_limit(120s)
  var original = roomy_with([ramp(10, 10), :cruise, ramp(1, 20)])
  expect trips_offered(original) == [37]
  edits.set_lock(edit original.plan, :stage(3), true)
  expect trips_offered(original) == []
}

test "a trip whose cruise is at rest can gain trips, though its other stages must fill the shaft" {
  set_time_limit(120s)
  expect trips_offered(roomy_with([ramp(10, 10), :hold(85), ramp(0, 20), :cruise])) is [27, _]
}

test "waits are left as they are, and so is a stop on the way" {
  set_time_limit(120s)
  original =
    roomy_with([:hold(5), ramp(2, 9), ramp(0, 9), ramp(0, 7), ramp(10, 10), :cruise, ramp(0, 20)])
  offers = search(original, 100).offers
  expect offers.size == 2
  for offer in offers {
    stages = offer.study.plan.stages
    expect [stages[0].move, stages[3].move] == [:hold(5), ramp(0, 7)]
    expect value_of(stages[2].move, :speed) == 0
  }
}

test "the stages' ids have no say in the offers" {
  var renumbered = roomy_trip()
  renumbered.plan.stages = renumbered.plan.stages.map(stage => Stage { ..stage, id: 9 - stage.id })
  expect search(renumbered, 100).offers.map(it => it.changes)
    == search(roomy_trip(), 100).offers.map(it => it.changes)
}

// Today makes 18 trips in 2700 s, and so does the 144.0 s trip that it's offered at 100%.
test "at 75%, Today is offered more trips in the available time" {
  set_time_limit(120s)
  expect trips_offered(example.today, availability: 75) is [19, ..]
}

// The roomy trip can come down from 135.0 s to 129.2 s. At 50%, 14 trips need 128.5 s, and at 74%,
// 20 need 133.2 s.
test "the availability decides whether a quicker cycle is offered, and how much quicker" {
  expect search(roomy_trip(), 50) == Findings { offers: [], quickest: 1292 }
  expect search(roomy_trip(), 74).offers is [offer]
    and offer.trips == 20
    and offer.changes == [Change { entry: Entry { at: 2, field: :time }, before: 200, after: 164 }]
}

test "at any availability, the roomy trip is offered the extra trips that its braking can gain" {
  set_time_limit(120s)
  availability = each(10, 11, 15, 37, 63, 99)
  (own, most) = (360 * availability / 1350, 360 * availability / 1292)
  expect trips_offered(roomy_trip(), availability) == if most > own { [most] } else { [] }
}

// With these stops, the roomy trip takes 361.0 s, and can come down to 355.2 s. At 10%, there
// are 360.
test "a clean trip that fits no whole trip can be offered its first" {
  set_time_limit(120s)
  var original = roomy_trip()
  original.plan.changeover = 226
  expect clean_trips(original, 10) == 0 and trips_offered(original, availability: 10) == [1]
  original.plan.changeover = 240
  expect trips_offered(original, availability: 10) == []
}

test "a trip that isn't clean is offered one that is, even if that fits no whole trip" {
  set_time_limit(120s)
  var original = roomy_trip(braking: 2)
  original.plan.changeover = 240
  expect trips_offered(original, availability: 10) == [0]
}
