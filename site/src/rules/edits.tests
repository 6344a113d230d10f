import ./helpers { plan_of }
import ./plan { ramp }

test "a new stage goes just after the part that's named, with an id of its own" {
  var plan = plan_of([ramp(5, 5), :cruise, ramp(0, 5)])
  remove(edit plan, :stage(1))
  add_after(edit plan, :stage(2), :hold(1))
  add_after(edit plan, :loading, :hold(2))
  expect plan.stages.map(stage => stage.id) == [4, 2, 1, 3]
}

test "the cruise can't be removed or replaced" {
  var plan = plan_of([:cruise])
  remove(edit plan, :stage(1))
  set_move(edit plan, 1, :hold(1))
  expect plan == plan_of([:cruise])
}

test "a full plan takes no more stages" {
  var plan = plan_of([:cruise])
  for _ in 0..30 { add_after(edit plan, :loading, :hold(1)) }
  expect plan.stages.size == 24
}

test "a nudge starts from its own part's figures, and stops at the ends of their ranges" {
  var plan = plan_of([ramp(5, 6), :hold(4), :cruise, ramp(1, 299), ramp(29, 1)])
  for part in [Part.loading, :stage(1), :stage(2), :stage(3), :stage(9), :dumping, :changeover] {
    apply(edit plan, Nudge { part, time: 1, speed: 0.5 })
  }

  apply(edit plan, Nudge { part: :stage(4), time: 2, speed: -2 })
  apply(edit plan, Nudge { part: :stage(5), time: -2, speed: 2 })
  stages = plan_of([ramp(5.5, 7), :hold(5), :cruise, ramp(0, 300), ramp(30, 0.1)]).stages
  expect plan == Plan { loading: 11, stages, dumping: 8, changeover: 4 }
}
