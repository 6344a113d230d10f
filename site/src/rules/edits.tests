import ./helpers { plan_of }
import ./plan { ramp }

test "a new stage goes just after the part that's named, with an id of its own" {
  var plan = plan_of([ramp(5, 5), :cruise, ramp(0, 5)])
  remove(edit plan, :stage(1))
  add_after(edit plan, :stage(2), :hold(1))
  add_after(edit plan, :loading, :hold(2))
  expect plan.stages.map(stage => stage.id) == [4, 2, 1, 3]
}

test "the cruise can't be removed or replaced" {
  var plan = plan_of([:cruise])
  remove(edit plan, :stage(1))
  set_move(edit plan, 1, :hold(1))
  expect plan == plan_of([:cruise])
}

test "a full plan takes no more stages" {
  var plan = plan_of([:cruise])
  for _ in 0..30 { add_after(edit plan, :loading, :hold(1)) }
  expect plan.stages.size == 24
}
