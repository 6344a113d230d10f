import ./example
import ./plan { numbered, ramp }

fn free_fields(stages: [Stage]) -> List<Text> {
  free_entries(stages).map(entry => "{entry.at + 2} {entry.field.name}")
}

test "a locked creep fixes the speed that leads into it, and so does a locked cruise" {
  var stages: List<Stage> = example.today.plan.stages
  for at in [5, 9] { stages[at].is_locked = true }
  fixed = free_fields(example.today.plan.stages).filter(name => not free_fields(stages).has(name))
  expect fixed == ["6 speed", "10 speed", "11 time"]
}

test "a locked change of speed fixes the speed before it, even across a hold" {
  var stages: List<Stage> = numbered([ramp(1, 2), :hold(3), ramp(9, 9), :cruise, ramp(0, 9)])
  stages[2].is_locked = true
  expect free_fields(stages) == ["2 time", "2 easing", "3 time", "6 time", "6 easing"]
}

test "no wait is free, whether it's a hold or a change from 0 to 0" {
  stages = numbered([:hold(1), ramp(0, 2), ramp(9, 9), :cruise, ramp(0, 9), :hold(4)])
  expect free_fields(stages) == ["4 speed", "4 time", "4 easing", "6 time", "6 easing"]
}

type Shape = stop | slow | fast | steady

test "changing one entry is a retiming just when that entry is free, and can be put back" (
  shapes: List<(Shape, Bool)>,
) {
  var stages = [Stage { id: 0, move: :cruise }] + List<Stage>()
  for i, (shape, is_locked) in shapes[..min(shapes.size, 8)] {
    move = match shape {
      :stop => ramp(0, 4)
      :slow => ramp(1, 4, easing: 1)
      :fast => ramp(9, 4)
      :steady => Move.hold(4)
    }

    stages.insert(i % 3, Stage { id: i + 1, move, is_locked })
  }

  for at, stage in stages {
    for field in Field.all {
      before = value_of(stage.move, field) else continue
      var other = copy stages
      other[at].move = with_value(stage.move, field, before + 1)
      change = Change { entry: Entry { at, field }, before, after: before + 1 }
      expect is_retiming(stages, other) == free_entries(stages).has(change.entry)
      expect changes_between(stages, other) == [change] and put_back(other, change) == stages
    }
  }
}
