// What a search may change in a plan's stages, and what it has changed.
import ./motion { speed_after }
import ./plan { Move, Pause, Ramp, Stage, StageTime, Stages }
import ./ranges { Range, range_of }
import ./units { MetersPerSecond, Seconds, SetSpeed, speed_of }

// `range` is what can be typed in the field.
pub table Field | unit: Str | range: Range {
  speed         | "m/s"     | range_of<SetSpeed>
  time          | "s"       | range_of<StageTime>
  easing        | "s"       | range_of<Pause>
}

// One field of the stage at this position.
pub data Entry { at: Int, field: Field }

// This is in the field's smallest step, and is none if the move has no such field.
pub fn value_of(move: Move, field: Field) -> Int? {
  match move {
    :ramp(ramp) => match field {
      :speed => ramp.to.units
      :time => ramp.time.units
      :easing => ramp.easing.units
    }
    :hold(time) if field == :time => time.units
    else => none
  }
}

pub fn with_value(move: Move, field: Field, value: Int) -> Move {
  require value_of(move, field) is not none and field.range.least <= value <= field.range.most
  claim every other: Field {
    value_of(result, other) == if other == field { some(value) } else { value_of(move, other) }
  }

  :ramp(ramp) = move else return :hold(Seconds.units(value))
  match field {
    :speed => :ramp(Ramp { ..ramp, to: MetersPerSecond.units(value) })
    :time => :ramp(Ramp { ..ramp, time: Seconds.units(value) })
    :easing => :ramp(Ramp { ..ramp, easing: Seconds.units(value) })
  }
}

// The speed at which the stage at this position starts, and the one before it ends.
pub fn speed_into(stages: [Stage], at: Int) -> SetSpeed {
  require 0 <= at <= stages.size
  claim speed_of(result) == speed_after(stages[..at])

  var speed: SetSpeed = 0
  for i in 0..at {
    if stages[i].move is :ramp(ramp) { speed = ramp.to }
  }

  speed
}

// They're the same stages, in the same order. One that's locked or is a wait keeps its entries and
// the speeds at both its ends, and a speed of 0 stays 0.
pub spec fn keeps_what_it_must(original: [Stage], other: [Stage]) -> Bool {
  original.size == other.size and every at in 0..original.size {
    (from, to) = (speed_after(original[..at]), speed_after(original[..at + 1]))
    keeps_ends = speed_after(other[..at]) == from and speed_after(other[..at + 1]) == to
    other[at].id == original[at].id
      and other[at].is_locked == original[at].is_locked
      and (other[at].move is :ramp(_)) == (original[at].move is :ramp(_))
      and (other[at].move is :hold(_)) == (original[at].move is :hold(_))
      and (if original[at].is_locked or from + to == 0 { other[at] == original[at] and keeps_ends })
      and (if to == 0 { speed_after(other[..at + 1]) == 0 })
  }
}

pub fn is_retiming(original: [Stage], other: [Stage]) -> Bool {
  claim result == keeps_what_it_must(original, other)

  if original.size != other.size { return false }
  for at, stage in original {
    if not is_same_stage(stage, other[at]) { return false }
    if is_fixed(original, at) and stage.move != other[at].move { return false }
    if is_fixed(original, at) and speed_into(original, at) != speed_into(other, at) { return false }
    if speed_into(original, at + 1) == 0 and speed_into(other, at + 1) != 0 { return false }
  }

  true
}

fn is_same_stage(stage: Stage, other: Stage) -> Bool {
  is_same_kind = match stage.move {
    :ramp(_) => other.move is :ramp(_)
    :hold(_) => other.move is :hold(_)
    :cruise => other.move is :cruise
  }

  is_same_kind and stage.id == other.id and stage.is_locked == other.is_locked
}

// A change of speed from 0 to 0 is a wait too.
fn is_fixed(stages: [Stage], at: Int) -> Bool {
  stages[at].is_locked or (speed_into(stages, at) == 0 and speed_into(stages, at + 1) == 0)
}

// The entries that a search may change.
pub fn free_entries(stages: [Stage]) -> List<Entry> {
  var entries = List<Entry>()
  for at, stage in stages {
    if is_fixed(stages, at) { continue }
    for field in Field.all {
      value = value_of(stage.move, field) else continue
      if field == :speed and (value == 0 or leads_into_a_lock(stages, at)) { continue }
      entries.push(Entry { at, field })
    }
  }

  entries
}

// A ramp's speed lasts until the start of the next ramp.
fn leads_into_a_lock(stages: [Stage], at: Int) -> Bool {
  stages[at + 1..].first_where(stage => stage.is_locked or stage.move is :ramp(_))?.is_locked
    == true
}

// The values are in the field's smallest step.
pub data Change { key entry: Entry, before: Int, after: Int }

// These are all the entries that differ, with both their values, and no others.
pub spec fn lists_changes(changes: [Change], original: [Stage], other: [Stage]) -> Bool {
  every change: Change {
    (at, field) = (change.entry.at, change.entry.field)
    changes.has(change)
      == (0 <= at < min(original.size, other.size)
        and value_of(original[at].move, field) == change.before
        and value_of(other[at].move, field) == change.after
        and change.before != change.after)
  }
}

pub fn changes_between(original: [Stage], other: [Stage]) -> List<Change> {
  require original.size == other.size
  claim lists_changes(result, original, other)

  var changes = List<Change>()
  for at, stage in original {
    for field in Field.all {
      before = value_of(stage.move, field) else continue
      after = value_of(other[at].move, field) else continue
      if before != after {
        changes.push(Change { entry: Entry { at, field }, before, after })
      }
    }
  }

  changes
}

pub fn put_back(stages: Stages, change: Change) -> Stages {
  claim result.size == stages.size
  claim every at, stage in stages {
    result[at]
      == if at == change.entry.at {
        Stage { ..stage, move: with_value(stage.move, change.entry.field, change.before) }
      } else {
        stage
      }
  }

  (at, field) = (change.entry.at, change.entry.field)
  var restored: List<Stage> = copy stages
  restored[at].move = with_value(stages[at].move, field, change.before)
  restored
}

// Putting back an entry never breaks a lock, even one on a later stage.
pub proof fn putting_back_keeps(original: Stages, other: Stages, change: Change) {
  require keeps_what_it_must(original, other) and 0 <= change.entry.at < original.size
  require value_of(original[change.entry.at].move, change.entry.field) == change.before
  claim keeps_what_it_must(original, put_back(other, change))

  restored = put_back(other, change)
  prove every at in 0..=original.size { has_either_speed(restored, original, other, at) } by {
    speeds_come_from_either(restored, original, other, at)
  }
}

spec fn has_either_speed(mixed: [Stage], original: [Stage], other: [Stage], at: Int) -> Bool {
  require 0 <= at <= mixed.size and mixed.size == original.size and mixed.size == other.size

  speed = speed_after(mixed[..at])
  speed == speed_after(original[..at]) or speed == speed_after(other[..at])
}

proof fn speeds_come_from_either(mixed: [Stage], original: [Stage], other: [Stage], at: Int) {
  require 0 <= at <= mixed.size and mixed.size == original.size and mixed.size == other.size
  require every i, stage in mixed {
    (speed, original_speed, other_speed) = (
      value_of(stage.move, :speed),
      value_of(original[i].move, :speed),
      value_of(other[i].move, :speed),
    )
    (original_speed is none) == (other_speed is none)
      and (speed == original_speed or speed == other_speed)
  }

  claim has_either_speed(mixed, original, other, at)

  if at > 0 { speeds_come_from_either(mixed, original, other, at - 1) }
}
