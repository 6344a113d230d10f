// Random changes to a trip's stages, for a search to try. One entry alone is usually too little or
// is refused, so a tweak often brings others along.
import random { Rng }
import ./plan { Stage }
import ./retiming { Entry, speed_into, value_of, with_value }
import ./study { Study }
import ./units { ShaftDepth, length_of, speed_of }

// Only the `free` entries are changed. `return_share` is how often one goes back to her own value.
pub data Tweaker { original: Study, free: List<Entry>, return_share: F64 } where free.size > 0

pub fn Tweaker.tweak(self, before: [Stage], edit rng: Rng) -> List<Stage> {
  var stages: List<Stage> = before, chosen = List<Entry>()
  while chosen.is_empty() or rng.chance(0.25) {
    entry = @free[rng.below(@free.size)]
    set(edit stages, entry, @new_value(stages, entry, edit rng))
    chosen.push(entry)
  }

  times = @free.filter(entry => entry.field == :time and not chosen.has(entry))
  holds = times.filter(entry => before[entry.at].move is :hold(_))
  if rng.chance(0.6) { keep_accelerations(edit stages, before, times) }
  if rng.chance(0.6) { keep_places(edit stages, before, holds) }
  if rng.choice(holds) is some(hold) { fill_shaft(edit stages, hold, @original.shaft.depth) }

  // An easing that's offered has to fit its stage.
  for entry in @free {
    if entry.field != :easing or get(stages, entry) == get(@original.plan.stages, entry) {
      continue
    }

    set(edit stages, entry, min(get(stages, entry), time_of(stages, entry.at) / 2))
  }

  stages
}

fn Tweaker.new_value(self, stages: [Stage], entry: Entry, edit rng: Rng) -> Int {
  if rng.chance(@return_share) { return get(@original.plan.stages, entry) }

  // The best speed is often just at a limit.
  if entry.field == :speed and rng.chance(0.2) {
    limits = @original.shaft.limits()
    return limits[rng.below(limits.size)].speed().units
  }

  // Bounce dips wherever the easing matches the rope, and small steps wouldn't get from dip to dip.
  if entry.field == :easing and rng.chance(0.15) {
    return rng.between(0, time_of(stages, entry.at) / 2)
  }

  // Steps of each order of size are as likely.
  value = get(stages, entry)
  step = F64(value / 2 + 10).pow(rng.float()).to_int_clamped()
  if rng.chance(0.5) { value + step } else { value - step }
}

fn get(stages: [Stage], entry: Entry) -> Int {
  value_of(stages[entry.at].move, entry.field) else panic("a free entry has a value")
}

// A value stops at the end of its range. A speed stays above 0, or a hold would become a wait.
fn set(edit stages: List<Stage>, entry: Entry, value: Int) {
  least = if entry.field == :speed { 1 } else { entry.field.range.least }
  stages[entry.at].move =
    with_value(stages[entry.at].move, entry.field, value.clamp(least, entry.field.range.most))
}

fn time_of(stages: [Stage], at: Int) -> Int { get(stages, Entry { at, field: :time }) }

fn change_of_speed(stages: [Stage], at: Int) -> Int {
  (speed_into(stages, at + 1) - speed_into(stages, at)).units.abs()
}

fn length_per_tick(stages: [Stage], at: Int) -> Int {
  speed_of(speed_into(stages, at)) + speed_of(speed_into(stages, at + 1))
}

// The cruise has no length of its own.
fn length_at(stages: [Stage], at: Int) -> Int {
  if stages[at].is_cruise() { 0 } else { length_per_tick(stages, at) * time_of(stages, at) }
}

fn cruise_at(stages: [Stage]) -> Int {
  stages.find_where(stage => stage.is_cruise()) else panic("a plan has a cruise")
}

// Retimes each ramp whose speeds or easing have changed, so that it's as steep as it was.
fn keep_accelerations(edit stages: List<Stage>, before: [Stage], times: [Entry]) {
  for entry in times {
    :ramp(was) = before[entry.at].move else continue
    (had, change) = (change_of_speed(before, entry.at), change_of_speed(stages, entry.at))
    easing = get(stages, Entry { ..entry, field: :easing })
    if had == 0 or (change == had and easing == was.easing.units) { continue }

    steady = (change * (was.time.units - was.easing_ticks())).ceil_div(had)
    set(edit stages, entry, steady + min(easing, steady))
  }
}

// Retimes each hold so that its end nearer the cruise stays at its depth, as at the edge of a zone.
fn keep_places(edit stages: List<Stage>, before: [Stage], holds: [Entry]) {
  cruise = cruise_at(before)
  from_pocket = List.filled_by(cruise, i => i)
  from_top = List.filled_by(before.size - 1 - cruise, i => before.size - 1 - i)
  for towards_cruise in [from_pocket, from_top] {
    var gained = 0
    for at in towards_cruise {
      entry = Entry { at, field: :time }
      if holds.has(entry) {
        shorten(edit stages, entry, gained + length_at(stages, at) - length_at(before, at))
      }

      gained += length_at(stages, at) - length_at(before, at)
    }
  }
}

// A cruise with no speed can't fill the shaft, so a hold has to.
fn fill_shaft(edit stages: List<Stage>, hold: Entry, depth: ShaftDepth) {
  if speed_into(stages, cruise_at(stages)) > 0 { return }
  length = List.filled_by(stages.size, at => length_at(stages, at)).sum()
  shorten(edit stages, hold, length - length_of(depth))
}

// Takes off as many whole ticks as fit in this length, which may be negative.
fn shorten(edit stages: List<Stage>, hold: Entry, length: Int) {
  set(edit stages, hold, get(stages, hold) - length.floor_div(length_per_tick(stages, hold.at)))
}
