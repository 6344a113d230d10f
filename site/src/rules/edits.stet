// The changes that can be made to a plan or a shaft. One whose stage or zone has gone does nothing.
import ./plan { Move, Part, Plan, Ramp, Stage, StageTime, max_stages }
import ./ranges { range_of }
import ./shaft { Shaft, Zone, max_zones }
import ./units { MetersPerSecond, Seconds, SetSpeed }

pub fn move_of(plan: Plan, part: Part) -> Move? {
  plan.stages.first_where(stage => part == :stage(stage.id))?.move
}

// The cruise stays the cruise, and there's never a second.
fn set_move(edit plan: Plan, id: Int, move: Move) {
  require move is not :cruise

  plan.stages = plan.stages.map(it => if it.id == id and not it.is_cruise() {
    Stage { ..it, move }
  } else {
    it
  })
}

pub fn is_locked(plan: Plan, part: Part) -> Bool {
  plan.stages.any(stage => stage.is_locked and part == :stage(stage.id))
}

pub fn set_lock(edit plan: Plan, part: Part, is_locked: Bool) {
  plan.stages =
    plan.stages.map(it => if part == :stage(it.id) { Stage { ..it, is_locked } } else { it })
}

pub fn change_ramp(edit plan: Plan, part: Part, change: fn(edit Ramp)) {
  if part is :stage(id) and move_of(plan, part) is some(:ramp(before)) {
    var ramp = before
    change(edit ramp)
    set_move(edit plan, id, :ramp(ramp))
  }
}

pub fn set_time(edit plan: Plan, part: Part, time: StageTime) {
  match part {
    :loading => plan.loading = time
    :stage(id) if move_of(plan, part) is some(:hold(_)) => set_move(edit plan, id, :hold(time))
    :stage(_) => change_ramp(edit plan, part, ramp => ramp.time = time)
    :dumping => plan.dumping = time
    :changeover => plan.changeover = time
  }
}

fn time_of(plan: Plan, part: Part) -> Seconds? {
  match part {
    :loading => plan.loading
    :stage(_) => match try move_of(plan, part) {
      :ramp(ramp) => ramp.time
      :hold(time) => time
      :cruise => none
    }
    :dumping => plan.dumping
    :changeover => plan.changeover
  }
}

// More or less time for a part, and speed too if it's a ramp. It holds none of the part's own
// figures, so it can't bring back one that has since been changed.
pub data Nudge { part: Part, time: Seconds, speed: MetersPerSecond }

// Each figure stops at the end of its range.
pub fn apply(edit plan: Plan, nudge: Nudge) {
  time = time_of(plan, nudge.part) else return
  ticks = range_of<StageTime>.clamp((time + nudge.time).units)
  set_time(edit plan, nudge.part, Seconds.units(ticks))
  change_ramp(edit plan, nudge.part, ramp => {
    ramp.to = MetersPerSecond.units(range_of<SetSpeed>.clamp((ramp.to + nudge.speed).units))
  })
}

pub fn can_add(plan: Plan) -> Bool { plan.stages.size < max_stages }

pub fn add_after(edit plan: Plan, part: Part, move: Move) {
  require move is not :cruise

  if not can_add(plan) { return }
  at = match part {
    :loading => 0
    :stage(id) => (plan.stages.find_where(stage => stage.id == id) else return) + 1
    :dumping | :changeover => plan.stages.size
  }

  added = Stage { id: unused_id(plan.stages.map(stage => stage.id)), move }
  plan.stages = plan.stages[..at] + [added] + plan.stages[at..]
}

pub fn remove(edit plan: Plan, part: Part) {
  plan.stages = plan.stages.filter(stage => stage.is_cruise() or part != :stage(stage.id))
}

pub fn unused_id(ids: [Int]) -> Int {
  claim result >= 1 and not ids.has(result)

  var id = 1
  while ids.has(id) { id += 1 }
  id
}

// A new zone is in the middle of the shaft, and limits nothing until its speed is lowered.
pub fn add_zone(edit shaft: Shaft) {
  claim every zone in shaft.zones { (old shaft.zones).has(zone) or zone.binds == :both }

  if shaft.zones.size == max_zones { return }
  id = unused_id(shaft.zones.map(zone => zone.id))
  (from, to) = (shaft.depth.div(5, :down) * 2, shaft.depth.div(2, :down))
  shaft.zones.push(Zone { id, name: "New zone", from, to, limit: shaft.top_speed, binds: :both })
}

pub fn change_zone(edit shaft: Shaft, id: Int, change: fn(edit Zone)) {
  var zones: List<Zone> = shaft.zones
  if edit zones.first_where(zone => zone.id == id) is some(zone) { change(edit zone) }
  shaft.zones = zones
}

pub fn remove_zone(edit shaft: Shaft, id: Int) { shaft.zones.retain(zone => zone.id != id) }
