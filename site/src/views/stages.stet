// The list of stops and stages, with a field for each figure that can be changed.
import icons { Icon }
import extra/sortable { Sortable }
import widgets/menus { Menu, MenuItem }
import ../rules/edits
import ../rules/legs { Leg, steady_phase }
import ../rules/plan { Move, Part, Pause, Ramp, StageTime }
import ../rules/ranges { range_of }
import ../rules/strain { acceleration_gauge }
import ../rules/units {
  Seconds, SetSpeed, in_meters, in_meters_per_second, length_of, set_speed_of,
}
import ../state/draft
import ./format
import ./number_field { NumberField }

pub view Stages() {
  live legs = draft.analysis.legs

  <div class="headings" aria-hidden="true">
    <span>"Speed" <small>"m/s"</small></span>
    <span>"Time" <small>"s"</small></span>
    <span>"Easing" <small>"s"</small></span>
  </div>
  <div class="fixed"><Row leg={@legs[0]}/></div>
  <Sortable
    items={@legs.filter(leg => leg.part is :stage(_))}
    id={leg => leg.part}
    name={leg => leg.title()}
    label="Stages"
    by_handle_only
    class="stages"
    on.move={reorder(value)}
  >
    view row(leg) { <Row leg={leg}/> }
  </Sortable>
  for leg in @legs[@legs.size - 2..] {
    <div class="fixed"><Row leg={leg}/></div>
  }
  <p class="hint">
    "Easing softens both ends of a change of speed, and costs no time. A stage's menu can match it to the rope."
  </p>
}

fn reorder(move: sortable.Move<Part>) {
  draft.change(it => {
    var stages = it.plan.stages
    move.apply(edit stages, stage => Part.stage(stage.id))
    it.plan.stages = stages
  })
}

view Row(leg: Leg) {
  live is_speeding = leg.part is :stage(id) and draft.analysis.too_fast.has(id)
  live is_too_steep = acceleration_gauge(leg, draft.current.hoist).is_over()
  live is_locked = edits.is_locked(draft.current.plan, leg.part)

  <div
    class="leg phase-{leg.phase.name}"
    class.steep={@is_too_steep}
    class.speeding={@is_speeding}
    class.locked={@is_locked}
  >
    <div class="title">
      <strong>{leg.title()}</strong>
      <small>
        if @is_speeding { "too fast" } else { {whereabouts(leg)} }
      </small>
    </div>
    <Fields leg={leg}/>
    if leg.part is :stage(_) { <Lock leg={leg} is_locked={@is_locked}/> }
    if leg.part is :loading | :stage(_) { <Actions leg={leg}/> }
    if edits.move_of(draft.current.plan, leg.part) is some(:ramp(ramp)) {
      <small class="steepest">
        if @is_too_steep { "too steep: " } else { "steepest " }
        "{leg.acceleration} m/s²"
      </small>
      if ramp.easing_ticks() < ramp.easing.units {
        <small class="remark warning">
          "Only {format.seconds(ramp.easing_ticks())} of easing fits at each end."
        </small>
      }
    }
  </div>
}

fn whereabouts(leg: Leg) -> Text {
  if leg.part is :changeover { return "until the next load" }
  pocket = length_of(draft.current.shaft.depth)
  if leg.bottom == leg.top { return "at {format.meters(pocket - leg.top)}" }
  "{format.short(in_meters(pocket - leg.bottom), 1)} → {format.meters(pocket - leg.top)}"
}

view Fields(leg: Leg) {
  live plan = draft.current.plan

  match edits.move_of(@plan, leg.part) {
    some(:ramp(ramp)) => <RampFields leg={leg} ramp={ramp}/>
    some(:hold(time)) => {
      <HeldSpeed leg={leg}/>
      <TimeField leg={leg} time={time}/>
    }
    some(:cruise) => {
      <HeldSpeed leg={leg}/>
      <span class="time fitted">"{Seconds.units(leg.ticks)}"</span>
      <small class="note">
        if leg.ticks > 0 { "fits the shaft" } else if leg.to == 0 { "no speed" } else { "no room" }
      </small>
    }
    none if leg.part is :changeover => <NumberField
      range={range_of<Pause>}
      class="time"
      aria-label="{leg.title()} time"
      value={@plan.changeover}
      on.change={draft.change(it => it.plan.changeover = value)}
    />
    none => <TimeField leg={leg} time={Seconds.units(leg.ticks)}/>
  }
}

view HeldSpeed(leg: Leg) {
  <span class="speed">{in_meters_per_second(leg.to).to_fixed(2)}</span>
}

view TimeField(leg: Leg, time: StageTime) {
  <NumberField
    range={range_of<StageTime>}
    class="time"
    aria-label="{leg.title()} time"
    value={time}
    on.change={draft.change(it => edits.set_time(edit it.plan, leg.part, value))}
  />
}

view RampFields(leg: Leg, ramp: Ramp) {
  <NumberField
    range={range_of<SetSpeed>}
    class="speed"
    aria-label="{leg.title()} speed"
    value={ramp.to}
    on.change={draft.change_ramp(leg.part, it => it.to = value)}
  />
  <TimeField leg={leg} time={ramp.time}/>
  <NumberField
    range={range_of<Pause>}
    class="easing"
    aria-label="{leg.title()} easing"
    value={ramp.easing}
    on.change={draft.change_ramp(leg.part, it => it.easing = value)}
  />
}

view Lock(leg: Leg, is_locked: Bool) {
  <button
    class="lock ghost icon small"
    aria-label="Lock {leg.title()}"
    aria-pressed={is_locked}
    data-tip={
      if is_locked { "Locked: a search keeps it" } else { "Lock, so that a search keeps it" }
    }
    on.click={draft.change(it => edits.set_lock(edit it.plan, leg.part, not is_locked))}
  >
    <Icon name={if is_locked { icons.lock } else { icons.lock_open }}/>
  </button>
}

view Actions(leg: Leg) {
  live move = edits.move_of(draft.current.plan, leg.part)
  live is_full = not edits.can_add(draft.current.plan)

  fn add(added: Move) {
    part = leg.part
    draft.change(it => edits.add_after(edit it.plan, part, added))
  }

  <Menu class="actions ghost icon small" aria-label="More for {leg.title()}">
    view label() { <Icon name={icons.ellipsis_vertical}/> }
    if @move is some(:ramp(_)) {
      period = draft.current.rising_rope_period(leg)
      <MenuItem on.click={draft.change_ramp(leg.part, it => it.easing = period)}>
        "Ease for one swing of the rope ({period} s)"
      </MenuItem>
    }
    <MenuItem disabled={@is_full} on.click={add(:ramp(Ramp { to: set_speed_of(leg.to), time: 2 }))}>
      "Add a change of speed below"
    </MenuItem>
    <MenuItem disabled={@is_full} on.click={add(:hold(2))}>
      "Add a {steady_phase(leg.to).name} below"
    </MenuItem>
    if @move is some(:ramp(_) | :hold(_)) {
      <MenuItem on.click={draft.change(it => edits.remove(edit it.plan, leg.part))}>
        "Remove"
      </MenuItem>
    }
  </Menu>
}
