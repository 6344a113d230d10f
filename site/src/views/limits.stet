// The fields for the shaft's depth and its speed limits.
import icons { Icon }
import ../rules/edits
import ../rules/ranges { range_of }
import ../rules/shaft { Binding, SpeedLimit, Zone, max_zones }
import ../rules/units { Depth, ShaftDepth }
import ../state/draft
import ./number_field { LabeledField, NumberField }

pub view Limits() {
  live shaft = draft.current.shaft

  <div class="field-pairs">
    <LabeledField
      label="Loading pocket's depth, m"
      range={range_of<ShaftDepth>}
      value={@shaft.depth}
      on.change={draft.change(it => it.shaft.depth = value)}
    />
    <LabeledField
      label="Top speed, m/s"
      range={range_of<SpeedLimit>}
      value={@shaft.top_speed}
      on.change={draft.change(it => it.shaft.top_speed = value)}
    />
  </div>
  <h2>"Slow zones"</h2>
  <p class="hint">
    "Depths are below the dumping level. A zone stays at its depths however the trip is retimed, and even if the pocket is moved."
  </p>
  if @shaft.zones.is_empty() {
    <p class="hint">"There are none, so only the top speed applies."</p>
  } else {
    <div class="headings" aria-hidden="true">
      <span>"Name"</span><span>"From, m"</span><span>"To, m"</span><span>"Limit, m/s"</span>
    </div>
  }
  <ul tabindex="-1">
    for i, zone in @shaft.zones { <ZoneRow zone={zone} label="Zone {i + 1}"/> }
  </ul>
  <button
    disabled={@shaft.zones.size == max_zones}
    on.click={draft.change(it => edits.add_zone(edit it.shaft))}
  >
    <Icon name={icons.plus}/>"Add a zone"
  </button>
}

view ZoneRow(zone: Zone, label: Str) {
  fn change(make_change: pure fn(edit Zone)) {
    id = zone.id
    draft.change(it => edits.change_zone(edit it.shaft, id, make_change))
  }

  <li class="zone-row" class.broken={draft.analysis.breaks(:zone(zone))}>
    <input
      aria-label="{label} name"
      maxlength="40"
      value={zone.name}
      on.change={if not value.is_blank() { change(it => it.name = value.trim()) }}
    />
    <NumberField
      range={range_of<Depth>}
      aria-label="{label} from"
      value={zone.from}
      on.change={change(it => it.from = value)}
    />
    <NumberField
      range={range_of<Depth>}
      aria-label="{label} to"
      value={zone.to}
      on.change={change(it => it.to = value)}
    />
    <NumberField
      range={range_of<SpeedLimit>}
      aria-label="{label} limit"
      value={zone.limit}
      on.change={change(it => it.limit = value)}
    />
    <button
      class="ghost icon small"
      aria-label="Remove {zone.name}"
      on.click={draft.change(it => edits.remove_zone(edit it.shaft, zone.id))}
    >
      <Icon name={icons.x}/>
    </button>
    <label class="binds">
      "Binds"
      <select
        aria-label="{label} binds"
        value={zone.binds}
        on.change={change(it => it.binds = value)}
      >
        for choice in Binding.all { <option value={choice.name}>{choice.label}</option> }
      </select>
    </label>
    if zone.shallow_end() >= draft.current.shaft.depth {
      <small class="warning">"The skip never passes through this zone."</small>
    }
  </li>
}
