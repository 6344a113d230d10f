// The fields for the hoist's masses, rope and motor.
import ../rules/hoist { Hoist, Mass, Rating }
import ../state/draft
import ./number_field { NumberField }

fn change(make_change: pure fn(edit Hoist)) { draft.change(it => make_change(edit it.hoist)) }

pub view Machine() {
  live hoist = draft.current.hoist

  <h2>"Skip"</h2>
  <div class="field-pairs">
    <MassField
      label="Ore in each trip, t"
      mass={@hoist.payload}
      on.change={change(it => it.payload = value)}
    />
    <MassField
      label="Empty skip, t"
      mass={@hoist.skip_mass}
      on.change={change(it => it.skip_mass = value)}
    />
  </div>
  <h2>"Head ropes, taken together"</h2>
  <div class="field-pairs">
    <label>
      "Mass, kg/m"
      <NumberField
        min="0.1"
        max="500"
        step="0.1"
        value={@hoist.rope_mass}
        on.change={change(it => it.rope_mass = value)}
      />
    </label>
    <RatingField
      label="Stiffness EA, MN"
      rating={@hoist.rope_stiffness}
      on.change={change(it => it.rope_stiffness = value)}
    />
    <label>
      "Damping, % of critical"
      <NumberField
        min="0"
        max="50"
        step="0.1"
        value={@hoist.damping}
        on.change={change(it => it.damping = value)}
      />
    </label>
    <RatingField
      label="Bounce allowed, mm"
      rating={@hoist.allowed_bounce}
      on.change={change(it => it.allowed_bounce = value)}
    />
  </div>
  <h2>"Drive, as felt at the rope"</h2>
  <div class="field-pairs">
    <RatingField
      label="Rated pull, kN"
      rating={@hoist.rated_pull}
      on.change={change(it => it.rated_pull = value)}
    />
    <RatingField
      label="Peak pull, kN"
      rating={@hoist.peak_pull}
      on.change={change(it => it.peak_pull = value)}
    />
    <MassField
      label="Wheel and motor, t"
      mass={@hoist.turning_mass}
      on.change={change(it => it.turning_mass = value)}
    />
    <label>
      "Allowed acceleration, m/s²"
      <NumberField
        min="0.1"
        max="10"
        step="0.01"
        value={@hoist.allowed_acceleration}
        on.change={change(it => it.allowed_acceleration = value)}
      />
    </label>
  </div>
}

view MassField(label: Str, mass: Mass, on.change: Mass) {
  <label>
    {label} <NumberField min="1" max="1000" step="0.1" value={mass} on.change={on.change(value)}/>
  </label>
}

view RatingField(label: Str, rating: Rating, on.change: Rating) {
  <label>
    {label} <NumberField min="1" max="10000" step="1" value={rating} on.change={on.change(value)}/>
  </label>
}
