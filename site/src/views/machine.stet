// The fields for the hoist's masses, rope and motor.
import ../rules/hoist { AllowedAcceleration, Damping, Hoist, Mass, Rating, RopeMass }
import ../rules/ranges { range_of }
import ../state/draft
import ./number_field { LabeledField }

fn change(make_change: pure fn(edit Hoist)) { draft.change(it => make_change(edit it.hoist)) }

pub view Machine() {
  live hoist = draft.current.hoist

  <h2>"Skip"</h2>
  <div class="field-pairs">
    <LabeledField
      label="Ore in each trip, t"
      range={range_of<Mass>}
      value={@hoist.payload}
      on.change={change(it => it.payload = value)}
    />
    <LabeledField
      label="Empty skip, t"
      range={range_of<Mass>}
      value={@hoist.skip_mass}
      on.change={change(it => it.skip_mass = value)}
    />
  </div>
  <h2>"Head ropes, taken together"</h2>
  <div class="field-pairs">
    <LabeledField
      label="Mass, kg/m"
      range={range_of<RopeMass>}
      value={@hoist.rope_mass}
      on.change={change(it => it.rope_mass = value)}
    />
    <LabeledField
      label="Stiffness EA, MN"
      range={range_of<Rating>}
      value={@hoist.rope_stiffness}
      on.change={change(it => it.rope_stiffness = value)}
    />
    <LabeledField
      label="Damping, % of critical"
      range={range_of<Damping>}
      value={@hoist.damping}
      on.change={change(it => it.damping = value)}
    />
    <LabeledField
      label="Bounce allowed, mm"
      range={range_of<Rating>}
      value={@hoist.allowed_bounce}
      on.change={change(it => it.allowed_bounce = value)}
    />
  </div>
  <h2>"Drive, as felt at the rope"</h2>
  <div class="field-pairs">
    <LabeledField
      label="Rated pull, kN"
      range={range_of<Rating>}
      value={@hoist.rated_pull}
      on.change={change(it => it.rated_pull = value)}
    />
    <LabeledField
      label="Peak pull, kN"
      range={range_of<Rating>}
      value={@hoist.peak_pull}
      on.change={change(it => it.peak_pull = value)}
    />
    <LabeledField
      label="Wheel and motor, t"
      range={range_of<Mass>}
      value={@hoist.turning_mass}
      on.change={change(it => it.turning_mass = value)}
    />
    <LabeledField
      label="Allowed acceleration, m/s²"
      range={range_of<AllowedAcceleration>}
      value={@hoist.allowed_acceleration}
      on.change={change(it => it.allowed_acceleration = value)}
    />
  </div>
}
