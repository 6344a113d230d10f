// The field for the hoist's availability.
import ../rules/output { Availability }
import ../rules/ranges { range_of }
import ../state/availability
import ./number_field { NumberField }

pub view AvailabilityField() {
  <label class="row">
    "Availability, %"
    <NumberField
      range={range_of<Availability>}
      value={availability.percent}
      on.change={availability.set(value)}
    />
  </label>
}
