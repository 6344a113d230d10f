// The field for the hoist's availability.
import ../state/availability
import ./number_field { NumberField }

pub view AvailabilityField() {
  <label class="row">
    "Availability, %"
    <NumberField
      min="10"
      max="100"
      step="1"
      value={availability.percent}
      on.change={availability.set(value)}
    />
  </label>
}
