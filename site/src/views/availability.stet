// The field for the hoist's availability.
import ../state/availability

pub view AvailabilityField() {
  <label class="row">
    "Availability, %"
    <input
      type="number"
      min="10"
      max="100"
      step="1"
      value={availability.percent}
      on.change={availability.set(value)}
    />
  </label>
}
