// A measure of strain, as the tables of versions and of offers show it.
import icons { Icon }
import ../rules/strain { Measure, Strain }
import ./format

pub const table_order: List<Measure> = [:heating, :bounce, :pull, :acceleration]

expect Measure.all.all(measure => table_order.has(measure))

pub view Reading(strain: Strain, measure: Measure) {
  live gauge = strain.gauge(measure)

  <span class="reading" class.warning={@gauge.is_over()}>
    if @gauge.is_over() {
      <span
        role="img"
        aria-label="Over its limit"
        data-tip="The limit is {format.reading(measure, @gauge.limit)}"
      >
        <Icon name={icons.triangle_alert}/>
      </span>
    }
    {format.reading(measure, @gauge.value)}
  </span>
}
