// How figures are written.
import ../rules/strain { Measure }
import ../rules/units { MetersPerSecondSquared, Seconds, Tonnes, in_meters, ticks_per_hour }

pub fn seconds(ticks: Int) -> Text {
  if ticks >= 2 * ticks_per_hour { return "{short(F64(ticks) / F64(ticks_per_hour), 1)} h" }
  "{Seconds.units(ticks)} s"
}

pub fn meters(length: Int) -> Text { "{short(in_meters(length), 1)} m" }

// A trip can miss the dumping level by as little as half a millimeter.
pub fn exact_meters(length: Int) -> Text { "{short(in_meters(length), 4)} m" }

pub fn tonnes(mass: Tonnes) -> Text { short(F64(mass), 1) }

// A gauge's value or its limit, with its unit.
pub fn reading(measure: Measure, amount: Int) -> Text {
  if measure == :acceleration {
    return "{MetersPerSecondSquared.units(amount)}{measure.unit}"
  }

  "{amount}{measure.unit}"
}

pub fn change(amount: F64) -> Text {
  "{if amount > 0.0 { "+" } else if amount < 0.0 { "−" } else { "±" }}{short(amount.abs(), 1)}"
}

// Rounds to this many places, and leaves off any zeros at the end.
pub fn short(number: F64, places: Int = 2) -> Text {
  var text = (number.round_to(places) + 0.0).to_fixed(places)
  while text.has('.') and (text.ends_with("0") or text.ends_with(".")) {
    text.truncate(text.size - 1)
  }

  text
}

expect [short(100.0), short(0.5), short(-0.001), short(12.346), short(120.0, 0)]
  == ["100", "0.5", "0", "12.35", "120"]
