// An entry's range is written once, in the `where` of its type. This reads it from there as the
// page is built, for the fields and the edits that have to keep within it.
import fields
import format

// `least` and `most` count in the type's smallest step, which is the last of its decimal `places`.
pub data Range { least: Int, most: Int, places: Int }

// The type has to be a number `where least <= it <= most`. Any other stops the build.
pub const range_of<T: fields.Fields>: Range = read_range(fields.shape<T>())

pub fn Range.clamp(self, steps: Int) -> Int { steps.clamp(@least, @most) }

// How a number of steps is typed.
pub fn Range.text(self, steps: Int) -> Text { "{F64(steps) / F64(Int(10).pow(@places))}" }

fn read_range(shape: format.Shape) -> Range {
  :checked(number, some(rule)) = shape else panic("the type has no range")
  (least, some(most)) = rule.bounds.cut_text(" to ") else panic("the range needs both its ends")
  places = if number is :decimal(count) { count } else { 0 }
  Range { least: steps_in(least, places), most: steps_in(most, places), places }
}

fn steps_in(number: Str, places: Int) -> Int {
  (whole, decimals) = number.cut('.')
  "{whole}{(decimals else "").pad_end(places, fill: '0')}".to_int() else panic("it isn't a number")
}
