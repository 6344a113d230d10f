type Hundredths = Decimal(2)
type Fine = Hundredths where 0.1 <= it <= 30
type Whole = Int where 1 <= it <= 10_000

test "a range is its type's, in that type's smallest step" {
  expect range_of<Fine> == Range { least: 10, most: 3000, places: 2 }
  expect range_of<Whole> == Range { least: 1, most: 10_000, places: 0 }
}

test "steps are written as they're typed, with no zeros at the end" {
  expect [0, 1, 10, 3000].map(steps => range_of<Fine>.text(steps)) == ["0", "0.01", "0.1", "30"]
}

test "a number stops at the nearer end of a range" {
  expect [9, 10, 725, 3000, 3001].map(steps => range_of<Fine>.clamp(steps))
    == [10, 10, 725, 3000, 3000]
}
