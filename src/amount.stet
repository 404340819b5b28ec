// Exact quantities of water, and straight lines between them.

pub type Thousandths = Decimal(3)

// A storage or a rainfall, in whichever unit it was given. The bound keeps `interpolate` exact.
pub type Amount = Thousandths where 0 <= it <= 1_000_000_000_000

pub spec fn is_between(value: Amount, a: Amount, b: Amount) -> Bool {
  a <= value <= b or b <= value <= a
}

// Whether `value` is within half a thousandth of the line that takes `steps` from `start` to `end`.
pub spec fn is_on_line(value: Amount, start: Amount, end: Amount, step: Int, steps: Int) -> Bool {
  -steps <= 2 * ((value.units - start.units) * steps - (end.units - start.units) * step) <= steps
}

// Returns the value that's `step` of `steps` along the straight line from `start` to `end`.
pub fn interpolate(start: Amount, end: Amount, step: Int, steps: Int) -> Amount {
  require 0 <= step < steps <= 366
  claim is_between(result, start, end)
  claim is_on_line(result, start, end, step, steps)
  claim if step == 0 { result == start }

  weighted = start.units * (steps - step) + end.units * step
  Thousandths.units((2 * weighted + steps) / (2 * steps))
}

expect interpolate(100, 200, 1, 4) == 125
expect interpolate(200, 100, 1, 3) == 166.667
expect interpolate(0, 0.001, 1, 2) == 0.001
expect interpolate(1_000_000_000_000, 1_000_000_000_000, 365, 366) == 1_000_000_000_000
