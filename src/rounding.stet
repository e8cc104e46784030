// Rounds a converted value for --decimals, without hiding a trace or moving a bound inward.
import ./value { Product, Value }

pub type Decimals = Int where 0 <= it <= 9

// The gap between one rounded number and the next, in a Product's units.
type Step = Int where it > 0

spec fn multiple_below(number: Product, step: Step) -> Int { number.units - number.units % step }

spec fn multiple_above(number: Product, step: Step) -> Int {
  if number.units % step == 0 { number.units } else { multiple_below(number, step) + step }
}

// A half goes up.
spec fn nearest_multiple(number: Product, step: Step) -> Int {
  (below, above) = (multiple_below(number, step), multiple_above(number, step))
  if number.units - below < above - number.units { below } else { above }
}

spec fn rounded_units(number: Product, step: Step, direction: Round) -> Int {
  if number.units < step { return number.units }
  match direction {
    :floor => multiple_below(number, step)
    :ceiling => multiple_above(number, step)
    else => nearest_multiple(number, step)
  }
}

// The same kind of value, with its numbers rounded as FORMAT.md says.
spec fn is_rounded(after: Value<Product>, before: Value<Product>, step: Step) -> Bool {
  match before {
    :exact(number) =>
      after is :exact(shown) and shown.units == rounded_units(number, step, :half_up)
    :above(low) => after is :above(shown) and shown.units == rounded_units(low, step, :floor)
    :below(high) => after is :below(shown) and shown.units == rounded_units(high, step, :ceiling)
    :between(low, high) => after is :between(new_low, new_high)
      and new_low.units == rounded_units(low, step, :floor)
      and new_high.units == rounded_units(high, step, :ceiling)
  }
}

spec fn keeps_trace(after: Product, before: Product) -> Bool {
  (after.units > 0) == (before.units > 0)
}

// Nothing above zero becomes zero, and a bound or a range takes in all that it did before.
spec fn says_no_more(after: Value<Product>, before: Value<Product>) -> Bool {
  match before {
    :exact(number) => after is :exact(shown) and keeps_trace(shown, number)
    :below(high) => after is :below(shown) and shown.units >= high.units
    :above(low) => after is :above(shown) and shown.units <= low.units and keeps_trace(shown, low)
    :between(low, high) => after is :between(new_low, new_high)
      and new_low.units <= low.units
      and keeps_trace(new_low, low)
      and new_high.units >= high.units
  }
}

// A number under one step is left as it is, since it could only become zero or a whole step.
fn round_number(number: Product, step: Step, direction: Round) -> Product {
  claim if direction is :half_up | :floor | :ceiling {
    result.units == rounded_units(number, step, direction)
  }

  if number.units < step { return number }
  Product { units: (number.units.div_round(step, direction) else never) * step }
}

pub fn round(value: Value<Product>, decimals: Decimals?) -> Value<Product> {
  claim match decimals {
    none => result == value
    some(count) => is_rounded(result, value, 10.power(18 - count))
  }

  // It follows from this that a bound doesn't vanish, and a range doesn't close.
  claim says_no_more(result, value)

  step = 10.pow(18 - (decimals else return value))
  match value {
    :exact(number) => :exact(round_number(number, step, :half_up))
    :above(low) => :above(round_number(low, step, :floor))
    :below(high) => :below(round_number(high, step, :ceiling))
    :between(low, high) =>
      :between(round_number(low, step, :floor), round_number(high, step, :ceiling))
  }
}
