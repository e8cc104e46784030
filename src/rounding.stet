// Rounds a converted value for --decimals, without taking a bound to zero or closing a range.
import ./value { Product, Value }

pub type Decimals = Int where 0 <= it <= 9

// The gap between one rounded number and the next, in a Product's units.
type Step = Int where it > 0

spec fn multiple_below(number: Product, step: Step) -> Int { number.units - number.units % step }

spec fn multiple_above(number: Product, step: Step) -> Int {
  if number.units % step == 0 { number.units } else { multiple_below(number, step) + step }
}

// A half goes up.
spec fn nearest_multiple(number: Product, step: Step) -> Int {
  (below, above) = (multiple_below(number, step), multiple_above(number, step))
  if number.units - below < above - number.units { below } else { above }
}

// The same kind of value, with its numbers rounded as FORMAT.md says.
spec fn is_rounded(after: Value<Product>, before: Value<Product>, step: Step) -> Bool {
  match before {
    :exact(number) => after is :exact(shown) and shown.units == nearest_multiple(number, step)
    :above(limit) => after is :above(shown) and shown.units == nearest_multiple(limit, step)
    :below(limit) => {
      nearest = nearest_multiple(limit, step)
      after is :below(shown)
        and shown.units == if nearest == 0 { multiple_above(limit, step) } else { nearest }
    }
    :between(low, high) => {
      :between(new_low, new_high) = after else return false
      (nearest_low, nearest_high) = (nearest_multiple(low, step), nearest_multiple(high, step))
      if nearest_low == nearest_high {
        new_low.units == multiple_below(low, step) and new_high.units == multiple_above(high, step)
      } else {
        new_low.units == nearest_low and new_high.units == nearest_high
      }
    }
  }
}

spec fn keeps_trace(after: Product, before: Product) -> Bool {
  (after.units > 0) == (before.units > 0)
}

// Nothing above zero becomes zero, and a bound or a range takes in all that it did before.
spec fn says_no_more(after: Value<Product>, before: Value<Product>) -> Bool {
  match before {
    :exact(number) => after is :exact(shown) and keeps_trace(shown, number)
    :below(high) => after is :below(shown) and shown.units >= high.units
    :above(low) => after is :above(shown) and shown.units <= low.units and keeps_trace(shown, low)
    :between(low, high) => after is :between(new_low, new_high)
      and new_low.units <= low.units
      and keeps_trace(new_low, low)
      and new_high.units >= high.units
  }
}

fn to_multiple(number: Product, step: Step, direction: Round) -> Product {
  claim if direction == :half_up { result.units == nearest_multiple(number, step) }
  claim if direction == :floor { result.units == multiple_below(number, step) }
  claim if direction == :ceiling { result.units == multiple_above(number, step) }

  Product { units: (number.units.div_round(step, direction) else never) * step }
}

// Each number goes to the nearest. If that would lose a bound or a range, it's rounded outward, so
// that it still takes in all that the reading did.
pub fn round(value: Value<Product>, decimals: Decimals?) -> Value<Product> {
  claim match decimals {
    none => result == value
    some(count) => is_rounded(result, value, 10.power(18 - count))
  }

  claim says_no_more(result, value)

  // However few the decimals, a bound doesn't vanish, and a range doesn't close.
  claim if value is :below(limit) and limit.units > 0 {
    result is :below(new_limit) and new_limit.units > 0
  }

  claim if value is :between(low, high) and low.units < high.units {
    result is :between(new_low, new_high) and new_low.units < new_high.units
  }

  step = 10.pow(18 - (decimals else return value))
  match value {
    :exact(number) => :exact(to_multiple(number, step, :half_up))
    :above(limit) => :above(to_multiple(limit, step, :half_up))
    :below(limit) => {
      nearest = to_multiple(limit, step, :half_up)
      :below(if nearest.units > 0 { nearest } else { to_multiple(limit, step, :ceiling) })
    }
    :between(low, high) => {
      (new_low, new_high) = (to_multiple(low, step, :half_up), to_multiple(high, step, :half_up))
      if new_low != new_high { return :between(new_low, new_high) }
      :between(to_multiple(low, step, :floor), to_multiple(high, step, :ceiling))
    }
  }
}
