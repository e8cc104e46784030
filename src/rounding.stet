// Rounds a converted value for --decimals, without taking a bound to zero or closing a range.
import ./value { Product, Value }

pub type Decimals = Int where 0 <= it <= 9

// The gap between one rounded number and the next, in a Product's units.
type Step = Int where it > 0

fn to_multiple(number: Product, step: Step, direction: Round) -> Product {
  Product { units: (number.units.div_round(step, direction) else never) * step }
}

// Each number goes to the nearest. If that would lose a bound or a range, it's rounded outward, so
// that it still takes in all that the reading did.
pub fn round(value: Value<Product>, decimals: Decimals?) -> Value<Product> {
  step = 10.pow(18 - (decimals else return value))
  match value {
    :exact(number) => :exact(to_multiple(number, step, :half_up))
    :above(limit) => :above(to_multiple(limit, step, :half_up))
    :below(limit) => {
      nearest = to_multiple(limit, step, :half_up)
      :below(if nearest.units > 0 { nearest } else { to_multiple(limit, step, :ceiling) })
    }
    :between(low, high) => {
      (new_low, new_high) = (to_multiple(low, step, :half_up), to_multiple(high, step, :half_up))
      if new_low != new_high { return :between(new_low, new_high) }
      :between(to_multiple(low, step, :floor), to_multiple(high, step, :ceiling))
    }
  }
}
