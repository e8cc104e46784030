// What a test showed: one number, a bound or a range. The arithmetic is exact, so there's no
// rounding that could take a bound to zero or close a range.
import scan

pub type NinePlaces = Decimal(9)
pub type Amount = NinePlaces where it >= 0
pub type Factor = NinePlaces where it > 0

// An Amount times a Factor, with all 18 of its decimal places. It always fits.
pub data Product { units: i128 } where units >= 0

pub type Value<Number> =
  | exact(Number)
  | below(Number)            // under the kit's detection limit
  | above(Number)            // past the last color on the card
  | between(Number, Number)  // between two colors

// A value as the diary has it.
pub type Measured = Value<Amount> where is_possible(it)

pub type ValueError = bad_number | below_zero | backward_range

fn is_possible(value: Value<Amount>) -> Bool {
  match value {
    :exact(_) | :above(_) => true
    :below(limit) => limit > 0
    :between(low, high) => low < high
  }
}

pub spec fn is_product(product: Product, amount: Amount, factor: Factor) -> Bool {
  product.units == amount.units * factor.units
}

// The same kind of value, with each of its numbers multiplied by the factor.
pub spec fn is_scaled(after: Value<Product>, before: Measured, factor: Factor) -> Bool {
  match before {
    :exact(amount) => after is :exact(product) and is_product(product, amount, factor)
    :below(limit) => after is :below(product) and is_product(product, limit, factor)
    :above(limit) => after is :above(product) and is_product(product, limit, factor)
    :between(low, high) => after is :between(new_low, new_high)
      and is_product(new_low, low, factor)
      and is_product(new_high, high, factor)
  }
}

fn multiply(amount: Amount, factor: Factor) -> Product {
  Product { units: i128(amount.units) * factor.units }
}

pub fn scale(value: Measured, factor: Factor) -> Value<Product> {
  claim never panics
  claim is_scaled(result, value, factor)

  // However small the factor, a bound or a trace doesn't vanish, and a range doesn't close.
  claim if value is :below(_) { result is :below(limit) and limit.units > 0 }
  claim if value is :between(_, _) { result is :between(low, high) and low.units < high.units }
  claim if result is :exact(product) and product.units == 0 { value == :exact(0) }

  match value {
    :exact(amount) => :exact(multiply(amount, factor))
    :below(limit) => :below(multiply(limit, factor))
    :above(limit) => :above(multiply(limit, factor))
    :between(low, high) => :between(multiply(low, factor), multiply(high, factor))
  }
}

// Prints every decimal place that isn't a trailing zero.
pub fn Product.text(self) -> Text {
  digits = @units.text().pad_start(19, '0')
  point = digits.size - 18
  "{digits[..point]}.{digits[point..]}".without_trailing_zeros()
}

spec fn is_digits(text: [u8]) -> Bool {
  every byte in text { '0' <= byte <= '9' }
}

// The billionths that a text stands for, if it's a number as FORMAT.md defines one.
pub spec fn billionths(text: [u8]) -> Int? {
  whole = text.cut('.').0
  decimals = text.cut('.').1 else ""
  if not is_digits(whole) or not is_digits(decimals) { return none }
  if whole.size + decimals.size == 0 or decimals.size > 9 { return none }

  count = value_of_digits(whole, 10) * 1_000_000_000
    + value_of_digits(decimals, 10) * 10.power(9 - decimals.size)
  if count <= 9_000_000_000 * 1_000_000_000 { count } else { none }
}

const largest_amount: Amount = 9_000_000_000

fn parse_digits_or_nothing(digits: Str) -> Int? {
  if digits.is_empty() { 0 } else { digits.parse_digits(10) }
}

// Reads a number in the diary or the table. NinePlaces.read would also take a sign or an exponent.
pub fn parse_amount(text: Str) -> Amount? {
  claim (result is none) == (billionths(text) is none)
  claim if result is some(amount) { billionths(text) == amount.units }

  (before_point, after_point) = text.cut('.')
  decimals = after_point else ""
  if before_point.size + decimals.size == 0 or decimals.size > 9 { return none }

  whole = try parse_digits_or_nothing(before_point)
  fraction = try parse_digits_or_nothing(decimals)
  units = i128(whole) * 1_000_000_000 + i128(fraction) * 10.pow(9 - decimals.size)
  if units > largest_amount.units { return none }
  Amount.of(NinePlaces.units(Int(units)))
}

// A comma is taken as part of the number, so that "0,5" is refused whole and not read as 0.
const number_chars = ascii_set("0123456789.,")

pub fn read_amount(edit scanner: scan.Scanner) -> Amount {
  parse_amount(scanner.eat_word(number_chars)) else fail ValueError.bad_number
}

// Reads "5", "<5", ">5" or "5-10", and leaves what follows it, such as a unit.
pub fn read(edit scanner: scan.Scanner) -> Measured {
  if scanner.eat_token("<") {
    return Measured.of(:below(read_amount(edit scanner))) else fail ValueError.below_zero
  }

  if scanner.eat_token(">") { return :above(read_amount(edit scanner)) }

  first = read_amount(edit scanner)
  if scanner.eat_token("-") or scanner.eat_token("–") or scanner.eat_token("to ") {
    second = read_amount(edit scanner)
    return Measured.of(:between(first, second)) else fail ValueError.backward_range
  }

  :exact(first)
}
