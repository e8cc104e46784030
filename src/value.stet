// What a test showed: one number, a bound or a range. Converting it is exact, so that can't take a
// bound to zero or close a range. Any rounding for --decimals comes afterward, in rounding.stet.

pub type NinePlaces = Decimal(9)
pub type Amount = NinePlaces where it >= 0
pub type Factor = NinePlaces where it > 0
pub type Limit = NinePlaces where it > 0  // the least that a kit can detect

// An Amount times a Factor, with all 18 of its decimal places. It always fits.
pub data Product { units: i128 } where units >= 0

pub type Value<Number> =
  | exact(Number)
  | below(Number)            // under the kit's detection limit
  | above(Number)            // past the last color on the card
  | between(Number, Number)  // between two colors

// A value as the diary has it.
pub type Measured = Value<Amount> where is_possible(it)

pub type ValueError = bad_number | below_zero | backward_range

fn is_possible(value: Value<Amount>) -> Bool {
  match value {
    :exact(_) | :above(_) => true
    :below(limit) => limit > 0
    :between(low, high) => low < high
  }
}

pub spec fn is_product(product: Product, amount: Amount, factor: Factor) -> Bool {
  product.units == amount.units * factor.units
}

// The same kind of value, with each of its numbers multiplied by the factor.
pub spec fn is_scaled(after: Value<Product>, before: Measured, factor: Factor) -> Bool {
  match before {
    :exact(amount) => after is :exact(product) and is_product(product, amount, factor)
    :below(limit) => after is :below(product) and is_product(product, limit, factor)
    :above(limit) => after is :above(product) and is_product(product, limit, factor)
    :between(low, high) => after is :between(new_low, new_high)
      and is_product(new_low, low, factor)
      and is_product(new_high, high, factor)
  }
}

fn multiply(amount: Amount, factor: Factor) -> Product {
  Product { units: i128(amount.units) * factor.units }
}

pub fn scale(value: Measured, factor: Factor) -> Value<Product> {
  claim never panics
  claim is_scaled(result, value, factor)

  // However small the factor, a bound or a trace doesn't vanish, and a range doesn't close.
  claim if value is :below(_) { result is :below(limit) and limit.units > 0 }
  claim if value is :between(_, _) { result is :between(low, high) and low.units < high.units }
  claim if result is :exact(product) and product.units == 0 { value == :exact(0) }

  match value {
    :exact(amount) => :exact(multiply(amount, factor))
    :below(limit) => :below(multiply(limit, factor))
    :above(limit) => :above(multiply(limit, factor))
    :between(low, high) => :between(multiply(low, factor), multiply(high, factor))
  }
}

// Prints every decimal place that isn't a trailing zero.
pub fn Product.text(self) -> Text {
  claim units_in(result, 18) == @units

  whole = @units / 1_000_000_000_000_000_000
  var fraction = Int(@units % 1_000_000_000_000_000_000), places = 18
  proof decimal_back(whole)
  if fraction == 0 { return whole.text() }

  while fraction % 10 == 0 {
    invariant 1 <= places <= 18 and 0 < fraction < 10.power(places)
    invariant fraction * 10.power(18 - places) == @units % 1_000_000_000_000_000_000

    fraction /= 10
    places -= 1
  }

  proof padded_digits(fraction, places)
  proof cut_join(decimal(whole), '.', zero_padded(fraction, places))
  "{whole.text()}.{fraction.zero_pad(places)}"
}

proof fn padded_digits(number: Int, places: Int) {
  require 1 <= places, 0 <= number < 10.power(places)

  claim zero_padded(number, places).size == places and is_digits(zero_padded(number, places))
  claim value_of_digits(zero_padded(number, places), 10) == number
}

spec fn is_digits(text: [u8]) -> Bool {
  every byte in text { '0' <= byte <= '9' }
}

// The number that plain digits stand for, counted in units of the last of so many decimal places.
spec fn units_in(text: [u8], places: Size) -> Int? {
  whole = text.cut('.').0
  decimals = text.cut('.').1 else ""
  if not is_digits(whole) or not is_digits(decimals) { return none }
  if whole.size + decimals.size == 0 or decimals.size > places { return none }

  value_of_digits(whole, 10) * 10.power(places)
    + value_of_digits(decimals, 10) * 10.power(places - decimals.size)
}

// The billionths that a text stands for, if it's a number as FORMAT.md defines one.
pub spec fn billionths(text: [u8]) -> Int? {
  count = try units_in(text, 9)
  if count <= 9_000_000_000 * 1_000_000_000 { count } else { none }
}

const largest_amount: Amount = 9_000_000_000

fn parse_digits_or_nothing(digits: Str) -> Int? {
  if digits.is_empty() { 0 } else { digits.parse_digits(10) }
}

// Reads a number in the diary, the table or the kits. NinePlaces.read would also take a sign or an
// exponent.
pub fn parse_amount(text: Str) -> Amount? {
  claim (result is none) == (billionths(text) is none)
  claim if result is some(amount) { billionths(text) == amount.units }

  (before_point, after_point) = text.cut('.')
  decimals = after_point else ""
  if before_point.size + decimals.size == 0 or decimals.size > 9 { return none }

  whole = try parse_digits_or_nothing(before_point)
  fraction = try parse_digits_or_nothing(decimals)
  units = i128(whole) * 1_000_000_000 + i128(fraction) * 10.pow(9 - decimals.size)
  if units > largest_amount.units { return none }
  Amount.of(NinePlaces.units(Int(units)))
}

// A comma is taken as part of the number, so that "0,5" is refused whole and not read as 0.
const number_chars = ascii_set("0123456789.,")

// Returns the number at the start of a text, and all that follows it.
fn read_amount(text: Str) -> (Amount, Str) {
  claim if succeeds {
    starts_with_amount(text, result.0) and result.1 == after_number(text)
  }

  claim if succeeds { skips_no_word(text, result.1) }

  start = text.trim_start()
  end = start.bytes.skip(0, number_chars)
  (parse_amount(start[..end]) else fail ValueError.bad_number, start[end..])
}

fn strip_range_sign(text: Str) -> Str? {
  claim (result is none) == (after_range_sign(text) is none)
  claim if result is some(rest) {
    after_range_sign(text) == rest.bytes and skips_no_word(text, rest)
  }

  start = text.trim_start()
  if start.starts_with("-") { return start["-".size..] }
  if start.starts_with("–") { return start["–".size..] }
  if start.starts_with("to ") { return start["to ".size..] }
  none
}

// Reads "5", "<5", ">5" or "5-10", and returns it with what follows it, such as a unit.
pub fn read(text: Str) -> (Measured, Str) {
  claim if succeeds { is_written_as(text, result.0, result.1) }

  // Nothing is consumed that could be a unit or a basis.
  claim if succeeds { skips_no_word(text, result.1) }

  if text.strip_prefix("<") is some(after_sign) {
    (limit, rest) = read_amount(after_sign)
    return (Measured.of(:below(limit)) else fail ValueError.below_zero, rest)
  }

  if text.strip_prefix(">") is some(after_sign) {
    (limit, rest) = read_amount(after_sign)
    return (:above(limit), rest)
  }

  (first, after_first) = read_amount(text)
  after_sign = strip_range_sign(after_first) else return (:exact(first), after_first)
  (second, rest) = read_amount(after_sign)
  (Measured.of(:between(first, second)) else fail ValueError.backward_range, rest)
}

// The text is this value, written as FORMAT.md says, and then `rest`.
pub spec fn is_written_as(text: [u8], value: Measured, rest: [u8]) -> Bool {
  match value {
    :below(limit) => text.starts_with("<") and is_amount_and_rest(text[1..], limit, rest)
    :above(limit) => text.starts_with(">") and is_amount_and_rest(text[1..], limit, rest)
    :exact(amount) => is_amount_and_rest(text, amount, rest) and after_range_sign(rest) is none
    :between(low, high) => starts_with_amount(text, low)
      and after_range_sign(after_number(text)) is some(second)
      and is_amount_and_rest(second, high, rest)
  }
}

// The text ends in `rest`, and has no letters before that but those of "to".
pub spec fn skips_no_word(text: [u8], rest: [u8]) -> Bool {
  text.ends_with(rest) and every at in 0..text.size - rest.size {
    text[at] is not 'a'..='z' | 'A'..='Z' or text[at] is 't' | 'o'
  }
}

spec fn is_amount_and_rest(text: [u8], amount: Amount, rest: [u8]) -> Bool {
  starts_with_amount(text, amount) and rest == after_number(text)
}

spec fn starts_with_amount(text: [u8], amount: Amount) -> Bool {
  start = after_spaces(text)
  billionths(start[..start.size - after_number(text).size]) == amount.units
}

spec fn after_spaces(text: [u8]) -> [u8] { text.trim_start_chars(ascii_set(" \t\n\r\u{c}")) }

spec fn after_number(text: [u8]) -> [u8] {
  after_spaces(text).trim_start_chars(ascii_set("0123456789.,"))
}

spec fn after_range_sign(text: [u8]) -> [u8]? {
  start = after_spaces(text)
  if start.starts_with("-") { return start[1..] }
  if start.starts_with("–") { return start["–".size..] }
  if start.starts_with("to ") { return start[3..] }
  none
}
