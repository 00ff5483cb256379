// The exact amounts on statements, which distributors give in fractions of a cent.
import big { Integer }
import json
import ./fraction { Fraction }
import ./money { Money }
import ./ratio { Ratio }

const file_places = 20
const rate_places = 10

// An amount is counted in units so small that a file's stays whole when it's multiplied by a rate.
const places = file_places + rate_places
const units_per_cent: i128 = 10_000_000_000_000_000_000_000_000_000

// A statement has many lines, so this is plain data and not one big Integer. `whole` is the cents,
// rounded down, and `rest` is in units.
pub type Amount { whole: i128, rest: i128 } where 0 <= rest < units_per_cent

pub Amount is Equal, Ordered

pub spec fn Amount.units(self) -> Int { units_in(@whole) + @rest }

pub spec fn units_in(cents: Int) -> Int { cents * units_per_cent }

// The exact cents in so many units.
pub spec fn cents_in(units: Int) -> Ratio { ratio.of(units, units_per_cent) }

pub spec fn Amount.value(self) -> Ratio { cents_in(@units()) }

pub proof fn cents_add(first: Int, second: Int) {
  claim cents_in(first).plus(cents_in(second)) == cents_in(first + second)

  ratio.parts_add(first, second, units_per_cent)
}

pub proof fn whole_cents(cents: Int) { claim cents_in(units_in(cents)) == ratio.whole(cents) }

pub fn Amount.of(money: Money) -> Amount {
  claim result.units() == units_in(money.units)

  Amount { whole: money.units, rest: 0 }
}

pub fn Amount.plus(self, other: Amount) -> Amount {
  claim result.units() == @units() + other.units()

  (whole, rest) = (@whole + other.whole, @rest + other.rest)
  if rest < units_per_cent { return Amount { whole, rest } }
  Amount { whole: whole + 1, rest: rest - units_per_cent }
}

pub fn Amount.abs(self) -> Amount {
  claim result.units() == max(@units(), -@units())

  if @whole >= 0 { return self }
  if @rest == 0 { return Amount { whole: -@whole, rest: 0 } }
  Amount { whole: -@whole - 1, rest: units_per_cent - @rest }
}

pub fn Amount.cents(self) -> Fraction {
  claim result.value() == @value()

  if @rest == 0 and Int.of(@whole) is some(whole) {
    proof whole_cents(whole)
    return Fraction.whole(whole)
  }

  cent = Integer.from_i128(units_per_cent)
  fraction.in_lowest_terms(Integer.from_i128(@whole).mul(cent).add(Integer.from_i128(@rest)), cent)
}

// Whether no other number of cents is nearer to so many units, and a tie went away from zero.
pub spec fn is_nearest(cents: Int, units: Int) -> Bool {
  added = units_in(cents) - units
  outward = if units < 0 { -added } else { added }
  -units_per_cent < 2 * outward <= units_per_cent
}

pub proof fn nearest_is_near(cents: Int, units: Int) {
  require is_nearest(cents, units)
  claim cents_in(units).is_near(cents)
}

// The nearest cent, with a half going away from zero. Returns none if a Money can't hold that.
pub fn Amount.rounded(self) -> Money? {
  claim if result is some(money) { is_nearest(money.units, @units()) }

  goes_up = if @whole < 0 { 2 * @rest > units_per_cent } else { 2 * @rest >= units_per_cent }
  Money.units(try Int.of(if goes_up { @whole + 1 } else { @whole }))
}

pub Amount is Shown {
  fn text(self) -> Text {
    size = @abs()
    digits = "{size.whole}{"{size.rest}".pad_start(places - 2, '0')}"
    "{if @whole < 0 { "-" } else { "" }}{with_point(digits, places)}"
  }
}

pub Amount is FromText {
  is_number = true
  misfit = "must be a number with at most 30 digits after the point, and in range"

  fn read(text: Str) -> Amount? {
    if json.Number.of(text) is not none and Money.read(text) is some(money) {
      return Amount.of(money)
    }

    of_units(try scaled(text, places))
  }
}

// What one unit of a file's currency is worth in the case's. `units` counts its last place.
pub type Rate { units: Integer }

pub const par = Rate { units: Integer.from_int(10.pow(rate_places)) }

pub Rate is Shown {
  fn text(self) -> Text { with_point(@units.decimal(), rate_places) }
}

pub Rate is FromText {
  is_number = true
  misfit = "must be a positive number with at most 10 digits after the point"

  fn read(text: Str) -> Rate? {
    units = try scaled(text, rate_places)
    if units.sign() > 0 { Rate { units } } else { none }
  }
}

pub type Misread = malformed | too_large

// Reads an amount in the other currency, where it may be larger than any that a case can have.
internal fn Rate.convert(self, written: Str) -> Amount fails Misread {
  foreign = scaled(written, file_places) else fail :malformed
  of_units(foreign.mul(@units)) else fail :too_large
}

// Returns none if that's more than a Money holds, which leaves room to add up any list of amounts.
fn of_units(units: Integer) -> Amount? {
  division = units.div_rem_floor(Integer.from_i128(units_per_cent)) else panic("a cent isn't 0")
  rest = division.remainder.to_i128() else panic("a remainder is less than a cent")
  Amount { whole: try division.quotient.to_int(), rest }
}

// A number that's written as in JSON, times 10 to the power `most_places`. Returns none if that
// isn't whole, or has more digits than `big` reads, as 1e999999999 would.
fn scaled(text: Str, most_places: Int) -> Integer? {
  if json.Number.of(text) is none { return none }
  (mantissa, exponent) = if text.has('E') { text.cut('E') } else { text.cut('e') }
  (whole, after_point) = mantissa.cut('.')
  digits = "{whole}{after_point else ""}"
  significant = without_end_zeros(digits)
  if significant is "" | "-" { return Integer.from_int(0) }

  shift = try (exponent else "0").to_int()
  zeros = try shift.checked_add(most_places + whole.size - significant.size)
  if not (0 <= zeros <= big.max_decimal_digits) { return none }
  sign = if text.starts_with("-") { "-" } else { "" }
  Integer.parse_decimal("{sign}{significant.trim_start_chars(before_digits)}{"0".repeat(zeros)}")
}

const before_digits = ascii_set("-0")

// Shows at least two places, and as many more as it takes to be exact.
fn with_point(digits: Str, after_point: Int) -> Text {
  padded = digits.pad_start(after_point + 1, '0')
  point = padded.size - after_point
  "{padded[..point]}.{padded[point..max(without_end_zeros(padded).size, point + 2)]}"
}

fn without_end_zeros(digits: Str) -> Str {
  digits[..(digits.bytes.find_last_where(digit => digit != '0') else -1) + 1]
}
