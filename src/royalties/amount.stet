// The exact amounts on statements, which distributors give in fractions of a cent.
import big { Integer }
import json
import ./fraction { Fraction }
import ./money { Money }
import ./ratio { Ratio }

const written_places = 20
const rate_places = 10

// An amount is counted in units so small that it stays whole when it's multiplied by a rate.
const places = written_places + rate_places
const units_per_cent: i128 = 10_000_000_000_000_000_000_000_000_000
const cent = Integer.from_i128(units_per_cent)

pub type Amount { count: Integer }

pub Amount is Equal

pub spec fn Amount.units(self) -> Int { @count.value() }

pub spec fn units_in(cents: Int) -> Int { cents * units_per_cent }

// The exact cents in so many units.
pub spec fn cents_in(units: Int) -> Ratio { ratio.of(units, units_per_cent) }

pub spec fn Amount.value(self) -> Ratio { cents_in(@units()) }

pub fn Amount.of(money: Money) -> Amount {
  claim result.units() == units_in(money.units)

  Amount { count: cent.mul_int(money.units) }
}

pub fn Amount.plus(self, other: Amount) -> Amount {
  claim result.units() == @units() + other.units()

  Amount { count: @count.add(other.count) }
}

pub fn Amount.cents(self) -> Fraction {
  claim result.value() == @value()

  fraction.in_lowest_terms(@count, cent)
}

// Whether no other number of cents is nearer to so many units, and a tie went away from zero.
pub spec fn is_nearest(cents: Int, units: Int) -> Bool {
  added = units_in(cents) - units
  outward = if units < 0 { -added } else { added }
  -units_per_cent < 2 * outward <= units_per_cent
}

// The nearest cent, with a half going away from zero. Returns none if a Money can't hold that.
pub fn Amount.rounded(self) -> Money? {
  claim if result is some(money) { is_nearest(money.units, @units()) }

  cents = @count.div_rounded(cent, :half_up) else panic("a cent isn't 0")
  Money.units(try cents.to_int())
}

// At least two places, and as many more as it takes to be exact.
pub Amount is Shown {
  fn text(self) -> Text {
    digits = @count.magnitude.decimal().pad_start(places + 1, '0')
    point = digits.size - places
    end = max(without_end_zeros(digits).size, point + 2)
    "{if @count.negative { "-" } else { "" }}{digits[..point]}.{digits[point..end]}"
  }
}

pub Amount is FromText {
  is_number = true
  misfit = "must be a number with at most 20 digits after the point, and in range"

  fn read(text: Str) -> Amount? {
    amount = Amount { count: (try scaled(text, written_places)).mul_int(10.pow(rate_places)) }
    if amount.rounded() is none { none } else { amount }
  }
}

// A number that's written as in JSON, times 10 to the power `most_places`. Returns none if that
// isn't whole, or has more digits than `big` reads, as 1e999999999 would.
fn scaled(text: Str, most_places: Int) -> Integer? {
  if json.Number.of(text) is none { return none }
  (mantissa, exponent) = if text.has('E') { text.cut('E') } else { text.cut('e') }
  (whole, after_point) = mantissa.cut('.')
  digits = "{whole}{after_point else ""}"
  significant = without_end_zeros(digits)
  if significant is "" | "-" { return Integer.from_int(0) }

  shift = try (exponent else "0").to_int()
  zeros = try shift.checked_add(most_places + whole.size - significant.size)
  if not (0 <= zeros <= big.max_decimal_digits) { return none }
  Integer.parse_decimal("{significant}{"0".repeat(zeros)}")
}

fn without_end_zeros(digits: Str) -> Str {
  digits[..(digits.bytes.find_last_where(digit => digit != '0') else -1) + 1]
}
