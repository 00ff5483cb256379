// Exact fractions of any size. A third of a fifth of a cent stays exactly that, however long the
// chain of shares is, so nothing has to be rounded until the end.
import big { Integer }
import ./ratio { Ratio }

// A Fraction is kept in its lowest terms, so `==` compares values.
pub type Fraction { pub readonly numerator: Integer, pub readonly denominator: Integer }
  claim @denominator.value() > 0

pub Fraction is Equal

pub type Share = Fraction where it.is_share(), "must be from 0% to 100%"

pub spec fn Fraction.value(self) -> Ratio { ratio.of(@numerator.value(), @denominator.value()) }

pub spec fn total(fractions: [Fraction]) -> Ratio { ratio.sum(fractions.map(each => each.value())) }

pub fn Fraction.whole(n: Int) -> Fraction {
  claim result.numerator.value() == n and result.denominator.value() == 1
  claim result.value() == ratio.whole(n)

  Fraction { numerator: Integer.from_int(n), denominator: Integer.from_int(1) }
}

pub fn Fraction.of(numerator: Int, denominator: Int) -> Fraction {
  require denominator > 0
  claim result.value() == ratio.of(numerator, denominator)

  in_lowest_terms(Integer.from_int(numerator), Integer.from_int(denominator))
}

pub fn in_lowest_terms(numerator: Integer, denominator: Integer) -> Fraction {
  proved require denominator.value() > 0
  claim result.value() == ratio.of(numerator.value(), denominator.value()) by {
    ratio.cross_multiplies(
      result.numerator.value(),
      result.denominator.value(),
      numerator.value(),
      denominator.value(),
    )
  }

  divisor = numerator.magnitude.gcd(denominator.magnitude).to_integer()
  Fraction {
    numerator: divide_exactly(numerator, divisor),
    denominator: divide_exactly(denominator, divisor),
  }
}

fn divide_exactly(n: Integer, divisor: Integer) -> Integer {
  claim result.value() * divisor.value() == n.value()

  division = n.div_rem_floor(divisor) else panic("a common divisor isn't 0")
  if not division.remainder.is_zero() { panic("a common divisor leaves no remainder") }
  take division.quotient
}

pub fn Fraction.plus(self, other: Fraction) -> Fraction {
  claim result.value() == @value().plus(other.value())

  proof by_parts(self, other)
  in_lowest_terms(
    @numerator.mul(other.denominator).add(other.numerator.mul(@denominator)),
    @denominator.mul(other.denominator),
  )
}

pub fn Fraction.minus(self, other: Fraction) -> Fraction {
  claim result.value() == @value().minus(other.value())

  negated = Fraction { numerator: other.numerator.neg(), denominator: other.denominator }
  proof {
    by_parts(self, other)
    by_parts(self, negated)
  }

  @plus(negated)
}

pub fn Fraction.times(self, other: Fraction) -> Fraction {
  claim result.value() == @value().times(other.value())

  proof by_parts(self, other)
  in_lowest_terms(@numerator.mul(other.numerator), @denominator.mul(other.denominator))
}

proof fn by_parts(first: Fraction, second: Fraction) {
  spec (a, b) = (first.numerator.value(), first.denominator.value())
  spec (c, d) = (second.numerator.value(), second.denominator.value())
  claim first.value().plus(second.value()) == ratio.of(a * d + c * b, b * d)
  claim first.value().minus(second.value()) == ratio.of(a * d - c * b, b * d)
  claim first.value().times(second.value()) == ratio.of(a * c, b * d)
  claim (first.value() == second.value()) == (a * d == c * b)

  ratio.unreduced(a, b, c, d)
  if a * d == c * b { ratio.cross_multiplies(a, b, c, d) }
}

pub fn sum(fractions: [Fraction]) -> Fraction {
  claim result.value() == total(fractions)

  var so_far = Fraction.whole(0)
  for at, fraction in fractions {
    invariant so_far.value() == total(fractions[..at])

    so_far = so_far.plus(fraction)
  }

  so_far
}

// This is `==` for code with claims, since lowest terms rest on a gcd that's only tested.
pub fn Fraction.is_worth(self, other: Fraction) -> Bool {
  claim result == (@value() == other.value())

  proof by_parts(self, other)
  @numerator.mul(other.denominator).compare(other.numerator.mul(@denominator)) == 0
}

pub fn Fraction.is_one(self) -> Bool {
  claim result == (@value() == ratio.one())

  @is_worth(Fraction.whole(1))
}

pub fn Fraction.is_share(self) -> Bool {
  claim result == (0 <= @numerator.value() <= @denominator.value())
  claim result == (not @value().is_negative() and @value().is_at_most(ratio.one()))

  @numerator.compare(Integer.from_int(0)) >= 0 and @numerator.compare(@denominator) <= 0
}

// Returns none if the answer doesn't fit in an Int.
pub fn Fraction.round(self, rounding: Round) -> Int? {
  claim if rounding is :floor and result is some(n) { n == @value().floor() }
  claim if rounding is :ceiling and result is some(n) { n == @value().ceiling() }

  rounded = @numerator.div_rounded(@denominator, rounding) else panic("a denominator isn't 0")
  spec (top, bottom) = (@numerator.value(), @denominator.value())
  prove if rounding is :floor { rounded.value() == top.floor_div(bottom) }
  prove if rounding is :ceiling { rounded.value() == top.ceil_div(bottom) }
  proof ratio.rounding_of(top, bottom)
  rounded.to_int()
}

// A percentage with at most four places, such as "12.5%", or else a ratio such as "1/3".
pub Fraction is Shown {
  fn text(self) -> Text {
    millionths = @times(Fraction.whole(1_000_000))
    if millionths.denominator.to_int() == 1 and millionths.numerator.to_int() is some(units) {
      return "{Percent.units(units).text().without_trailing_zeros()}%"
    }

    "{@numerator}/{@denominator}"
  }
}

type Percent = Decimal(4)

// A bare number isn't read, because "1" could mean a whole or one percent.
pub Fraction is FromText {
  misfit = "must be a percentage such as \"12.5%\", or a ratio such as \"1/3\""

  fn read(text: Str) -> Fraction? {
    if text.strip_suffix("%") is some(percent) { return read_percent(percent) }
    (top, bottom) = text.cut('/')
    read_ratio(top, try bottom)
  }
}

fn read_percent(percent: Str) -> Fraction? {
  (units, after_point) = percent.cut('.')
  places = after_point else ""
  if not places.bytes.all(byte => byte.is_digit()) { return none }
  read_ratio("{units}{places}", "100{"0".repeat(places.size)}")
}

fn read_ratio(top: Str, bottom: Str) -> Fraction? {
  numerator = try Integer.parse_decimal(top)
  denominator = try Integer.parse_decimal(bottom)
  if denominator.compare(Integer.from_int(0)) <= 0 { return none }
  in_lowest_terms(numerator, denominator)
}
