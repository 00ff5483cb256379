// Whole cents, and the rounding that turns exact amounts into them.
import ./fraction { Fraction }
import ./ratio

// All of a case's money is in one currency.
pub type Money = Decimal(2)

pub fn exact_cents(amount: Money) -> Fraction { Fraction.whole(amount.units) }

// The first `count` parts together, to the nearest cent.
pub spec fn rounded_total(parts: [Fraction], count: Int) -> Int {
  require 0 <= count <= parts.size

  fraction.total(parts[..count]).nearest()
}

// Rounds the exact parts of `total`, which are in cents, so that they still add up to it. Each
// moves by less than a cent.
pub fn round_parts(total: Money, parts: [Fraction]) -> List<Money> {
  proved require fraction.total(parts) == ratio.whole(total.units)
  claim result.size == parts.size and result.sum() == total
  claim every at, part in parts { part.value().is_near(result[at].units) }
  claim every at, amount in result {
    amount.units == rounded_total(parts, at + 1) - rounded_total(parts, at)
  }

  // Adding half a cent and rounding down breaks ties the same way on both sides of zero.
  var running_total = Fraction.of(1, 2), given: Money = 0, rounded = List<Money>()
  proof ratio.identities(ratio.of(1, 2))

  for at, part in parts {
    spec so_far = fraction.total(parts[..at])

    invariant running_total.value() == ratio.of(1, 2).plus(so_far)
    invariant rounded.sum() == given
    invariant given.units == rounded_total(parts, at)

    proof {
      prove fraction.total(parts[..at + 1]) == so_far.plus(part.value())
      ratio.plus_regroups(ratio.of(1, 2), so_far, part.value())
      ratio.rounded_step_is_near(so_far, part.value())
    }

    running_total = running_total.plus(part)
    cents = running_total.round(:floor) else panic("a case's money fits in an Int")
    rounded.push(Money.units(cents) - given)
    given = Money.units(cents)
  }

  proof ratio.whole_is_nearest(total.units)
  rounded
}
