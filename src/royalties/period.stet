// The days that a statement covers. They're kept as numbers, which take a third of a Date's room.
import time { Date, DayNumber }

// Both days count.
pub type Period { pub readonly first: DayNumber, pub readonly last: DayNumber } where first <= last

pub Period is Equal

pub fn Period.on(date: Date) -> Period {
  claim result.first == date.day_number() and result.last == date.day_number()

  Period { first: date.day_number(), last: date.day_number() }
}

// Returns none if the dates are backward.
pub fn Period.of(from: Date, through: Date) -> Period? {
  (first, last) = (from.day_number(), through.day_number())
  if first <= last { Period { first, last } } else { none }
}
