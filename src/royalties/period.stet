// The days that a statement covers. They're kept as numbers, which take a third of a Date's room.
import time { Date, DayNumber, YearMonth }

// Both days count.
pub type Period { pub readonly first: DayNumber, pub readonly last: DayNumber } where first <= last

pub Period is Equal

pub fn Period.on(date: Date) -> Period {
  claim result.first == date.day_number() and result.last == date.day_number()

  Period { first: date.day_number(), last: date.day_number() }
}

// Returns none if the dates are backward.
pub fn Period.of(from: Date, through: Date) -> Period? {
  (first, last) = (from.day_number(), through.day_number())
  if first <= last { Period { first, last } } else { none }
}

// Reads a day, a month or a quarter, as in 2025-06-30, 2025-06 or 2025-Q2.
pub fn Period.read(text: Str) -> Period? {
  if Date.parse(text) is some(date) { return Period.on(date) }
  (year, quarter) = text.cut_text("-Q")
  (first, last) = match quarter {
    none => (text, text)
    some("1") => ("{year}-01", "{year}-03")
    some("2") => ("{year}-04", "{year}-06")
    some("3") => ("{year}-07", "{year}-09")
    some("4") => ("{year}-10", "{year}-12")
    else => return none
  }

  Period.of((try YearMonth.parse(first)).first_day(), (try YearMonth.parse(last)).last_day())
}
