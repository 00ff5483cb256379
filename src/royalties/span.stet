// What the written terms do with income that's spread evenly over some days. Claims hold `flow` to
// this, so it goes a day at a time, which that code doesn't.
part proofs/span

import time { DayNumber }
import ./chain
import ./ratio { Ratio }
import ./reach { Point, Recipients }
import ./schedule { Occasion }
import ./terms { Name, Terms, Territory }

// A territory of none stands for any that the terms don't name.
pub data Span { song: Name, territory: Territory?, first: DayNumber, last: DayNumber }
  where first <= last

pub spec fn Span.size(self) -> Int { @last + 1 - @first }

pub spec fn Span.on(self, day: DayNumber) -> Occasion { Occasion { territory: @territory, day } }

pub spec fn Span.origin(self, day: DayNumber) -> Point { reach.start(@song, @on(day)) }

// The part of the whole span's income that ends up with these recipients.
pub spec fn Span.share(self, terms: Terms, whom: Recipients) -> Ratio {
  @share_before(@last + 1, terms, whom)
}

// The part that they get from the days before `end`.
pub spec fn Span.share_before(self, end: Int, terms: Terms, whom: Recipients) -> Ratio {
  opaque

  require @first <= end <= @last + 1
  decreases end - @first

  if end == @first { return ratio.zero() }
  one_day = ratio.of(1, @size())
  @share_before(end - 1, terms, whom)
    .plus(one_day.times(reach.share(terms, @origin(end - 1), whom)))
}

pub spec fn Span.ends(self, terms: Terms) -> Bool {
  every day in @first..=@last { reach.ends(terms, @origin(day)) }
}

// Whether the terms do just the same with the income of two spans.
pub spec fn are_alike(terms: Terms, first: Span, second: Span) -> Bool {
  first.ends(terms) == second.ends(terms)
    and every whom: Recipients { first.share(terms, whom) == second.share(terms, whom) }
}
