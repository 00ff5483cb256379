// What follows from going a day at a time.
part of span

// Days that each give the recipients the same share can be taken together.
pub proof fn steady_days(terms: Terms, days: Span, from: DayNumber, end: Int, whom: Recipients) {
  spec daily = reach.share(terms, days.origin(from), whom)

  require days.first <= from < end <= days.last + 1
  require every day in from..end { reach.share(terms, days.origin(day), whom) == daily }
  decreases end - from

  claim days.share_before(end, terms, whom)
    == days.share_before(from, terms, whom).plus(ratio.of(end - from, days.size()).times(daily))

  if end == from + 1 { return }

  (earlier, one_day) = (ratio.of(end - 1 - from, days.size()), ratio.of(1, days.size()))
  steady_days(terms, days, from, end - 1, whom)
  ratio.parts_add(end - 1 - from, 1, days.size())
  ratio.distributes(earlier, one_day, daily)
  ratio.plus_regroups(
    days.share_before(from, terms, whom),
    earlier.times(daily),
    one_day.times(daily),
  )
}

// If every day gives them the same share, so does the whole span.
proof fn steady_span(terms: Terms, days: Span, whom: Recipients, daily: Ratio) {
  require every day in days.first..days.last + 1 {
    reach.share(terms, days.origin(day), whom) == daily
  }

  claim days.share(terms, whom) == daily

  steady_days(terms, days, days.first, days.last + 1, whom)
  ratio.has_one_form(ratio.one(), days.size(), days.size())
  ratio.identities(daily)
}

pub proof fn alike_throughout(terms: Terms, one_day: Span, days: Span) {
  spec occasion = one_day.on(one_day.first)

  require one_day.song == days.song, one_day.first == one_day.last
  require every day in days.first..=days.last { chain.are_alike(terms, occasion, days.on(day)) }

  claim are_alike(terms, one_day, days)

  prove every whom: Recipients { one_day.share(terms, whom) == days.share(terms, whom) } by {
    daily = reach.share(terms, one_day.origin(one_day.first), whom)
    prove every day in days.first..days.last + 1 {
      reach.share(terms, days.origin(day), whom) == daily
    } by {
      reach.same_share(terms, days.song, occasion, days.on(day), whom)
    }

    steady_span(terms, one_day, whom, daily)
    steady_span(terms, days, whom, daily)
  }

  prove every day in days.first..=days.last {
    reach.ends(terms, days.origin(day)) == reach.ends(terms, one_day.origin(one_day.first))
  } by {
    reach.same_share(terms, days.song, occasion, days.on(day), :everyone)
  }
}

pub proof fn all_is_handed_on(terms: Terms, days: Span) {
  require terms.has_whole_splits(), terms.has_cuts_within_whole(), days.ends(terms)
  claim days.share(terms, :everyone) == ratio.one()

  prove every day in days.first..days.last + 1 {
    reach.share(terms, days.origin(day), :everyone) == ratio.one()
  } by {
    reach.all_is_handed_on(terms, days.origin(day))
  }

  steady_span(terms, days, :everyone, ratio.one())
}

spec fn match_by_day(terms: Terms, one: Span, other: Span) -> Bool {
  one.song == other.song and one.size() == other.size() and every day in one.first..=one.last {
    chain.are_alike(terms, one.on(day), other.on(day - one.first + other.first))
  }
}

pub proof fn alike_by_day(terms: Terms, one: Span, other: Span) {
  spec shift = other.first - one.first

  require match_by_day(terms, one, other)

  claim are_alike(terms, one, other)

  prove every whom: Recipients { one.share(terms, whom) == other.share(terms, whom) } by {
    same_share_for(terms, one, other, one.size(), whom)
  }

  prove if one.ends(terms) { other.ends(terms) } by {
    prove every day in other.first..=other.last { reach.ends(terms, other.origin(day)) } by {
      reach.same_share(terms, one.song, one.on(day - shift), other.on(day), :everyone)
    }
  }

  prove if other.ends(terms) { one.ends(terms) } by {
    prove every day in one.first..=one.last { reach.ends(terms, one.origin(day)) } by {
      reach.same_share(terms, one.song, one.on(day), other.on(day + shift), :everyone)
    }
  }
}

proof fn same_share_for(terms: Terms, one: Span, other: Span, days: Int, whom: Recipients) {
  spec (end, other_end) = (one.first + days, other.first + days)

  require match_by_day(terms, one, other), 0 <= days <= one.size()
  decreases days

  claim one.share_before(end, terms, whom) == other.share_before(other_end, terms, whom)

  if days > 0 {
    same_share_for(terms, one, other, days - 1, whom)
    reach.same_share(terms, one.song, one.on(end - 1), other.on(other_end - 1), whom)
  }
}
