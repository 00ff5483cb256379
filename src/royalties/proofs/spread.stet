// Why following several days together is as good as following each of them.
part of flow

spec fn stay_the_same(terms: Terms, stops: [Stop], occasion: Occasion, day: DayNumber) -> Bool {
  every stop in stops {
    stop.on(Occasion { ..occasion, day }).links(terms) == stop.on(occasion).links(terms)
  }
}

// A share depends only on the stops that the money reaches.
proof fn same_routes(
  terms: Terms,
  order: [Stop],
  occasion: Occasion,
  day: DayNumber,
  start: Stop,
  whom: Recipients,
) {
  spec later = Occasion { ..occasion, day }

  require order.has(start), order.size <= reach.longest_route
  require has_payees_first(terms, order, occasion), stay_the_same(terms, order, occasion, day)

  claim reach.ends(terms, start.on(later))
  claim reach.share(terms, start.on(later), whom) == reach.share(terms, start.on(occasion), whom)

  prove has_payees_first(terms, order, later)
  all_end(terms, order, occasion)
  if order.find(start) is some(at) { same_by_position(terms, order, occasion, day, at, whom) }
}

proof fn same_by_position(
  terms: Terms,
  order: [Stop],
  occasion: Occasion,
  day: DayNumber,
  at: Int,
  whom: Recipients,
) {
  spec later = Occasion { ..occasion, day }

  require 0 <= at < order.size
  require has_payees_first(terms, order, occasion), stay_the_same(terms, order, occasion, day)
  require every stop in order {
    reach.ends(terms, stop.on(occasion)) and reach.ends(terms, stop.on(later))
  }

  decreases at

  claim reach.share(terms, order[at].on(later), whom)
    == reach.share(terms, order[at].on(occasion), whom)

  (point, twin) = (order[at].on(occasion), order[at].on(later))
  links = point.links(terms) else []
  prove every link in links {
    reach.share(terms, twin.along(link), whom) == reach.share(terms, point.along(link), whom)
  } by {
    if order[..at].find(order[at].next(link.payee)) is some(earlier) {
      same_by_position(terms, order, occasion, day, earlier, whom)
    }
  }

  prove reach.shares_along(terms, twin, links, whom)
    == reach.shares_along(terms, point, links, whom)
  reach.one_step(terms, point, whom)
  reach.one_step(terms, twin, whom)
}

// Whether everyone has had their part of the revenue's days before `end`.
spec fn is_spread(terms: Terms, revenue: Revenue, end: Int, before: Tally, after: Tally) -> Bool {
  days = revenue.span()
  days.first <= end <= days.last + 1
    and (every day in days.first..end { reach.ends(terms, days.origin(day)) })
    and every whom: Recipients {
      kept_by(after, whom) == kept_by(before, whom)
        .plus(revenue.amount.value().times(days.share_before(end, terms, whom)))
    }
}

proof fn nothing_is_spread(terms: Terms, revenue: Revenue, kept: Tally) {
  spec days = revenue.span()
  claim is_spread(terms, revenue, days.first, kept, kept)

  ratio.identities(revenue.amount.value())
  prove every whom: Recipients {
    kept_by(kept, whom) == kept_by(kept, whom)
      .plus(revenue.amount.value().times(days.share_before(days.first, terms, whom)))
  } by {
    ratio.identities(kept_by(kept, whom))
  }
}

proof fn more_is_spread(
  terms: Terms,
  revenue: Revenue,
  order: [Stop],
  from: DayNumber,
  end: Int,
  at_first: Tally,
  before: Tally,
  after: Tally,
) {
  spec (days, cents) = (revenue.span(), revenue.amount.value())
  spec (start, occasion) = (Stop { payee: :song(days.song), song: days.song }, days.on(from))
  spec portion = ratio.of(end - from, days.size())

  require from < end <= days.last + 1, is_spread(terms, revenue, from, at_first, before)
  require order.has(start), order.size <= reach.longest_route
  require has_payees_first(terms, order, occasion)
  require every day in from..end { stay_the_same(terms, order, occasion, day) }
  require every whom: Recipients {
    kept_by(after, whom) == kept_by(before, whom)
      .plus(cents.times(portion).times(reach.share(terms, start.on(occasion), whom)))
  }

  claim is_spread(terms, revenue, end, at_first, after)

  prove every day in from..end { reach.ends(terms, days.origin(day)) } by {
    same_routes(terms, order, occasion, day, start, :everyone)
  }

  prove every whom: Recipients {
    kept_by(after, whom)
      == kept_by(at_first, whom).plus(cents.times(days.share_before(end, terms, whom)))
  } by {
    daily = reach.share(terms, days.origin(from), whom)
    so_far = days.share_before(from, terms, whom)
    prove every day in from..end { reach.share(terms, days.origin(day), whom) == daily } by {
      same_routes(terms, order, occasion, day, start, whom)
    }

    span.steady_days(terms, days, from, end, whom)
    ratio.times_regroups(cents, portion, daily)
    ratio.distributes_from_left(cents, so_far, portion.times(daily))
    ratio.plus_regroups(
      kept_by(at_first, whom),
      cents.times(so_far),
      cents.times(portion.times(daily)),
    )
  }
}
