// Why `follow` gives everyone their share. What they've kept, plus their share of what's still
// waiting at each stop, is the same after every step.
part of flow

spec fn Stop.on(self, occasion: Occasion) -> Point {
  Point { payee: @payee, song: @song, occasion }
}

spec fn Stop.pays(self, terms: Terms, occasion: Occasion) -> [Stop] {
  (@on(occasion).links(terms) else []).map(link => @next(link.payee))
}

spec fn has_payees_first(terms: Terms, order: [Stop], occasion: Occasion) -> Bool {
  every at, payer in order {
    every stop in payer.pays(terms, occasion) { order[..at].has(stop) }
  }
}

proof fn all_end(terms: Terms, order: [Stop], occasion: Occasion) {
  require has_payees_first(terms, order, occasion), order.size <= reach.longest_route
  claim every stop in order { reach.ends(terms, stop.on(occasion)) }

  prove every at, stop in order { reach.ends(terms, stop.on(occasion)) } by {
    ends_by_position(terms, order, occasion, at, reach.longest_route)
  }
}

proof fn ends_by_position(terms: Terms, order: [Stop], occasion: Occasion, at: Int, steps: Int) {
  require has_payees_first(terms, order, occasion), 0 <= at < order.size, at < steps
  decreases at
  claim reach.ends_within(terms, order[at].on(occasion), steps)

  point = order[at].on(occasion)
  prove every link in point.links(terms) else [] {
    reach.ends_within(terms, point.along(link), steps - 1)
  } by {
    next = order[at].next(link.payee)
    if order[..at].find(next) is some(earlier) {
      ends_by_position(terms, order, occasion, earlier, steps - 1)
    }
  }
}

spec fn kept_by(kept: Tally, whom: Recipients) -> Ratio {
  match whom {
    :everyone => tally.total(kept)
    :only(account) => tally.value_for(kept, account)
  }
}

spec fn on_its_way(
  terms: Terms,
  occasion: Occasion,
  arrived: Arrivals,
  whom: Recipients,
) -> [Ratio] {
  arrived.entry_list()
    .map(entry => entry.value.value().times(reach.share(terms, entry.key.on(occasion), whom)))
}

spec fn in_the_end(
  terms: Terms,
  occasion: Occasion,
  kept: Tally,
  arrived: Arrivals,
  whom: Recipients,
) -> Ratio {
  opaque
  kept_by(kept, whom).plus(ratio.sum(on_its_way(terms, occasion, arrived, whom)))
}

proof fn nothing_on_its_way(terms: Terms, occasion: Occasion, kept: Tally, arrived: Arrivals) {
  require arrived.is_empty()
  claim every whom: Recipients {
    in_the_end(terms, occasion, kept, arrived, whom) == kept_by(kept, whom)
  }
}

proof fn arrival(
  terms: Terms,
  occasion: Occasion,
  kept: Tally,
  before: Arrivals,
  after: Arrivals,
  stop: Stop,
  amount: Ratio,
  whom: Recipients,
) {
  spec share = reach.share(terms, stop.on(occasion), whom)

  require tally.is_added(before, after, stop, amount)

  claim in_the_end(terms, occasion, kept, after, whom)
    == in_the_end(terms, occasion, kept, before, whom).plus(amount.times(share))

  was = on_its_way(terms, occasion, before, whom)
  now = on_its_way(terms, occasion, after, whom)

  // Without this step, the proof takes a long search.
  unfold tally.is_added(before, after, stop, amount)
  if before.position(stop) is some(at) {
    ratio.distributes(before[stop].value(), amount, share)
    ratio.sum_grows_at(was, now, at, amount.times(share))
  } else {
    ratio.identities(amount)
    prove now == was + [amount.times(share)]
  }

  ratio.plus_regroups(kept_by(kept, whom), ratio.sum(was), amount.times(share))
}

proof fn first_arrival(
  terms: Terms,
  occasion: Occasion,
  kept: Tally,
  arrived: Arrivals,
  stop: Stop,
  amount: Ratio,
) {
  require tally.is_added(Arrivals(), arrived, stop, amount)
  claim every whom: Recipients {
    in_the_end(terms, occasion, kept, arrived, whom)
      == kept_by(kept, whom).plus(amount.times(reach.share(terms, stop.on(occasion), whom)))
  } by {
    nothing_on_its_way(terms, occasion, kept, Arrivals())
    arrival(terms, occasion, kept, Arrivals(), arrived, stop, amount, whom)
  }
}

proof fn departure(
  terms: Terms,
  occasion: Occasion,
  kept: Tally,
  before: Arrivals,
  after: Arrivals,
  stop: Stop,
) {
  require before.position(stop) is some(at)
    and identical(after.entry_list(), before.entry_list().swap_removed(at))
  claim every whom: Recipients {
    gone = before[stop].value().times(reach.share(terms, stop.on(occasion), whom))
    in_the_end(terms, occasion, kept, before, whom)
      == in_the_end(terms, occasion, kept, after, whom).plus(gone)
  } by {
    position = before.position(stop) else 0
    was = on_its_way(terms, occasion, before, whom)
    now = on_its_way(terms, occasion, after, whom)
    prove now == was.swap_removed(position)
    ratio.sum_without(was, position)
    ratio.plus_regroups(kept_by(kept, whom), ratio.sum(now), was[position])
    unfold in_the_end(terms, occasion, kept, before, whom)
    unfold in_the_end(terms, occasion, kept, after, whom)
  }
}

// What the recipients will get of an amount, by way of these links.
spec fn sent(terms: Terms, point: Point, amount: Ratio, links: [Link], whom: Recipients) -> Ratio {
  amount.times(ratio.sum(reach.shares_along(terms, point, links, whom)))
}

proof fn division_ends(
  terms: Terms,
  occasion: Occasion,
  kept: Tally,
  others: Arrivals,
  stop: Stop,
  amount: Ratio,
  links: [Link],
) {
  spec point = stop.on(occasion)

  require reach.ends(terms, point), point.links(terms) == links

  claim every whom: Recipients {
    base = in_the_end(terms, occasion, kept, others, whom)
    base.plus(sent(terms, point, amount, links[..0], whom)) == base
      and sent(terms, point, amount, links, whom) == amount.times(reach.share(terms, point, whom))
  } by {
    ratio.identities(amount)
    ratio.identities(in_the_end(terms, occasion, kept, others, whom))
    reach.one_step(terms, point, whom)
  }
}

proof fn portion_arrives(
  terms: Terms,
  occasion: Occasion,
  kept: Tally,
  others: Arrivals,
  before: Arrivals,
  after: Arrivals,
  stop: Stop,
  amount: Ratio,
  links: [Link],
  at: Int,
) {
  spec point = stop.on(occasion)

  require 0 <= at < links.size
  require tally.is_added(before, after, stop.next(links[at].payee), amount.times(links[at].share))

  claim every whom: Recipients {
    base = in_the_end(terms, occasion, kept, others, whom)
    if in_the_end(terms, occasion, kept, before, whom)
        == base.plus(sent(terms, point, amount, links[..at], whom)) {
      in_the_end(terms, occasion, kept, after, whom)
        == base.plus(sent(terms, point, amount, links[..at + 1], whom))
    }
  } by {
    link = links[at]
    onward = reach.share(terms, point.along(link), whom)
    earlier = ratio.sum(reach.shares_along(terms, point, links[..at], whom))
    arrival(
      terms,
      occasion,
      kept,
      before,
      after,
      stop.next(link.payee),
      amount.times(link.share),
      whom,
    )
    prove ratio.sum(reach.shares_along(terms, point, links[..at + 1], whom))
      == earlier.plus(link.share.times(onward))
    ratio.times_regroups(amount, link.share, onward)
    ratio.distributes_from_left(amount, earlier, link.share.times(onward))
    ratio.plus_regroups(
      in_the_end(terms, occasion, kept, others, whom),
      amount.times(earlier),
      amount.times(link.share.times(onward)),
    )
  }
}

proof fn route_ends(
  terms: Terms,
  occasion: Occasion,
  before: Tally,
  after: Tally,
  arrived: Arrivals,
  stop: Stop,
  amount: Ratio,
) {
  spec point = stop.on(occasion)

  require reach.ends(terms, point), point.links(terms) is none
  require every whom: Recipients {
    kept_by(after, whom)
      == kept_by(before, whom).plus(if whom.include(stop.payee) { amount } else { ratio.zero() })
  }

  claim every whom: Recipients {
    in_the_end(terms, occasion, after, arrived, whom)
      == in_the_end(terms, occasion, before, arrived, whom)
        .plus(amount.times(reach.share(terms, point, whom)))
  } by {
    ratio.identities(amount)
    ratio.plus_swaps(
      kept_by(before, whom),
      amount.times(reach.share(terms, point, whom)),
      ratio.sum(on_its_way(terms, occasion, arrived, whom)),
    )
  }
}
