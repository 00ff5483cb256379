// What follows from the definition of a share.
part of reach

proof fn ends_within_more(terms: Terms, point: Point, steps: Int, more: Int) {
  require ends_within(terms, point, steps), steps <= more
  decreases steps
  claim ends_within(terms, point, more)

  prove every link in point.links(terms) else [] {
    ends_within(terms, point.along(link), more - 1)
  } by {
    ends_within_more(terms, point.along(link), steps - 1, more - 1)
  }
}

pub proof fn ends_along(terms: Terms, point: Point, link: Link) {
  require ends(terms, point), point.links(terms) is some(links) and links.has(link)
  claim ends(terms, point.along(link))

  unfold ends_within(terms, point, longest_route)
  ends_within_more(terms, point.along(link), longest_route - 1, longest_route)
}

proof fn another_step_adds_nothing(terms: Terms, point: Point, whom: Recipients, steps: Int) {
  require ends_within(terms, point, steps)
  decreases steps
  claim share_within(terms, point, whom, steps + 1) == share_within(terms, point, whom, steps)

  unfold ends_within(terms, point, steps)
  links = point.links(terms) else []
  prove every link in links {
    share_within(terms, point.along(link), whom, steps)
      == share_within(terms, point.along(link), whom, steps - 1)
  } by {
    another_step_adds_nothing(terms, point.along(link), whom, steps - 1)
  }

  unfold share_within(terms, point, whom, steps + 1)
  unfold share_within(terms, point, whom, steps)
}

// What each link contributes to the recipients' share.
pub spec fn shares_along(terms: Terms, point: Point, links: [Link], whom: Recipients) -> [Ratio] {
  links.map(link => link.share.times(share(terms, point.along(link), whom)))
}

// Where routes end, the cutoff makes no difference.
pub proof fn one_step(terms: Terms, point: Point, whom: Recipients) {
  require ends(terms, point)
  claim share(terms, point, whom) == match point.links(terms) {
    some(links) => ratio.sum(shares_along(terms, point, links, whom))
    none => if whom.include(point.payee) { ratio.one() } else { ratio.zero() }
  }

  unfold ends_within(terms, point, longest_route)
  prove every link in point.links(terms) else [] {
    share(terms, point.along(link), whom)
      == share_within(terms, point.along(link), whom, longest_route - 1)
  } by {
    another_step_adds_nothing(terms, point.along(link), whom, longest_route - 1)
    unfold share(terms, point.along(link), whom)
  }

  unfold share(terms, point, whom)
  unfold share_within(terms, point, whom, longest_route)
}

// The chain hands on all of the income that enters it.
pub proof fn all_is_handed_on(terms: Terms, point: Point) {
  require terms.has_whole_splits(), terms.has_cuts_within_whole(), ends(terms, point)
  claim share(terms, point, :everyone) == ratio.one()

  all_is_handed_on_within(terms, point, longest_route)
}

proof fn all_is_handed_on_within(terms: Terms, point: Point, steps: Int) {
  require terms.has_whole_splits(), terms.has_cuts_within_whole(), ends_within(terms, point, steps)
  decreases steps
  claim share_within(terms, point, :everyone, steps) == ratio.one()

  chain.links_are_whole(terms, point.payee, point.song, point.occasion)
  prove every link in point.links(terms) else [] {
    link.share.times(share_within(terms, point.along(link), :everyone, steps - 1)) == link.share
  } by {
    all_is_handed_on_within(terms, point.along(link), steps - 1)
    ratio.identities(link.share)
  }
}

pub proof fn same_share(
  terms: Terms,
  song: Name,
  first: Occasion,
  second: Occasion,
  whom: Recipients,
) {
  require chain.are_alike(terms, first, second)
  claim share(terms, start(song, first), whom) == share(terms, start(song, second), whom)
  claim ends(terms, start(song, first)) == ends(terms, start(song, second))

  same_share_within(terms, start(song, first), second, whom, longest_route)
}

proof fn same_share_within(
  terms: Terms,
  point: Point,
  occasion: Occasion,
  whom: Recipients,
  steps: Int,
) {
  spec twin = Point { ..point, occasion }

  require chain.are_alike(terms, point.occasion, occasion)
  decreases steps

  claim share_within(terms, point, whom, steps) == share_within(terms, twin, whom, steps)
  claim ends_within(terms, point, steps) == ends_within(terms, twin, steps)

  if steps > 0 {
    prove point.links(terms) == twin.links(terms)
    prove every link in point.links(terms) else [] {
      share_within(terms, point.along(link), whom, steps - 1)
          == share_within(terms, twin.along(link), whom, steps - 1)
        and ends_within(terms, point.along(link), steps - 1)
          == ends_within(terms, twin.along(link), steps - 1)
    } by {
      same_share_within(terms, point.along(link), occasion, whom, steps - 1)
    }
  }

  unfold share_within(terms, point, whom, steps)
  unfold share_within(terms, twin, whom, steps)
  unfold ends_within(terms, point, steps)
  unfold ends_within(terms, twin, steps)
}

proof fn none_is_negative(terms: Terms, point: Point, whom: Recipients, steps: Int) {
  require terms.has_whole_splits(), terms.has_cuts_within_whole()
  decreases steps
  claim not share_within(terms, point, whom, steps).is_negative()

  if steps > 0 and point.links(terms) is some(links) {
    chain.links_are_whole(terms, point.payee, point.song, point.occasion)
    prove every link in links {
      not link.share.times(share_within(terms, point.along(link), whom, steps - 1)).is_negative()
    } by {
      none_is_negative(terms, point.along(link), whom, steps - 1)
    }

    ratio.sum_covers_each(
      links.map(link => link.share.times(share_within(terms, point.along(link), whom, steps - 1)))
    )
  }
}

// If the recipients get at least `onward` of what goes along a link, no other link takes that away.
pub proof fn every_link_pays(
  terms: Terms,
  point: Point,
  link: Link,
  whom: Recipients,
  onward: Ratio,
) {
  spec links = point.links(terms) else []

  require terms.has_whole_splits(), terms.has_cuts_within_whole(), ends(terms, point)
  require links.has(link), onward.is_at_most(share(terms, point.along(link), whom))

  claim link.share.times(onward).is_at_most(share(terms, point, whom))

  chain.links_are_whole(terms, point.payee, point.song, point.occasion)
  prove every each in links {
    not each.share.times(share(terms, point.along(each), whom)).is_negative()
  } by {
    none_is_negative(terms, point.along(each), whom, longest_route)
    unfold share(terms, point.along(each), whom)
    ratio.scaling_keeps_order(each.share, ratio.zero(), share(terms, point.along(each), whom))
    ratio.identities(each.share)
  }

  one_step(terms, point, whom)
  ratio.sum_covers_each(shares_along(terms, point, links, whom))
  beyond = share(terms, point.along(link), whom)
  ratio.scaling_keeps_order(link.share, onward, beyond)
  ratio.order_chains(link.share.times(onward), link.share.times(beyond), share(terms, point, whom))
}
