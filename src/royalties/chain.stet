// Who pays whom, by the written terms. Claims hold the code to these definitions, so they have to
// stay plain, and apart from that code.
import ./fraction { Share }
import ./ownership { Payee }
import ./ratio { Ratio }
import ./schedule { Limits, Occasion }
import ./terms { Deal, Name, Split, Terms }

// A share of what one payee receives, which it hands on to another.
pub spec data Link { payee: Payee, share: Ratio }

pub spec fn split_links(split: Split) -> [Link] {
  split.owners.entry_list()
      .map(each => Link { payee: :earner(each.key), share: each.value.value() })
    + split.samples.entry_list()
      .map(each => Link { payee: :song(each.key), share: each.value.value() })
    + held_links(split.disputed)
}

pub spec fn deal_links(earner: Name, deal: Deal) -> [Link] {
  deal.cuts.entry_list().map(each => Link { payee: :earner(each.key), share: each.value.value() })
    + held_links(deal.disputed)
    + [Link { payee: :account(:person(earner)), share: ratio.one().minus(deal.given_up()) }]
}

pub spec fn held_links(disputed: Map<Name, Share>) -> [Link] {
  disputed.entry_list()
    .map(each => Link { payee: :account(:held(each.key)), share: each.value.value() })
}

// A split or a deal.
pub spec data Clause { limits: Limits, links: List<Link> }

pub spec fn split_clauses(splits: [Split]) -> [Clause] {
  splits.map(split => Clause {
    limits: Limits { scope: split.scope, songs: [] },
    links: split_links(split),
  })
}

pub spec fn deal_clauses(earner: Name, deals: [Deal]) -> [Clause] {
  deals.map(deal => Clause {
    limits: Limits { scope: deal.scope, songs: deal.songs },
    links: deal_links(earner, deal),
  })
}

pub spec fn clauses(terms: Terms, payee: Payee) -> [Clause] {
  opaque
  match payee {
    :song(song) => split_clauses(terms.splits.get(song) else [])
    :earner(earner) => deal_clauses(earner, terms.deals.get(earner) else [])
    :account(_) => []
  }
}

// How a payee divides its share of a song on this occasion, or none if no terms apply.
pub spec fn links(terms: Terms, payee: Payee, song: Name?, occasion: Occasion) -> [Link]? {
  opaque
  all = clauses(terms, payee)
  all[try schedule.chosen(all.map(clause => clause.limits), song, occasion)].links
}

pub spec fn pays(
  terms: Terms,
  payer: Payee,
  payee: Payee,
  song: Name?,
  occasion: Occasion,
) -> Bool {
  links(terms, payer, song, occasion) is some(all) and any link in all { link.payee == payee }
}

// Whether each payee pays the next, and the last pays the first.
pub spec fn is_loop(terms: Terms, payees: [Payee], song: Name?, occasion: Occasion) -> Bool {
  payees.size > 0
    and pays(terms, payees[payees.size - 1], payees[0], song, occasion)
    and every at in 1..payees.size { pays(terms, payees[at - 1], payees[at], song, occasion) }
}

pub spec fn never_loops(terms: Terms) -> Bool {
  opaque
  every song: Name? {
    every occasion: Occasion {
      every payees: List<Payee> { not is_loop(terms, payees, song, occasion) }
    }
  }
}

pub proof fn same_links(
  terms: Terms,
  payee: Payee,
  song: Name?,
  occasion: Occasion,
  other_song: Name?,
  other: Occasion,
) {
  require every clause in clauses(terms, payee) {
    clause.limits.apply(song, occasion) == clause.limits.apply(other_song, other)
  }

  claim links(terms, payee, song, occasion) == links(terms, payee, other_song, other)

  schedule.same_choice(
    clauses(terms, payee).map(clause => clause.limits),
    song,
    occasion,
    other_song,
    other,
  )
  unfold links(terms, payee, song, occasion)
  unfold links(terms, payee, other_song, other)
}

// Whether the terms say just the same on two occasions.
pub spec fn are_alike(terms: Terms, first: Occasion, second: Occasion) -> Bool {
  opaque
  every payee: Payee {
    every song: Name {
      links(terms, payee, song, first) == links(terms, payee, song, second)
    }
  }
}

// Whether the links hand on all that arrives, and take nothing from anyone.
pub spec fn is_whole(all: [Link]) -> Bool {
  ratio.sum(all.map(link => link.share)) == ratio.one()
    and every link in all { not link.share.is_negative() }
}

pub proof fn links_are_whole(terms: Terms, payee: Payee, song: Name?, occasion: Occasion) {
  require terms.has_whole_splits(), terms.has_cuts_within_whole()
  claim if links(terms, payee, song, occasion) is some(all) { is_whole(all) }

  if payee is :song(name) {
    prove every split in terms.splits.get(name) else [] { is_whole(split_links(split)) } by {
      split_is_whole(split)
    }
  }

  if payee is :earner(name) {
    prove every deal in terms.deals.get(name) else [] { is_whole(deal_links(name, deal)) } by {
      deal_is_whole(name, deal)
    }
  }

  prove every clause in clauses(terms, payee) { is_whole(clause.links) } by {
    unfold clauses(terms, payee)
  }

  unfold links(terms, payee, song, occasion)
}

proof fn split_is_whole(split: Split) {
  require split.is_whole()
  claim is_whole(split_links(split))

  shares = split.owners.values() + split.samples.values() + split.disputed.values()
  prove split_links(split).map(link => link.share) == shares.map(share => share.value())
}

proof fn deal_is_whole(earner: Name, deal: Deal) {
  require deal.given_up().is_at_most(ratio.one())
  claim is_whole(deal_links(earner, deal))

  cuts = (deal.cuts.values() + deal.disputed.values()).map(share => share.value())
  prove deal_links(earner, deal).map(link => link.share)
    == cuts + [ratio.one().minus(deal.given_up())]
  ratio.leaves_the_rest(deal.given_up())
}
