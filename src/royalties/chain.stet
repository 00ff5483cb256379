// Who pays whom, by the written terms. Claims hold the code to these definitions, so they have to
// stay plain, and apart from that code.
part proofs/chain

import ./fraction { Share }
import ./ownership { Payee }
import ./ratio { Ratio }
import ./schedule { Limits, Occasion }
import ./terms { Deal, Name, Split, Terms }

// A share of what one payee receives, which it hands on to another.
pub spec data Link { payee: Payee, share: Ratio }

pub spec fn split_links(split: Split) -> [Link] {
  split.owners.entry_list()
      .map(each => Link { payee: :earner(each.key), share: each.value.value() })
    + split.samples.entry_list()
      .map(each => Link { payee: :song(each.key), share: each.value.value() })
    + held_links(split.disputed)
}

pub spec fn deal_links(earner: Name, deal: Deal) -> [Link] {
  deal.cuts.entry_list().map(each => Link { payee: :earner(each.key), share: each.value.value() })
    + held_links(deal.disputed)
    + [Link { payee: :account(:person(earner)), share: ratio.one().minus(deal.given_up()) }]
}

pub spec fn held_links(disputed: Map<Name, Share>) -> [Link] {
  disputed.entry_list()
    .map(each => Link { payee: :account(:held(each.key)), share: each.value.value() })
}

// A split or a deal.
pub spec data Clause { limits: Limits, links: List<Link> }

pub spec fn split_clauses(splits: [Split]) -> [Clause] {
  splits.map(split => Clause {
    limits: Limits { scope: split.scope, songs: [] },
    links: split_links(split),
  })
}

pub spec fn deal_clauses(earner: Name, deals: [Deal]) -> [Clause] {
  deals.map(deal => Clause {
    limits: Limits { scope: deal.scope, songs: deal.songs },
    links: deal_links(earner, deal),
  })
}

pub spec fn clauses(terms: Terms, payee: Payee) -> [Clause] {
  opaque
  match payee {
    :song(song) => split_clauses(terms.splits.get(song) else [])
    :earner(earner) => deal_clauses(earner, terms.deals.get(earner) else [])
    :account(_) => []
  }
}

// How a payee divides its share of a song on this occasion, or none if no terms apply.
pub spec fn links(terms: Terms, payee: Payee, song: Name?, occasion: Occasion) -> [Link]? {
  opaque
  all = clauses(terms, payee)
  all[try schedule.chosen(all.map(clause => clause.limits), song, occasion)].links
}

pub spec fn is_unambiguous(terms: Terms) -> Bool {
  every payee: Payee {
    schedule.never_tie(clauses(terms, payee).map(clause => clause.limits))
  }
}

pub spec fn pays(
  terms: Terms,
  payer: Payee,
  payee: Payee,
  song: Name?,
  occasion: Occasion,
) -> Bool {
  links(terms, payer, song, occasion) is some(all) and any link in all { link.payee == payee }
}

// Whether each payee pays the next, and the last pays the first.
pub spec fn is_loop(terms: Terms, payees: [Payee], song: Name?, occasion: Occasion) -> Bool {
  payees.size > 0
    and pays(terms, payees[payees.size - 1], payees[0], song, occasion)
    and every at in 1..payees.size { pays(terms, payees[at - 1], payees[at], song, occasion) }
}

pub spec fn never_loops(terms: Terms) -> Bool {
  opaque
  every song: Name? {
    every occasion: Occasion {
      every payees: List<Payee> { not is_loop(terms, payees, song, occasion) }
    }
  }
}

// Whether the terms say just the same on two occasions.
pub spec fn are_alike(terms: Terms, first: Occasion, second: Occasion) -> Bool {
  opaque
  every payee: Payee {
    every song: Name {
      links(terms, payee, song, first) == links(terms, payee, song, second)
    }
  }
}

// Whether the links hand on all that arrives, and take nothing from anyone.
pub spec fn is_whole(all: [Link]) -> Bool {
  ratio.sum(all.map(link => link.share)) == ratio.one()
    and every link in all { not link.share.is_negative() }
}
