// What follows from the definition of a link.
part of chain

pub proof fn same_links(
  terms: Terms,
  payee: Payee,
  song: Name?,
  occasion: Occasion,
  other_song: Name?,
  other: Occasion,
) {
  require every clause in clauses(terms, payee) {
    clause.limits.apply(song, occasion) == clause.limits.apply(other_song, other)
  }

  claim links(terms, payee, song, occasion) == links(terms, payee, other_song, other)
}

pub proof fn links_are_whole(terms: Terms, payee: Payee, song: Name?, occasion: Occasion) {
  require terms.has_whole_splits(), terms.has_cuts_within_whole()
  claim if links(terms, payee, song, occasion) is some(all) { is_whole(all) }

  if payee is :song(name) {
    prove every split in terms.splits.get(name) else [] { is_whole(split_links(split)) } by {
      split_is_whole(split)
    }
  }

  if payee is :earner(name) {
    prove every deal in terms.deals.get(name) else [] { is_whole(deal_links(name, deal)) } by {
      deal_is_whole(name, deal)
    }
  }

  prove every clause in clauses(terms, payee) { is_whole(clause.links) }
}

proof fn split_is_whole(split: Split) {
  require split.is_whole()
  claim is_whole(split_links(split))

  shares = split.owners.values() + split.samples.values() + split.disputed.values()
  prove split_links(split).map(link => link.share) == shares.map(share => share.value())
}

proof fn deal_is_whole(earner: Name, deal: Deal) {
  require deal.given_up().is_at_most(ratio.one())
  claim is_whole(deal_links(earner, deal))

  cuts = (deal.cuts.values() + deal.disputed.values()).map(share => share.value())
  prove deal_links(earner, deal).map(link => link.share)
    == cuts + [ratio.one().minus(deal.given_up())]
  ratio.leaves_the_rest(deal.given_up())
}
