// No share is negative, so an account gets at least what any one link leads it to.
part of disputes

pub proof fn whole_terms_hold_them(terms: Terms) {
  require terms.has_whole_splits(), terms.has_cuts_within_whole()
  claim are_held(terms)

  prove every point: Point {
    if reach.ends(terms, point) { is_held_at(terms, point) }
  } by {
    held_at(terms, point)
  }
}

spec fn is_sound(terms: Terms, point: Point) -> Bool {
  terms.has_whole_splits() and terms.has_cuts_within_whole() and reach.ends(terms, point)
}

proof fn held_at(terms: Terms, point: Point) {
  require is_sound(terms, point)
  claim is_held_at(terms, point)

  links_at(terms, point)
  if point.payee is :song(song) and split_at(terms, song, point) is some(split) {
    links_hold_and_pay(terms, point, split.disputed, split.owners)
  }

  if point.payee is :earner(earner) and deal_at(terms, earner, point) is some(deal) {
    links_hold_and_pay(terms, point, deal.disputed, deal.cuts)
  }

  if point.payee is :account(keeper) {
    prove every account: Account {
      reach.share(terms, point, :only(account))
        == if account == keeper { ratio.one() } else { ratio.zero() }
    } by {
      reach.one_step(terms, point, :only(account))
    }
  }
}

proof fn links_at(terms: Terms, point: Point) {
  claim point.links(terms) == match point.payee {
    :song(song) => split_at(terms, song, point).map(split => chain.split_links(split))
    :earner(earner) => deal_at(terms, earner, point).map(deal => chain.deal_links(earner, deal))
    :account(_) => none
  }

  unfold chain.clauses(terms, point.payee)
  unfold chain.links(terms, point.payee, point.song, point.occasion)
}

spec fn has_link(terms: Terms, point: Point, payee: Payee, share: Ratio) -> Bool {
  point.links(terms) is some(links) and links.has(Link { payee, share })
}

proof fn links_hold_and_pay(
  terms: Terms,
  point: Point,
  disputed: Map<Name, Share>,
  earners: Map<Name, Share>,
) {
  require is_sound(terms, point)
  require every dispute, share in disputed {
    has_link(terms, point, :account(:held(dispute)), share.value())
  }

  require every earner, share in earners { has_link(terms, point, :earner(earner), share.value()) }
  claim holds_and_pays(terms, point, disputed, earners)

  prove every dispute, share in disputed { gets(terms, point, :held(dispute), share.value()) } by {
    account_gets_its_link(terms, point, :held(dispute), share.value())
  }

  prove every earner, share in earners {
    gets(terms, point, :person(earner), share.value().times(kept_part(terms, earner, point)))
  } by {
    earner_gets_what_they_keep(terms, point, earner, share.value())
  }
}

proof fn account_gets_its_link(terms: Terms, point: Point, account: Account, share: Ratio) {
  require is_sound(terms, point), has_link(terms, point, :account(account), share)
  claim gets(terms, point, account, share)

  link = Link { payee: :account(account), share }
  reach.every_link_pays(terms, point, link, :only(account), ratio.one())
  ratio.identities(share)
}

proof fn earner_gets_what_they_keep(terms: Terms, point: Point, earner: Name, share: Ratio) {
  spec kept = kept_part(terms, earner, point)

  require is_sound(terms, point), has_link(terms, point, :earner(earner), share)

  claim gets(terms, point, :person(earner), share.times(kept))

  link = Link { payee: :earner(earner), share }
  next = point.along(link)
  reach.ends_along(terms, point, link)
  links_at(terms, next)
  if deal_at(terms, earner, point) is not none {
    account_gets_its_link(terms, next, :person(earner), kept)
  }

  reach.every_link_pays(terms, point, link, :only(:person(earner)), kept)
}
