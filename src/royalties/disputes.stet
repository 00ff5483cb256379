// The rule that a disputed share is held while the others keep paying. It's worded from the splits
// and deals themselves, so that it would catch a mistake that `chain` or `reach` shared with the
// code.
part proofs/disputes

import ./chain { Link }
import ./fraction { Share }
import ./ownership { Account, Payee }
import ./ratio { Ratio }
import ./reach { Point }
import ./schedule { Limits }
import ./terms { Deal, Name, Split, Terms }

spec fn split_at(terms: Terms, song: Name, point: Point) -> Split? {
  splits = terms.splits.get(song) else []
  limits = splits.map(split => Limits { scope: split.scope, songs: [] })
  splits[try schedule.chosen(limits, point.song, point.occasion)]
}

spec fn deal_at(terms: Terms, earner: Name, point: Point) -> Deal? {
  deals = terms.deals.get(earner) else []
  limits = deals.map(deal => Limits { scope: deal.scope, songs: deal.songs })
  deals[try schedule.chosen(limits, point.song, point.occasion)]
}

// Whether an account gets this much of what reaches a point. Other routes may bring it more.
spec fn gets(terms: Terms, point: Point, account: Account, share: Ratio) -> Bool {
  opaque
  share.is_at_most(reach.share(terms, point, :only(account)))
}

// The part of their share that an earner keeps.
spec fn kept_part(terms: Terms, earner: Name, point: Point) -> Ratio {
  deal = deal_at(terms, earner, point) else return ratio.one()
  ratio.one().minus(deal.given_up())
}

// Whether each fund gets its disputed share, and each earner their own, less their deal's cuts.
spec fn holds_and_pays(
  terms: Terms,
  point: Point,
  disputed: Map<Name, Share>,
  earners: Map<Name, Share>,
) -> Bool {
  (every dispute, share in disputed { gets(terms, point, :held(dispute), share.value()) })
    and every earner, share in earners {
      gets(terms, point, :person(earner), share.value().times(kept_part(terms, earner, point)))
    }
}

spec fn is_held_at(terms: Terms, point: Point) -> Bool {
  match point.payee {
    :song(song) => {
      split = split_at(terms, song, point) else return true
      holds_and_pays(terms, point, split.disputed, split.owners)
    }
    :earner(earner) => {
      deal = deal_at(terms, earner, point) else return true
      holds_and_pays(terms, point, deal.disputed, deal.cuts)
    }
    // What's in a fund stays there, and reaches nobody else.
    :account(keeper) => every account: Account {
      reach.share(terms, point, :only(account))
        == if account == keeper { ratio.one() } else { ratio.zero() }
    }
  }
}

// Whether the rule holds at every point that income can pass.
pub spec fn are_held(terms: Terms) -> Bool {
  opaque
  every point: Point {
    if reach.ends(terms, point) { is_held_at(terms, point) }
  }
}
