// Where the written terms send income in the end: an account gets the product of the shares along
// each route that leads to it. `flow` is proved to agree with this, by a much faster method.
part proofs/reach

import ./chain { Link }
import ./ownership { Account, Payee }
import ./ratio { Ratio }
import ./schedule { Occasion }
import ./terms { Name, Terms }

// A point on a route: a payee, who is receiving a share of a song.
pub spec data Point { payee: Payee, song: Name, occasion: Occasion }

pub spec fn start(song: Name, occasion: Occasion) -> Point {
  Point { payee: :song(song), song, occasion }
}

pub spec fn Point.links(self, terms: Terms) -> [Link]? {
  chain.links(terms, @payee, @song, @occasion)
}

// From a sample on, the money is a share of the sampled song.
pub spec fn Point.along(self, link: Link) -> Point {
  if link.payee is :song(sampled) {
    start(sampled, @occasion)
  } else {
    Point { ..self, payee: link.payee }
  }
}

pub spec type Recipients = everyone | only(Account)

// Whether money is theirs if its route ends at this payee. An earner with no deal keeps it.
pub spec fn Recipients.include(self, payee: Payee) -> Bool {
  match self {
    :everyone => true
    :only(account) =>
      payee == :account(account) or (payee is :earner(name) and account == :person(name))
  }
}

// A definition has to end even on terms that loop, so routes are cut off at a length that no list
// can exceed. `flow` proves that none of the routes that income takes is cut off.
pub const longest_route = 1 << 48

// The part of what arrives at a point that ends up with these recipients.
pub spec fn share(terms: Terms, point: Point, whom: Recipients) -> Ratio {
  opaque
  share_within(terms, point, whom, longest_route)
}

spec fn share_within(terms: Terms, point: Point, whom: Recipients, steps: Int) -> Ratio {
  opaque

  decreases steps

  if steps <= 0 { return ratio.zero() }
  links = point.links(terms)
    else return if whom.include(point.payee) { ratio.one() } else { ratio.zero() }
  ratio.sum(
    links.map(link => link.share.times(share_within(terms, point.along(link), whom, steps - 1)))
  )
}

// Whether no route from this point has more than `steps` payees.
pub spec fn ends_within(terms: Terms, point: Point, steps: Int) -> Bool {
  opaque

  decreases steps

  steps > 0 and every link in point.links(terms) else [] {
    ends_within(terms, point.along(link), steps - 1)
  }
}

pub spec fn ends(terms: Terms, point: Point) -> Bool { ends_within(terms, point, longest_route) }
