// Ownership that has been checked. Money is only ever routed through an `Ownership`, and
// `Ownership.of` is the only way to get one.
part loops

import graph
import json { Json }
import ./fraction { Fraction, Share }
import ./schedule { Entry, Occasion, Occasions, Schedule }
import ./terms { Deal, Name, Split, Terms, Territory }

// Where money ends up: with a person or a company, or held until a dispute is resolved.
pub type Account = person(Name) | held(Name)

pub Account is Json

pub Account is Shown {
  fn text(self) -> Text {
    match self {
      :person(name) => name
      :held(dispute) => "(held) {dispute}"
    }
  }
}

// A key that sorts people before held funds, and each by name. Rounding goes in this order, so that
// it doesn't depend on the order of the input.
pub fn Account.order(self) -> (Bool, Str) {
  match self {
    :person(name) => (false, name)
    :held(dispute) => (true, dispute)
  }
}

// What a share is paid to. A song passes its income on to its owners, an earner passes it on to
// their publishers and their own account, and an account keeps it.
pub type Payee = song(Name) | earner(Name) | account(Account)

pub fn Payee.name(self) -> Name {
  match self {
    :song(name) | :earner(name) | :account(:person(name)) | :account(:held(name)) => name
  }
}

pub data Portion { payee: Payee, share: Fraction }

pub type Flaw =
  | not_whole(song: Name, split_number: Int, total: Fraction)
  | overlapping_splits(song: Name, occasion: Occasion)
  | cuts_over_whole(earner: Name, deal_number: Int, total: Fraction)
  | overlapping_deals(earner: Name, song: Name?, occasion: Occasion)
  | loops(chain: List<Payee>, song: Name?, occasion: Occasion)  // The last pays the first.

pub Flaw is Shown {
  fn text(self) -> Text {
    match self {
      :not_whole(song, number, total) => "split {number} of \"{song}\" totals {total}, not 100%"
      :overlapping_splits(song, occasion) => "two splits of \"{song}\" apply{occasion}"
      :cuts_over_whole(earner, number, total) =>
        "the cuts in deal {number} of \"{earner}\" total {total}, which is over 100%"
      :overlapping_deals(earner, song, occasion) =>
        "two deals of \"{earner}\" apply{for_song(song)}{occasion}"
      :loops(chain, song, occasion) => {
        names = (chain + chain.first_items(1)).map(payee => "\"{payee.name()}\"")
        "{names.join(" pays ")}, which is a loop{for_song(song)}{occasion}"
      }
    }
  }
}

fn for_song(song: Name?) -> Text {
  if song is some(name) { " for \"{name}\"" } else { "" }
}

pub type Ownership {
  schedules: Map<Payee, Schedule<List<Portion>>>,
  pub readonly occasions: Occasions,
}

pub fn Ownership.of(terms: Terms) -> Ownership {
  claim if succeeds { terms.has_whole_splits() }

  var schedules = Map<Payee, Schedule<List<Portion>>>()
  for song, splits in terms.splits { schedules[:song(song)] = schedule_splits(song, splits) }
  for earner, deals in terms.deals { schedules[:earner(earner)] = schedule_deals(earner, deals) }

  scopes = schedules.values().flat_map(schedule => schedule.entries.map(entry => entry.scope))
  ownership = Ownership { schedules, occasions: Occasions.of(scopes) }
  ownership.refuse_loops()
  ownership
}

fn schedule_splits(song: Name, splits: [Split]) -> Schedule<List<Portion>> {
  claim if succeeds {
    every split in splits { split.is_whole() }
  }

  for at, split in splits {
    total = split.total()
    if not total.is_one() { fail Flaw.not_whole(song, at + 1, total) }
  }

  entries = splits.map(split => Entry { scope: split.scope, value: split_portions(split) })
  Schedule.of(entries) catch e { fail Flaw.overlapping_splits(song, e.occasion) }
}

fn schedule_deals(earner: Name, deals: [Deal]) -> Schedule<List<Portion>> {
  for at, deal in deals {
    total = deal.total()
    if not total.is_share() { fail Flaw.cuts_over_whole(earner, at + 1, total) }
  }

  entries = deals.map(deal => {
    Entry { scope: deal.scope, songs: deal.songs, value: deal_portions(earner, deal) }
  })

  Schedule.of(entries) catch e { fail Flaw.overlapping_deals(earner, e.song, e.occasion) }
}

fn split_portions(split: Split) -> List<Portion> {
  split.owners.map((name, share) => Portion { payee: :earner(name), share })
    + split.samples.map((name, share) => Portion { payee: :song(name), share })
    + held_portions(split.disputed)
}

fn deal_portions(earner: Name, deal: Deal) -> List<Portion> {
  kept = Fraction.whole(1).minus(deal.total())
  deal.cuts.map((name, share) => Portion { payee: :earner(name), share })
    + held_portions(deal.disputed)
    + [Portion { payee: :account(:person(earner)), share: kept }]
}

fn held_portions(disputed: Map<Name, Share>) -> List<Portion> {
  disputed.map((dispute, share) => Portion { payee: :account(:held(dispute)), share })
}

// How a payee divides its share of a song on this occasion, or none if no terms apply. A song of
// none stands for any that the deals don't name.
pub fn Ownership.portions(self, payee: Payee, song: Name?, occasion: Occasion) -> [Portion]? {
  (try @schedules.get(payee)).in_force(song, occasion)
}
