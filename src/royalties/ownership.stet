// Ownership that has been checked. Money is only ever routed through an `Ownership`, and
// `Ownership.of` is the only way to get one.
part loops, proofs/loops

import json { Json }
import time { DayNumber }
import ./chain { Clause, Link }
import ./cycles
import ./fraction { Fraction, Share }
import ./occasions { Occasions }
import ./ratio
import ./schedule { Entry, Occasion, Schedule }
import ./stand_ins { StandIns }
import ./terms { Deal, Name, Scope, Split, Terms, Territory }

// Where money ends up: with a person or a company, or held until a dispute is resolved.
pub type Account = person(Name) | held(Name)

pub Account is Json

pub Account is Shown {
  fn text(self) -> Text {
    match self {
      :person(name) => name
      :held(dispute) => "(held) {dispute}"
    }
  }
}

// A key that sorts people before held funds, and each by name. Rounding goes in this order, so that
// it doesn't depend on the order of the input.
pub fn Account.order(self) -> (Bool, Str) {
  match self {
    :person(name) => (false, name)
    :held(dispute) => (true, dispute)
  }
}

// What a share is paid to. A song passes its income on to its owners, an earner passes it on to
// their publishers and their own account, and an account keeps it.
pub type Payee = song(Name) | earner(Name) | account(Account)

pub fn Payee.name(self) -> Name {
  match self {
    :song(name) | :earner(name) | :account(:person(name)) | :account(:held(name)) => name
  }
}

pub data Portion { payee: Payee, share: Fraction }

pub spec fn as_links(portions: [Portion]) -> [Link] {
  portions.map(portion => Link { payee: portion.payee, share: portion.share.value() })
}

type Rule = Entry<List<Portion>>

spec fn as_clauses(rules: [Rule]) -> [Clause] {
  rules.map(rule => Clause { limits: rule.limits(), links: as_links(rule.value) })
}

pub type Flaw =
  | not_whole(song: Name, split_number: Int, total: Fraction)
  | overlapping_splits(song: Name, occasion: Occasion)
  | cuts_over_whole(earner: Name, deal_number: Int, total: Fraction)
  | overlapping_deals(earner: Name, song: Name?, occasion: Occasion)
  | loops(chain: List<Payee>, song: Name?, occasion: Occasion)  // The last pays the first.

pub Flaw is Shown {
  fn text(self) -> Text {
    match self {
      :not_whole(song, number, total) => "split {number} of \"{song}\" totals {total}, not 100%"
      :overlapping_splits(song, occasion) => "two splits of \"{song}\" apply{occasion}"
      :cuts_over_whole(earner, number, total) =>
        "the cuts in deal {number} of \"{earner}\" total {total}, which is over 100%"
      :overlapping_deals(earner, song, occasion) =>
        "two deals of \"{earner}\" apply{for_song(song)}{occasion}"
      :loops(payees, song, occasion) => {
        names = (payees + payees.first_items(1)).map(payee => "\"{payee.name()}\"")
        "{names.join(" pays ")}, which is a loop{for_song(song)}{occasion}"
      }
    }
  }
}

fn for_song(song: Name?) -> Text {
  if song is some(name) { " for \"{name}\"" } else { "" }
}

type Schedules = Map<Payee, Schedule<List<Portion>>>

spec fn rules_of(schedules: Schedules, payee: Payee) -> [Rule] {
  schedules.get(payee)?.entries else []
}

spec fn say_the_same(schedules: Schedules, terms: Terms) -> Bool {
  every payee: Payee {
    as_clauses(rules_of(schedules, payee)) == chain.clauses(terms, payee)
  }
}

pub type Ownership {
  schedules: Schedules,
  occasions: Occasions,
  pub readonly terms: ProofOnly<Terms>,  // what it was made from
}
  claim say_the_same(@schedules, @terms)
  claim @terms.has_whole_splits() and @terms.has_cuts_within_whole()
  claim every _, each in @schedules {
    every rule in each.entries { @occasions.account_for(rule.scope) }
  }

pub fn Ownership.of(terms: Terms) -> Ownership {
  claim if succeeds { identical(result.terms, terms) and chain.never_loops(terms) }
  claim if succeeds { chain.is_unambiguous(terms) }

  schedules = schedule_all(terms)
  prove every payee: Payee {
    schedule.never_tie(chain.clauses(terms, payee).map(clause => clause.limits))
  } by {
    if schedules.get(payee) is some(found) { schedule.has_no_ties(found) }
  }

  occasions = occasions_of(schedules)
  ownership = Ownership { schedules, occasions, terms: proof_only(terms) }
  ownership.refuse_loops()
  ownership
}

fn occasions_of(schedules: Schedules) -> Occasions {
  claim every _, each in schedules {
    every rule in each.entries { result.account_for(rule.scope) }
  }

  Occasions.of(schedules.values().flat_map(each => each.entries.map(entry => entry.scope)))
}

fn schedule_all(terms: Terms) -> Schedules {
  claim if succeeds { terms.has_whole_splits() and terms.has_cuts_within_whole() }
  claim if succeeds { say_the_same(result, terms) }

  var schedules = Schedules()
  for song, splits in terms.splits {
    invariant every payee: Payee {
      if payee is :song(name) and terms.splits.has(name) and not _rest.has(name) {
        as_clauses(rules_of(schedules, payee)) == chain.clauses(terms, payee)
      } else {
        not schedules.has(payee)
      }
    }

    schedules[:song(song)] = schedule_splits(song, splits)
  }

  for earner, deals in terms.deals {
    invariant every payee: Payee {
      (payee is :earner(name) and _rest.has(name))
        or as_clauses(rules_of(schedules, payee)) == chain.clauses(terms, payee)
    }

    schedules[:earner(earner)] = schedule_deals(earner, deals)
  }

  schedules
}

fn schedule_splits(song: Name, splits: [Split]) -> Schedule<List<Portion>> {
  claim if succeeds {
    every split in splits { split.is_whole() }
  }

  claim if succeeds { as_clauses(result.entries) == chain.split_clauses(splits) }

  for at, split in splits {
    total = split.total()
    if not total.is_one() { fail Flaw.not_whole(song, at + 1, total) }
  }

  entries = splits.map(split => Entry { scope: split.scope, value: split_portions(split) })
  Schedule.of(entries) catch e { fail Flaw.overlapping_splits(song, e.occasion) }
}

fn schedule_deals(earner: Name, deals: [Deal]) -> Schedule<List<Portion>> {
  claim if succeeds {
    every deal in deals { deal.given_up().is_at_most(ratio.one()) }
  }

  claim if succeeds {
    as_clauses(result.entries) == chain.deal_clauses(earner, deals)
  }

  for at, deal in deals {
    total = deal.total()
    if not total.is_share() { fail Flaw.cuts_over_whole(earner, at + 1, total) }
  }

  entries = deals.map(deal => {
    Entry { scope: deal.scope, songs: deal.songs, value: deal_portions(earner, deal) }
  })

  Schedule.of(entries) catch e { fail Flaw.overlapping_deals(earner, e.song, e.occasion) }
}

fn split_portions(split: Split) -> List<Portion> {
  claim as_links(result) == chain.split_links(split)

  split.owners.map((name, share) => Portion { payee: :earner(name), share })
    + split.samples.map((name, share) => Portion { payee: :song(name), share })
    + held_portions(split.disputed)
}

fn deal_portions(earner: Name, deal: Deal) -> List<Portion> {
  claim as_links(result) == chain.deal_links(earner, deal)

  kept = Fraction.whole(1).minus(deal.total())
  deal.cuts.map((name, share) => Portion { payee: :earner(name), share })
    + held_portions(deal.disputed)
    + [Portion { payee: :account(:person(earner)), share: kept }]
}

fn held_portions(disputed: Map<Name, Share>) -> List<Portion> {
  disputed.map((dispute, share) => Portion { payee: :account(:held(dispute)), share })
}

// How a payee divides its share of a song on this occasion, or none if no terms apply. A song of
// none stands for any that the deals don't name.
pub fn Ownership.portions(self, payee: Payee, song: Name?, occasion: Occasion) -> [Portion]? {
  spec links = chain.links(@terms, payee, song, occasion)
  claim if result is some(found) { links == as_links(found) } else { links is none }

  (try @schedules.get(payee)).in_force(song, occasion)
}

// The occasion that stands for this one, and for all that have the same terms. Its territory does
// so on any day.
pub fn Ownership.standing_for(self, occasion: Occasion) -> Occasion {
  claim chain.are_alike(@terms, result, occasion) by { @cant_tell_apart(result, occasion) }
  claim every day: DayNumber {
    chain.are_alike(@terms, Occasion { ..result, day }, Occasion { ..occasion, day })
  }

  @occasions.standing_for(occasion)
}

// Whether all of the terms stay as they are on this occasion, through the last day.
pub fn Ownership.is_steady(self, occasion: Occasion, last: DayNumber) -> Bool {
  claim every day in occasion.day..=last {
    if result {
      chain.are_alike(@terms, Occasion { ..occasion, day }, occasion)
    }
  } by {
    if result { @cant_tell_apart(Occasion { ..occasion, day }, occasion) }
  }

  @occasions.are_steady(occasion.day, last)
}

// A day through which a payee divides its share of a song as it does on this occasion.
pub fn Ownership.steady_through(self, payee: Payee, song: Name, occasion: Occasion) -> DayNumber {
  claim result >= occasion.day
  claim every day in occasion.day..=result {
    chain.links(@terms, payee, song, Occasion { ..occasion, day })
      == chain.links(@terms, payee, song, occasion)
  } by {
    chain.same_links(@terms, payee, song, Occasion { ..occasion, day }, song, occasion)
  }

  own = @schedules.get(payee) else return schedule.last_day
  own.steady_through(song, occasion)
}

proof fn Ownership.cant_tell_apart(self, first: Occasion, second: Occasion) {
  require every scope: Scope {
    if @occasions.account_for(scope) {
      schedule.includes(scope, first) == schedule.includes(scope, second)
    }
  }

  claim chain.are_alike(@terms, first, second)

  prove every payee: Payee {
    every song: Name {
      chain.links(@terms, payee, song, first) == chain.links(@terms, payee, song, second)
    }
  } by {
    chain.same_links(@terms, payee, song, first, song, second)
  }
}
