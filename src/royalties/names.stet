// The one walk through a case for its names. It records the role that each name has, so that a
// check on names only has to say which roles it's about. Territories have only one spelling, so
// they're left to `unmatched`.
import ./forecast { Income }
import ./reconcile { Case }
import ./statement { Statement }
import ./terms { Deal, Name, Split, Terms }

// Each kind has its own names, since a song may be named after its writer.
pub type Kind = song | person | dispute

pub table Role | kind: Kind {
  has_splits   | :song
  sampled      | :song
  in_deal      | :song
  has_income   | :song  // on a statement that isn't skipped, or in the forecast
  has_deals    | :person
  has_share    | :person  // as an owner in a split, or by a cut in a deal
  paid_person  | :person  // in a statement's listed payments
  disputed     | :dispute
  paid_fund    | :dispute
}

// Each name in each of its roles, in the order that they first appear. The old terms come first,
// then the new ones, the forecast and the statements.
pub type Names { mentions: Set<(Role, Name)> = Set() }

pub fn Names.has(self, role: Role, name: Name) -> Bool { @mentions.has((role, name)) }

pub fn Names.in_role(self, role: Role) -> List<Name> {
  claim every name: Name { result.has(name) == @has(role, name) }

  @mentions.keys().filter_map(((each, name)) => if each == role { name } else { none })
}

pub fn Names.of_kind(self, kind: Kind) -> Set<Name> {
  var names = Set<Name>()
  for (role, name) in @mentions {
    if role.kind == kind { names.add(name) }
  }

  names
}

pub spec fn has_deal_for(terms: Terms, song: Name) -> Bool {
  any _, deals in terms.deals {
    any deal in deals { deal.songs.has(song) }
  }
}

pub spec fn has_sample_of(terms: Terms, song: Name) -> Bool {
  any _, splits in terms.splits {
    any split in splits { split.samples.has(song) }
  }
}

pub spec fn has_income(case: Case, song: Name) -> Bool {
  case.statements.any(statement => statement.song == song and not case.skips(statement))
    or case.forecast.any(income => income.song == song)
}

// Whether the terms give a song this role.
spec fn gives_role(terms: Terms, role: Role, song: Name) -> Bool {
  (role == :has_splits and terms.splits.has(song))
    or (role == :sampled and has_sample_of(terms, song))
    or (role == :in_deal and has_deal_for(terms, song))
}

// Whether each song has just the roles that it had before, and those that `is_new` gives it.
spec fn Names.has_gained(self, before: Names, is_new: fn(Role, Name) -> Bool) -> Bool {
  every role: Role {
    every song: Name {
      if role.kind == :song {
        @has(role, song) == (before.has(role, song) or is_new(role, song))
      }
    }
  }
}

// Whether each song has just the roles that the case gives it.
pub spec fn Names.has_songs_of(self, case: Case) -> Bool {
  opaque
  @has_gained(Names {}, (role, song) => {
    gives_role(case.before, role, song)
      or gives_role(case.changes, role, song)
      or (role == :has_income and has_income(case, song))
  })
}

pub fn Names.of(case: Case, counted: [read Statement]) -> Names {
  proved require identical(counted, case.counted())
  claim result.has_songs_of(case)

  var names = Names {}
  names.add_terms(case.before)
  names.add_terms(case.changes)
  names.add(:has_income, songs_with_income(case.forecast, counted))
  names.add_payments(counted)
  names
}

// A song may be on millions of statements, and this only copies its name for the first.
fn songs_with_income(forecast: [Income], counted: [read Statement]) -> List<Name> {
  claim every song: Name {
    result.has(song)
      == (forecast.any(each => each.song == song) or counted.any(each => each.song == song))
  }

  var songs = Set<Name>()
  for income in forecast { songs.add(income.song) }
  for statement in counted { songs.add(statement.song) }
  songs.keys()
}

fn Names.add_terms(edit self, terms: Terms) {
  claim @has_gained(old self, (role, song) => gives_role(terms, role, song))

  for song, splits in terms.splits {
    invariant @has_gained(old self, (role, name) => {
      (role == :has_splits and terms.splits.has(name) and not _rest.has(name))
        or (role == :sampled and any done, own in terms.splits {
          not _rest.has(done) and any split in own { split.samples.has(name) }
        })
    })

    @add_splits(song, splits)
  }

  spec with_splits = self
  for earner, deals in terms.deals {
    invariant @has_gained(with_splits, (role, song) => {
      role == :in_deal and any done, own in terms.deals {
        not _rest.has(done) and any deal in own { deal.songs.has(song) }
      }
    })

    @add_deals(earner, deals)
  }
}

fn Names.add_splits(edit self, song: Name, splits: [Split]) {
  claim @has_gained(old self, (role, name) => {
    (role == :has_splits and name == song)
      or (role == :sampled and any split in splits { split.samples.has(name) })
  })

  @mentions.add((:has_splits, song))
  for split in splits {
    @add(:sampled, split.samples.keys())
    @add(:has_share, split.owners.keys())
    @add(:disputed, split.disputed.keys())
  }
}

fn Names.add_deals(edit self, earner: Name, deals: [Deal]) {
  claim @has_gained(
    old self,
    (role, song) => role == :in_deal and any deal in deals { deal.songs.has(song) },
  )

  @mentions.add((:has_deals, earner))
  for deal in deals {
    @add(:in_deal, deal.songs)
    @add(:has_share, deal.cuts.keys())
    @add(:disputed, deal.disputed.keys())
  }
}

fn Names.add_payments(edit self, statements: [read Statement]) {
  claim @has_gained(old self, (_, _) => false)

  for statement in statements {
    paid = statement.paid else continue
    @add(:paid_person, paid.people.keys())
    @add(:paid_fund, paid.held.keys())
  }
}

fn Names.add(edit self, role: Role, take names: List<Name>) {
  claim @has_gained(old self, (each, name) => each == role and (old names).has(name))

  for name in take names { @mentions.add((role, name)) }
}
