// The one walk through a case for its names. It records the role that each name has, so that a
// check on names only has to say which roles it's about.
import ./reconcile { Case }
import ./statement { Statement }
import ./terms { Name, Terms }

// Each kind has its own names, since a song may be named after its writer.
pub type Kind = song | person | dispute

pub table Role | kind: Kind {
  has_splits   | :song
  sampled      | :song
  in_deal      | :song
  has_income   | :song  // on a statement that isn't skipped, or in the forecast
  has_deals    | :person
  has_share    | :person  // as an owner in a split, or by a cut in a deal
  paid_person  | :person  // in a statement's listed payments
  disputed     | :dispute
  paid_fund    | :dispute
}

// Each name in each of its roles, in the order that they first appear. The old terms come first,
// then the new ones, the forecast and the statements.
pub type Names { mentions: Set<(Role, Name)> = Set() }

pub fn Names.has(self, role: Role, name: Name) -> Bool { @mentions.has((role, name)) }

pub fn Names.in_role(self, role: Role) -> List<Name> {
  claim every name: Name { result.has(name) == @has(role, name) }

  @mentions.keys().filter_map(((each, name)) => if each == role { name } else { none })
}

pub fn Names.of_kind(self, kind: Kind) -> Set<Name> {
  var names = Set<Name>()
  for (role, name) in @mentions {
    if role.kind == kind { names.add(name) }
  }

  names
}

pub spec fn has_deal_for(terms: Terms, song: Name) -> Bool {
  any _, deals in terms.deals {
    any deal in deals { deal.songs.has(song) }
  }
}

pub spec fn has_sample_of(terms: Terms, song: Name) -> Bool {
  any _, splits in terms.splits {
    any split in splits { split.samples.has(song) }
  }
}

pub spec fn has_income(case: Case, song: Name) -> Bool {
  case.statements.any(statement => statement.song == song and not case.skips(statement))
    or case.forecast.any(income => income.song == song)
}

// Whether the terms give a song this role.
spec fn is_in(terms: Terms, role: Role, song: Name) -> Bool {
  (role == :has_splits and terms.splits.has(song))
    or (role == :sampled and has_sample_of(terms, song))
    or (role == :in_deal and has_deal_for(terms, song))
}

// Whether each song has just the roles that the case gives it.
pub spec fn Names.has_songs_of(self, case: Case) -> Bool {
  every role: Role {
    every song: Name {
      if role.kind == :song {
        @has(role, song)
          == (is_in(case.before, role, song)
            or is_in(case.changes, role, song)
            or (role == :has_income and has_income(case, song)))
      }
    }
  }
}

pub fn Names.of(case: Case, counted: [read Statement]) -> Names {
  proved require identical(counted, case.counted())
  claim result.has_songs_of(case)

  var names = Names {}
  names.add_terms(case.before)
  names.add_terms(case.changes)
  names.add_all(:has_income, songs_with_income(case, counted))
  for statement in counted {
    paid = statement.paid else continue
    names.add_all(:paid_person, paid.people.keys())
    names.add_all(:paid_fund, paid.held.keys())
  }

  names
}

// A song may be on millions of statements, and this only copies its name once.
fn songs_with_income(case: Case, counted: [read Statement]) -> List<Name> {
  proved require identical(counted, case.counted())
  claim every song: Name { result.has(song) == has_income(case, song) }

  var songs = Set<Name>()
  for income in case.forecast { songs.add(income.song) }
  for statement in counted { songs.add(statement.song) }
  songs.keys()
}

fn Names.add_terms(edit self, terms: Terms) {
  for song, splits in terms.splits {
    @add(:has_splits, song)
    for split in splits {
      @add_all(:sampled, split.samples.keys())
      @add_all(:has_share, split.owners.keys())
      @add_all(:disputed, split.disputed.keys())
    }
  }

  for earner, deals in terms.deals {
    @add(:has_deals, earner)
    for deal in deals {
      @add_all(:in_deal, deal.songs)
      @add_all(:has_share, deal.cuts.keys())
      @add_all(:disputed, deal.disputed.keys())
    }
  }
}

fn Names.add(edit self, role: Role, name: Name) { @mentions.add((role, name)) }

fn Names.add_all(edit self, role: Role, names: [Name]) {
  for name in names { @add(role, name) }
}
