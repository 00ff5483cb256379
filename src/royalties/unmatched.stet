// Terms for a misspelled song or territory apply to nothing. They aren't refused, since deals list
// whole catalogs and distributors have their own codes, so the report points them out.
import ./forecast { Income }
import ./names { Names, has_deal_for, has_income, has_sample_of }
import ./reconcile { Case }
import ./statement { Statement }
import ./terms { Name, Terms, Territory }

// The names in the old and the new terms that match nothing. Each list is sorted, with no repeats.
// A statement that's skipped is no match.
pub data Unmatched {
  songs: List<Name>,             // Only deals name these.
  territories: List<Territory>,  // These are in a scope, but on no statement or forecast line.
}

pub fn Unmatched.is_empty(self) -> Bool { @songs.is_empty() and @territories.is_empty() }

spec fn is_in_splits(terms: Terms, song: Name) -> Bool {
  terms.splits.has(song) or has_sample_of(terms, song)
}

spec fn has_scope_for(terms: Terms, territory: Territory) -> Bool {
  (any _, splits in terms.splits {
    any split in splits { split.scope.territories.has(territory) }
  })
    or any _, deals in terms.deals {
      any deal in deals { deal.scope.territories.has(territory) }
    }
}

spec fn is_unmatched_song(case: Case, song: Name) -> Bool {
  (has_deal_for(case.before, song) or has_deal_for(case.changes, song))
    and not (is_in_splits(case.before, song) or is_in_splits(case.changes, song))
    and not has_income(case, song)
}

spec fn is_unmatched_territory(case: Case, territory: Territory) -> Bool {
  (has_scope_for(case.before, territory) or has_scope_for(case.changes, territory))
    and not case.statements.any(each => each.territory == territory and not case.skips(each))
    and not case.forecast.any(income => income.territory == territory)
}

// Whether these are just the names that match nothing, once each and in order.
pub spec fn are_listed(names: Unmatched, case: Case) -> Bool {
  names.songs.is_sorted()
    and names.songs.all_distinct(song => song)
    and (every song: Name { names.songs.has(song) == is_unmatched_song(case, song) })
    and names.territories.is_sorted()
    and names.territories.all_distinct(territory => territory)
    and every territory: Territory {
      names.territories.has(territory) == is_unmatched_territory(case, territory)
    }
}

pub fn find(case: Case, counted: [read Statement], names: Names) -> Unmatched {
  proved require identical(counted, case.counted()) and names.has_songs_of(case)
  claim are_listed(result, case)

  Unmatched {
    songs: in_order(unmatched_songs(names)),
    territories: in_order(unmatched_territories(case, counted)),
  }
}

fn unmatched_songs(names: Names) -> Set<Name> {
  Set.of(names.in_role(:in_deal).filter(song => {
    not (names.has(:has_splits, song) or names.has(:sampled, song) or names.has(:has_income, song))
  }))
}

fn unmatched_territories(case: Case, counted: [read Statement]) -> Set<Territory> {
  proved require identical(counted, case.counted())
  claim every territory: Territory {
    result.has(territory) == is_unmatched_territory(case, territory)
  }

  territories_in_scopes(case.before)
    .union(territories_in_scopes(case.changes))
    .difference(territories_with_income(case.forecast, counted))
}

fn territories_with_income(forecast: [Income], counted: [read Statement]) -> Set<Territory> {
  claim every territory: Territory {
    result.has(territory)
      == (forecast.any(each => each.territory == territory)
        or counted.any(each => each.territory == territory))
  }

  var territories = Set<Territory>()
  for income in forecast { territories.add(income.territory) }
  for statement in counted { territories.add(statement.territory) }
  territories
}

fn territories_in_scopes(terms: Terms) -> Set<Territory> {
  claim every territory: Territory { result.has(territory) == has_scope_for(terms, territory) }

  of_splits =
    terms.splits.values().flat_map(splits => splits.flat_map(split => split.scope.territories))
  of_deals = terms.deals.values().flat_map(deals => deals.flat_map(deal => deal.scope.territories))
  Set.of(of_splits + of_deals)
}

fn in_order<T: Key + Copy + Ordered>(names: Set<T>) -> List<T> {
  claim result.is_sorted() and result.all_distinct(name => name)
  claim every name: T { result.has(name) == names.has(name) }

  names.keys().sorted()
}
