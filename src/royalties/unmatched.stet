// Terms for a misspelled song or territory apply to nothing. They aren't refused, since deals list
// whole catalogs and distributors have their own codes, so the report points them out.
import ./reconcile { Case }
import ./terms { Name, Terms, Territory }

// The names in the old and the new terms that match nothing. Each list is sorted, with no repeats.
pub data Unmatched {
  songs: List<Name> = [],             // Only deals name these.
  territories: List<Territory> = [],  // These are in a scope, but on no statement or forecast line.
}

spec fn has_deal_for(terms: Terms, song: Name) -> Bool {
  any _, deals in terms.deals {
    any deal in deals { deal.songs.has(song) }
  }
}

spec fn splits_name(terms: Terms, song: Name) -> Bool {
  terms.splits.has(song) or any _, splits in terms.splits {
    any split in splits { split.samples.has(song) }
  }
}

spec fn has_scope_for(terms: Terms, territory: Territory) -> Bool {
  (any _, splits in terms.splits {
    any split in splits { split.scope.territories.has(territory) }
  })
    or any _, deals in terms.deals {
      any deal in deals { deal.scope.territories.has(territory) }
    }
}

spec fn is_unmatched_song(case: Case, song: Name) -> Bool {
  (has_deal_for(case.before, song) or has_deal_for(case.changes, song))
    and not (splits_name(case.before, song) or splits_name(case.changes, song))
    and not case.statements.any(statement => statement.song == song)
    and not case.forecast.any(income => income.song == song)
}

spec fn is_unmatched_territory(case: Case, territory: Territory) -> Bool {
  (has_scope_for(case.before, territory) or has_scope_for(case.changes, territory))
    and not case.statements.any(statement => statement.territory == territory)
    and not case.forecast.any(income => income.territory == territory)
}

// Whether these are just the names that match nothing, once each and in order.
pub spec fn are_listed(names: Unmatched, case: Case) -> Bool {
  names.songs.is_sorted()
    and names.songs.all_distinct(song => song)
    and (every song: Name { names.songs.has(song) == is_unmatched_song(case, song) })
    and names.territories.is_sorted()
    and names.territories.all_distinct(territory => territory)
    and every territory: Territory {
      names.territories.has(territory) == is_unmatched_territory(case, territory)
    }
}
