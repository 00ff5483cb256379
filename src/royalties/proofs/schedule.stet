// What follows from the way that an entry is chosen.
part of schedule

proof fn chosen_by_key(all: [Limits], song: Name?, occasion: Occasion) {
  spec (territory, day) = (occasion.territory, occasion.day)
  claim chosen(all, song, occasion)
    == (found(all, song, territory, day)
      else found(all, song, none, day)
      else found(all, none, territory, day)
      else found(all, none, none, day))

  prove applying(all, 3, song, occasion)
    == if song is none or territory is none { none } else { found(all, song, territory, day) }
}

proof fn stand_in_is_alike(all: [Limits], songs: StandIns<Name>, song: Name?, occasion: Occasion) {
  spec (indexed, stand_in) = (with_stand_ins(all, songs), song.map(name => songs.get(name)))

  require every limits in all { songs.suit(limits.songs) }

  claim every at, limits in all {
    indexed[at].apply(stand_in, occasion) == limits.apply(song, occasion)
      and indexed[at].specificity() == limits.specificity()
  }

  claim chosen(indexed, stand_in, occasion) == chosen(all, song, occasion)
}

pub proof fn has_no_ties<T: Owned>(checked: Schedule<T>) {
  spec all = checked.limits()
  claim never_tie(all)

  none_indexed_tie(checked)
  prove every song: Name? {
    every occasion: Occasion {
      every later in 0..all.size {
        every at in 0..later { not tie(all[at], all[later], song, occasion) }
      }
    }
  } by {
    stand_in_is_alike(all, checked.songs, song, occasion)
  }
}

proof fn none_indexed_tie<T: Owned>(checked: Schedule<T>) {
  spec all = checked.indexed_limits()
  claim never_tie(all)

  // Two that tied would be indexed under one key, whose tenures don't overlap.
  prove every song: Name? {
    every occasion: Occasion {
      every later in 0..all.size {
        every at in 0..later { not tie(all[at], all[later], song, occasion) }
      }
    }
  } by {
    key: (Name?, Territory?) = (
      if all[at].songs.is_empty() { none } else { song },
      if all[at].scope.territories.is_empty() { none } else { occasion.territory },
    )

    prove is_indexed(checked.index, key, tenure_of(all[at].scope, at))
    prove is_indexed(checked.index, key, tenure_of(all[later].scope, later))
  }
}
