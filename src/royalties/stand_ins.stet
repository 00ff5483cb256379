// A deal may list a whole catalog. Songs that are on just the same lists have the same terms, so
// one of them can stand in for the rest.
import ./terms { Name }

pub type StandIns { by_song: Map<Name, Name> }

// A song that's on no list stands for itself.
pub fn StandIns.get(self, song: Name) -> Name { @by_song.get(song) else song }

// Whether none of the lists can tell a song from its stand-in.
pub spec fn StandIns.suit(self, lists: [List<Name>]) -> Bool {
  every list in lists {
    every song: Name { list.has(@get(song)) == list.has(song) }
  }
}

pub fn StandIns.of(lists: [List<Name>]) -> StandIns {
  claim result.suit(lists)

  listings = listings_of(lists)
  var by_song = Map<Name, Name>(), firsts = Map<List<Size>, Name>()
  for song, positions in listings {
    invariant every key, first in firsts { listings.get(first) == key }
    invariant every each, first in by_song { listings.get(first) == listings.get(each) }

    by_song[song] = firsts.get_or_insert(positions, song)
  }

  StandIns { by_song }
}

// The positions of the lists that each song is on.
type Listings = Map<Name, List<Size>>

spec fn is_on(listings: Listings, song: Name, at: Size) -> Bool {
  listings.get(song) is some(positions) and positions.has(at)
}

fn listings_of(lists: [List<Name>]) -> Listings {
  claim every at, list in lists {
    every song: Name { is_on(result, song, at) == list.has(song) }
  }

  var listings = Listings()
  for at, list in lists {
    invariant every song: Name {
      every other: Size {
        is_on(listings, song, other) == (other < at and lists[other].has(song))
      }
    }

    add_list(edit listings, list, at)
  }

  listings
}

fn add_list(edit listings: Listings, list: [Name], at: Size) {
  claim has_added(listings, old listings, list, at)

  for done, song in list {
    invariant has_added(listings, old listings, list[..done], at)

    listings.get_or_insert(song, []).push(at)
  }
}

spec fn has_added(after: Listings, before: Listings, list: [Name], at: Size) -> Bool {
  every song: Name {
    every other: Size {
      is_on(after, song, other) == (is_on(before, song, other) or (other == at and list.has(song)))
    }
  }
}
