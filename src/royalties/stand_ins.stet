// A deal may list a whole catalog, or most of the world. Songs or territories that are on just the
// same lists have the same terms, so one of them can stand in for the rest.

pub type StandIns<N: Key + Copy + Owned> { by_name: Map<N, N>, listings: Listings<N> }

// Returns none for a name that's on no list.
pub fn StandIns.find(self, name: N) -> N? { @by_name.get(name) }

// A name that's on no list stands for itself.
pub fn StandIns.get(self, name: N) -> N { @find(name) else name }

// The positions of the lists that a name is on.
pub fn StandIns.lists_with(self, name: N) -> [Size] { @listings.get(name) else [] }

// Whether the list can't tell a name from its stand-in.
pub spec fn StandIns.suit(self, list: [N]) -> Bool {
  every name: N {
    list.has(name) == (@find(name) is some(stand_in) and list.has(stand_in))
  }
}

pub fn StandIns.of(lists: [List<N>]) -> StandIns<N> {
  claim every list in lists { result.suit(list) }
  claim every at, list in lists {
    every name in list { result.lists_with(name).has(at) }
  }

  listings = listings_of(lists)
  var by_name = Map<N, N>(), firsts = Map<List<Size>, N>()
  for name, positions in listings {
    invariant every key, first in firsts { listings.get(first) == key }
    invariant every each, first in by_name { listings.get(first) == listings.get(each) }
    invariant every each, _ in listings { _rest.has(each) or by_name.has(each) }

    by_name[name] = firsts.get_or_insert(positions, name)
  }

  StandIns { by_name, listings }
}

// The positions of the lists that each name is on.
type Listings<N: Key + Copy + Owned> = Map<N, List<Size>>

spec fn is_on<N: Key + Copy + Owned>(listings: Listings<N>, name: N, at: Size) -> Bool {
  listings.get(name) is some(positions) and positions.has(at)
}

fn listings_of<N: Key + Copy + Owned>(lists: [List<N>]) -> Listings<N> {
  claim every at, list in lists {
    every name: N { is_on(result, name, at) == list.has(name) }
  }

  var listings = Listings<N>()
  for at, list in lists {
    invariant every name: N {
      every other: Size {
        is_on(listings, name, other) == (other < at and lists[other].has(name))
      }
    }

    add_list(edit listings, list, at)
  }

  listings
}

fn add_list<N: Key + Copy + Owned>(edit listings: Listings<N>, list: [N], at: Size) {
  claim has_added(listings, old listings, list, at)

  for done, name in list {
    invariant has_added(listings, old listings, list[..done], at)

    listings.get_or_insert(name, []).push(at)
  }
}

spec fn has_added<N: Key + Copy + Owned>(
  after: Listings<N>,
  before: Listings<N>,
  list: [N],
  at: Size,
) -> Bool {
  every name: N {
    every other: Size {
      is_on(after, name, other) == (is_on(before, name, other) or (other == at and list.has(name)))
    }
  }
}
