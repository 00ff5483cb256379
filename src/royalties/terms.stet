// Who owns what, as the parties wrote it down. Nothing here has been checked as a whole: that's
// done by `Ownership.of`.
import json { Json }
import time { Date }
import unicode
import ./fraction { Fraction, Share }
import ./ratio { Ratio }

// A song, a person, a publisher or a dispute. Names are compared exactly, so a stray space would
// quietly make two people of one.
pub type Name = Text where is_name(it), "must be one line, with no space at either end"

// A code has only one spelling, or "de" would quietly miss the terms for "DE".
pub type Territory = Text where is_territory(it), "must be two capital letters, such as \"DE\""

pub fn is_name(text: Str) -> Bool {
  not text.is_empty()
    and unicode.trim(text) == text
    and text.bytes.all(byte => byte >= ' ')
    // Unicode's line breaks
    and not text.chars.any(char => char is '\u{85}' | '\u{2028}' | '\u{2029}')
}

pub fn is_territory(text: Str) -> Bool {
  text.size == 2 and text.bytes.all(byte => byte is 'A'..='Z')
}

// Where and when some terms apply. Both dates are included, and what's left out isn't limited.
pub data Scope { territories: List<Territory> = [], from: Date? = none, through: Date? = none }
  where is_in_order(from, through), "can't end before it begins"

pub fn is_in_order(from: Date?, through: Date?) -> Bool {
  (from else return true) <= (through else return true)
}

// How a song's income is divided. All of the shares together have to total one whole.
pub data Split {
  scope: Scope = Scope {},
  owners: Map<Name, Share> = Map(),
  samples: Map<Name, Share> = Map(),   // Each goes to the owners of a song that this one samples.
  disputed: Map<Name, Share> = Map(),  // Each is held in a fund that's named for the dispute.
}

pub spec fn Split.is_whole(self) -> Bool {
  fraction.total(@owners.values() + @samples.values() + @disputed.values()) == ratio.one()
}

pub fn Split.total(self) -> Fraction {
  claim (result.value() == ratio.one()) == @is_whole()

  fraction.sum(@owners.values() + @samples.values() + @disputed.values())
}

// The cuts that others take from someone's shares, who then keeps the rest. A publisher can have a
// deal too, which is how a sub-publisher is paid.
pub data Deal {
  scope: Scope = Scope {},
  songs: List<Name> = [],  // If this is empty, the deal covers every song.
  cuts: Map<Name, Share> = Map(),
  disputed: Map<Name, Share> = Map(),
}

pub spec fn Deal.given_up(self) -> Ratio { fraction.total(@cuts.values() + @disputed.values()) }

pub fn Deal.total(self) -> Fraction {
  claim result.value() == @given_up()

  fraction.sum(@cuts.values() + @disputed.values())
}

pub data Terms {
  splits: Map<Name, List<Split>> = Map(),  // by song
  deals: Map<Name, List<Deal>> = Map(),    // by who gives up the cuts
}

pub Terms is Json

pub spec fn Terms.has_whole_splits(self) -> Bool {
  every _, splits in @splits {
    every split in splits { split.is_whole() }
  }
}

pub spec fn Terms.has_cuts_within_whole(self) -> Bool {
  every _, deals in @deals {
    every deal in deals { deal.given_up().is_at_most(ratio.one()) }
  }
}

// Each song or person in `changes` gets all of its splits or deals from there, and the others keep
// the ones that they have.
pub fn Terms.with_changes(self, changes: Terms) -> Terms {
  claim every song, splits in changes.splits {
    result.splits.get(song) is some(kept) and identical(kept, splits)
  }

  claim every name: Name {
    identical(result.splits.get(name), changes.splits.get(name) else @splits.get(name))
      and identical(result.deals.get(name), changes.deals.get(name) else @deals.get(name))
  }

  Terms { splits: overlaid(@splits, changes.splits), deals: overlaid(@deals, changes.deals) }
}

fn overlaid<T: Copy + Owned>(base: Map<Name, T>, changes: Map<Name, T>) -> Map<Name, T> {
  claim every name: Name {
    identical(result.get(name), changes.get(name) else base.get(name))
  }

  var changed = copy base
  for key, value in changes { changed[key] = value }

  changed
}
