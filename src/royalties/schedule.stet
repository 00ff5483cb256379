// Which of a song's splits, or a person's deals, applies in each territory and on each day.
part proofs/schedule

import time { Date, DayNumber }
import ./stand_ins { StandIns }
import ./terms { Name, Scope, Territory }

pub const first_day: DayNumber = -719_528
pub const last_day: DayNumber = 2_932_896

// Where and when income was earned. A territory of none stands for any that the terms don't name.
pub data Occasion { territory: Territory?, day: DayNumber }

pub Occasion is Shown {
  fn text(self) -> Text {
    place = if @territory is some(territory) { " in {territory}" } else { "" }
    if @day == first_day { place } else { "{place} on {Date.from_day_number(@day)}" }
  }
}

// Two entries apply on this occasion, and neither is more specific.
pub data Overlap { song: Name?, occasion: Occasion }

// An entry that lists no songs is for all of them.
pub data Entry<T: Owned> { scope: Scope, songs: List<Name> = [], value: T }

pub fn first_day_of(scope: Scope) -> DayNumber {
  if scope.from is some(date) { date.day_number() } else { first_day }
}

pub fn last_day_of(scope: Scope) -> DayNumber {
  if scope.through is some(date) { date.day_number() } else { last_day }
}

pub spec fn spans(scope: Scope, day: DayNumber) -> Bool {
  not (scope.from is some(from) and day < from.day_number())
    and not (scope.through is some(through) and day > through.day_number())
}

// An empty list has no limit. Only that allows none, which stands for any unlisted name.
pub spec fn allows<N: Equal>(listed: [N], name: N?) -> Bool {
  listed.is_empty() or (name is some(wanted) and listed.has(wanted))
}

pub spec fn includes(scope: Scope, occasion: Occasion) -> Bool {
  allows(scope.territories, occasion.territory) and spans(scope, occasion.day)
}

// What a split or a deal is limited to.
pub spec data Limits { scope: Scope, songs: List<Name> }

pub spec fn Entry.limits(self) -> Limits { Limits { scope: @scope, songs: @songs } }

pub spec fn Limits.apply(self, song: Name?, occasion: Occasion) -> Bool {
  allows(@songs, song) and includes(@scope, occasion)
}

// Naming the song counts for more than naming the territory.
pub spec fn Limits.specificity(self) -> Int {
  (if @songs.is_empty() { 0 } else { 2 }) + (if @scope.territories.is_empty() { 0 } else { 1 })
}

// Whether no two limits that apply together are equally specific.
pub spec fn never_tie(all: [Limits]) -> Bool {
  opaque
  every song: Name? {
    every occasion: Occasion {
      every later in 0..all.size {
        every at in 0..later { not tie(all[at], all[later], song, occasion) }
      }
    }
  }
}

spec fn tie(first: Limits, second: Limits, song: Name?, occasion: Occasion) -> Bool {
  first.apply(song, occasion)
    and second.apply(song, occasion)
    and first.specificity() == second.specificity()
}

// The position of the most specific limits that apply.
pub spec fn chosen(all: [Limits], song: Name?, occasion: Occasion) -> Int? {
  opaque

  claim if result is some(at) { 0 <= at < all.size and all[at].apply(song, occasion) }
  claim every other in all {
    if other.apply(song, occasion) {
      result is some(at) and all[at].specificity() >= other.specificity()
    }
  }

  applying(all, 3, song, occasion)
    else applying(all, 2, song, occasion)
    else applying(all, 1, song, occasion)
    else applying(all, 0, song, occasion)
}

spec fn applying(all: [Limits], specificity: Int, song: Name?, occasion: Occasion) -> Int? {
  all.find_where(limits => limits.specificity() == specificity and limits.apply(song, occasion))
}

// The days on which an entry applies, and its position among the entries.
type Tenure { first: DayNumber, last: DayNumber, entry: Size }

fn tenure_of(scope: Scope, entry: Size) -> Tenure {
  Tenure { first: first_day_of(scope), last: last_day_of(scope), entry }
}

// The tenures of the entries that name each song and territory. A none is for those that name none.
type Index = Map<(Name?, Territory?), List<Tenure>>

spec fn is_listed<N: Equal>(listed: [N], name: N?) -> Bool {
  if name is some(wanted) { listed.has(wanted) } else { listed.is_empty() }
}

spec fn Limits.lists(self, key: (Name?, Territory?)) -> Bool {
  is_listed(@songs, key.0) and is_listed(@scope.territories, key.1)
}

spec fn is_indexed(index: Index, key: (Name?, Territory?), tenure: Tenure) -> Bool {
  index.get(key) is some(list) and list.has(tenure)
}

spec fn belongs(all: [Limits], key: (Name?, Territory?), tenure: Tenure) -> Bool {
  limits = all.get(tenure.entry) else return false
  limits.lists(key)
    and tenure.first == first_day_of(limits.scope)
    and tenure.last == last_day_of(limits.scope)
}

spec fn is_index_of(index: Index, all: [Limits]) -> Bool {
  every key: (Name?, Territory?) {
    every tenure: Tenure { is_indexed(index, key, tenure) == belongs(all, key, tenure) }
  }
}

spec fn is_one_after_another(list: [Tenure]) -> Bool {
  every later in 0..list.size {
    every at in 0..later {
      list[at].first <= list[later].first and list[at].last < list[later].first
    }
  }
}

spec fn with_stand_ins(all: [Limits], songs: StandIns<Name>) -> [Limits] {
  all.map(limits => Limits { ..limits, songs: limits.songs.map(song => songs.get(song)) })
}

// Each song is indexed under its stand-in, or a catalog would have a key for every song in every
// territory.
pub type Schedule<T: Owned> {
  pub readonly entries: List<Entry<T>>,
  songs: StandIns<Name>,
  index: Index,
}
  claim every entry in @entries { @songs.suit(entry.songs) }
  claim every at, entry in @entries {
    every song in entry.songs { @songs.lists_with(song).has(at) }
  }
  claim is_index_of(@index, with_stand_ins(@entries.map(entry => entry.limits()), @songs))
  claim every _, list in @index { is_one_after_another(list) }

pub spec fn Schedule.limits(self) -> [Limits] { @entries.map(entry => entry.limits()) }

spec fn Schedule.indexed_limits(self) -> [Limits] { with_stand_ins(@limits(), @songs) }

pub fn Schedule.of(take entries: List<Entry<T>>) -> Schedule<T> {
  claim if succeeds { identical(result.entries, old entries) }

  songs = StandIns.of(entries.map(entry => entry.songs))
  spec all = with_stand_ins(entries.map(entry => entry.limits()), songs)
  var index = Index()
  for at, entry in entries {
    invariant is_index_of(index, all[..at])

    tenure = tenure_of(entry.scope, at)
    add_to_index(
      edit index,
      entry.songs.map(song => songs.get(song)),
      entry.scope.territories,
      tenure,
    )
  }

  sort_index(edit index)
  Schedule { entries, songs, index }
}

fn add_to_index(edit index: Index, songs: [Name], territories: [Territory], tenure: Tenure) {
  claim every key: (Name?, Territory?) {
    every other: Tenure {
      is_indexed(index, key, other)
        == (is_indexed(old index, key, other)
          or (other == tenure and is_listed(songs, key.0) and is_listed(territories, key.1)))
    }
  }

  places = index_keys(territories)
  keys = index_keys(songs).flat_map(song => places.map(territory => (song, territory)))
  prove every key: (Name?, Territory?) {
    keys.has(key) == (is_listed(songs, key.0) and is_listed(territories, key.1))
  }

  for at, each in keys {
    invariant every key: (Name?, Territory?) {
      every other: Tenure {
        is_indexed(index, key, other)
          == (is_indexed(old index, key, other) or (other == tenure and keys[..at].has(key)))
      }
    }

    index.get_or_insert(each, []).push(tenure)
  }
}

// The distinct names in a list, or just none if the list is empty and so has no limit.
fn index_keys<N: Key + Copy + Owned>(names: [N]) -> List<N?> {
  claim every name: N? { result.has(name) == is_listed(names, name) }

  if names.is_empty() { [none] } else { Set.of(names).keys().map(name => some(name)) }
}

fn sort_index(edit index: Index) {
  claim if succeeds {
    every _, list in index { is_one_after_another(list) }
  }

  claim if succeeds {
    every key: (Name?, Territory?) {
      every tenure: Tenure {
        is_indexed(index, key, tenure) == is_indexed(old index, key, tenure)
      }
    }
  }

  for (song, territory), edit list in index {
    if sort_and_find_overlap(edit list) is some(day) {
      fail Overlap { song, occasion: Occasion { territory, day } }
    }
  }
}

fn sort_and_find_overlap(edit list: List<Tenure>) -> DayNumber? {
  claim if result is none { is_one_after_another(list) }
  claim every tenure: Tenure { list.has(tenure) == (old list).has(tenure) }

  list.sort_by(tenure => tenure.first)
  for at in 1..list.size {
    if list[at].first <= list[at - 1].last { return list[at].first }
  }

  none
}

// The positions of the entries that cover a song, in order. Finding them reads no list of songs.
pub fn Schedule.positions_for(self, song: Name?) -> List<Size> {
  claim every at, entry in @entries {
    if allows(entry.songs, song) { result.has(at) }
  }

  var positions = List<Size>()
  for at, entry in @entries {
    invariant every done in 0..at {
      if @entries[done].songs.is_empty() { positions.has(done) }
    }

    if entry.songs.is_empty() { positions.push(at) }
  }

  if song is some(name) { positions.extend(@songs.lists_with(name)) }
  positions.sorted()
}

// An entry that names the song comes first, and then one that names the territory.
pub fn Schedule.in_force(self, song: Name?, occasion: Occasion) -> read T? {
  claim match chosen(@limits(), song, occasion) {
    some(at) => result is some(value) and identical(value, @entries[at].value)
    none => result is none
  }

  stand_in = song.map(name => @songs.get(name))
  at = @find(stand_in, occasion.territory, occasion.day)
    else @find(stand_in, none, occasion.day)
    else @find(none, occasion.territory, occasion.day)
    else @find(none, none, occasion.day)
  proof {
    stand_in_is_alike(@limits(), @songs, song, occasion)
    chosen_by_key(@indexed_limits(), stand_in, occasion)
  }

  @entries[try at].value
}

spec fn found(all: [Limits], song: Name?, territory: Territory?, day: DayNumber) -> Int? {
  opaque
  all.find_where(limits => limits.lists((song, territory)) and spans(limits.scope, day))
}

fn Schedule.find(self, song: Name?, territory: Territory?, day: DayNumber) -> Size? {
  claim result == found(@indexed_limits(), song, territory, day)

  proof {
    if found(@indexed_limits(), song, territory, day) is some(at) {
      scope = @entries[at].scope
      prove is_indexed(@index, (song, territory), tenure_of(scope, at))
    }
  }

  tenure = try tenure_on(try @index.get((song, territory)), day)
  tenure.entry
}

fn tenure_on(tenures: [Tenure], day: DayNumber) -> Tenure? {
  proved require is_one_after_another(tenures)
  claim if result is some(tenure) { tenures.has(tenure) and tenure.first <= day <= tenure.last }
  claim every tenure in tenures {
    if tenure.first <= day <= tenure.last { result == tenure }
  }

  tenure = try tenures.get(tenures.partition_point(tenure => tenure.first <= day) - 1)
  if day <= tenure.last { tenure } else { none }
}

// A day through which no entry starts or stops applying to this song in this territory.
pub fn Schedule.steady_through(self, song: Name, occasion: Occasion) -> DayNumber {
  claim result >= occasion.day
  claim every day in occasion.day..=result {
    every limits in @limits() {
      limits.apply(song, Occasion { ..occasion, day }) == limits.apply(song, occasion)
    }
  }

  (stand_in, territory, day) = (@songs.get(song), occasion.territory, occasion.day)
  min(
    min(@steady_under(stand_in, territory, day), @steady_under(stand_in, none, day)),
    min(@steady_under(none, territory, day), @steady_under(none, none, day)),
  )
}

fn Schedule.steady_under(self, song: Name?, territory: Territory?, day: DayNumber) -> DayNumber {
  claim result >= day
  claim every limits in @indexed_limits() {
    if limits.lists((song, territory)) {
      every later in day..=result { spans(limits.scope, later) == spans(limits.scope, day) }
    }
  }

  prove every at, limits in @indexed_limits() {
    if limits.lists((song, territory)) {
      is_indexed(@index, (song, territory), tenure_of(limits.scope, at))
    }
  }

  steady_among(@index.get((song, territory)) else [], day)
}

fn steady_among(tenures: [Tenure], day: DayNumber) -> DayNumber {
  proved require is_one_after_another(tenures)
  claim result >= day
  claim every tenure in tenures {
    tenure.last < day or result < tenure.first or (tenure.first <= day and result <= tenure.last)
  }

  if tenure_on(tenures, day) is some(current) { return current.last }
  next = tenures.get(tenures.partition_point(tenure => tenure.first <= day)) else return last_day
  next.first - 1
}
