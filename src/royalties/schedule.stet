// Which of a song's splits, or a person's deals, applies in each territory and on each day.
import time { Date, DayNumber }
import ./terms { Name, Scope, Territory }

pub const first_day: DayNumber = -719_528
const last_day: DayNumber = 2_932_896

// Where and when income was earned. A territory of none stands for any that the terms don't name.
pub data Occasion { territory: Territory?, day: DayNumber }

pub Occasion is Shown {
  fn text(self) -> Text {
    place = if @territory is some(territory) { " in {territory}" } else { "" }
    if @day == first_day { place } else { "{place} on {Date.from_day_number(@day)}" }
  }
}

// Two entries apply on this occasion, and neither is more specific.
pub data Overlap { song: Name?, occasion: Occasion }

// An entry that lists no songs is for all of them.
pub data Entry<T: Owned> { scope: Scope, songs: List<Name> = [], value: T }

type Period { first: DayNumber, last: DayNumber, entry: Size }

// Each list of periods is sorted, and has no overlaps.
pub type Schedule<T: Owned> {
  pub readonly entries: List<Entry<T>>,
  periods: Map<(Name?, Territory?), List<Period>>,
}

pub fn Schedule.of(take entries: List<Entry<T>>) -> Schedule<T> {
  var periods = Map<(Name?, Territory?), List<Period>>()
  for at, entry in entries {
    period = Period {
      first: entry.scope.from.map(date => date.day_number()) else first_day,
      last: entry.scope.through.map(date => date.day_number()) else last_day,
      entry: at,
    }

    for song in each_or_any(entry.songs) {
      for territory in each_or_any(entry.scope.territories) {
        periods.get_or_insert((song, territory), []).push(period)
      }
    }
  }

  for (song, territory), edit list in periods {
    list.sort_by(period => period.first)
    for at in 1..list.size {
      day = list[at].first
      if day <= list[at - 1].last { fail Overlap { song, occasion: Occasion { territory, day } } }
    }
  }

  Schedule { entries, periods }
}

// The distinct names in a list, or just none if the list is empty and so has no limit.
fn each_or_any<N: Key + Copy + Owned>(names: [N]) -> List<N?> {
  if names.is_empty() { [none] } else { Set.of(names).map(name => some(name)) }
}

// An entry that names the song comes first, and then one that names the territory.
pub fn Schedule.in_force(self, song: Name?, occasion: Occasion) -> read T? {
  at = @find(song, occasion.territory, occasion.day)
    else @find(song, none, occasion.day)
    else @find(none, occasion.territory, occasion.day)
    else @find(none, none, occasion.day)
  @entries[try at].value
}

fn Schedule.find(self, song: Name?, territory: Territory?, day: DayNumber) -> Size? {
  periods = try @periods.get((song, territory))
  period = try periods.get(periods.partition_point(period => period.last < day))
  if period.first <= day { period.entry } else { none }
}

// The occasions that some scopes can tell apart: each territory that they name and one for all the
// others, and each day on which a scope starts or stops applying.
pub type Occasions { territories: Set<Territory>, pub readonly turning_days: List<DayNumber> }

pub fn Occasions.of(scopes: [Scope]) -> Occasions {
  var territories = Set<Territory>(), days = Set<DayNumber>()
  days.add(first_day)
  for scope in scopes {
    territories.extend(scope.territories)
    if scope.from is some(from) { days.add(from.day_number()) }
    if scope.through?.plus_days(1) is some(day_after) { days.add(day_after.day_number()) }
  }

  Occasions { territories, turning_days: days.keys().sorted() }
}

// The occasion that stands for this territory and date, and for all that have the same terms.
pub fn Occasions.standing_for(self, territory: Territory, date: Date) -> Occasion {
  days_so_far = @turning_days.partition_point(day => day <= date.day_number())
  Occasion {
    territory: if @territories.has(territory) { territory } else { none },
    day: @turning_days[days_so_far - 1],
  }
}
