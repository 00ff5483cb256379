// Finds the territories and days that have the same terms, so that one can stand for the others.
import time { DayNumber }
import ./schedule { Occasion, allows, first_day, first_day_of, last_day, last_day_of, spans }
import ./stand_ins { StandIns }
import ./terms { Scope, Territory }

// The occasions that some scopes can tell apart: one territory for each group that they list
// together, and each day on which a scope starts or stops applying.
pub type Occasions { territories: StandIns<Territory>, pub readonly turning_days: List<DayNumber> }
  claim @turning_days.has(first_day)
  claim every later in 0..@turning_days.size {
    every at in 0..later { @turning_days[at] <= @turning_days[later] }
  }

spec fn turns_on(scope: Scope, days: [DayNumber]) -> Bool {
  last = last_day_of(scope)
  days.has(first_day_of(scope)) and (last == last_day or days.has(last + 1))
}

pub spec fn Occasions.account_for(self, scope: Scope) -> Bool {
  turns_on(scope, @turning_days) and @territories.suit(scope.territories)
}

pub fn Occasions.of(scopes: [Scope]) -> Occasions {
  claim every scope in scopes { result.account_for(scope) }

  var days = Set<DayNumber>()
  days.add(first_day)
  for at, scope in scopes {
    invariant days.has(first_day)
    invariant every done in scopes[..at] {
      days.has(first_day_of(done))
        and (last_day_of(done) == last_day or days.has(last_day_of(done) + 1))
    }

    days.add(first_day_of(scope))
    last = last_day_of(scope)
    if last < last_day { days.add(last + 1) }
  }

  territories = StandIns.of(scopes.map(scope => scope.territories))
  turning_days = days.keys().sorted()
  Occasions { territories, turning_days }
}

// The latest turning day that isn't after `day`.
pub spec fn Occasions.last_turn(self, day: DayNumber) -> DayNumber {
  opaque

  claim @turning_days.has(result) and result <= day
  claim every turn in @turning_days { turn <= result or turn > day }

  @turning_days.last_where(turn => turn <= day) else first_day
}

// The occasion that stands for this one, and for all that have the same terms.
pub fn Occasions.standing_for(self, occasion: Occasion) -> Occasion {
  claim every scope: Scope {
    if @account_for(scope) {
      allows(scope.territories, result.territory) == allows(scope.territories, occasion.territory)
        and spans(scope, result.day) == spans(scope, occasion.day)
    }
  }

  days_so_far = @turning_days.partition_point(day => day <= occasion.day)
  Occasion {
    territory: if occasion.territory is some(territory) {
      @territories.find(territory)
    } else {
      none
    },
    day: @turning_days[days_so_far - 1],
  }
}

// Whether no scope starts or stops applying between these days.
pub fn Occasions.are_steady(self, first: DayNumber, last: DayNumber) -> Bool {
  claim every scope: Scope {
    if result and @account_for(scope) {
      every day in first..=last { spans(scope, day) == spans(scope, first) }
    }
  }

  next = @turning_days.get(@turning_days.partition_point(day => day <= first)) else return true
  last < next
}
