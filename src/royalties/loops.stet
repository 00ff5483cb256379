// Finds ownership that would send money round in a circle. Only links that are in force together
// count, so two publishers may each take a cut from the other in different territories.
//
// Trying every song, territory and day would be too slow. So the search keeps only the groups that
// could still loop: first with scopes ignored, then for each song, and then for each territory.
// Territories are far fewer than songs, so those with no circle for any song are ruled out early.
part of ownership

// The songs that a step of the search is for. A song of none is any that the deals don't name.
type Songs = all | only(Name?)

spec fn Songs.include(self, song: Name?) -> Bool { self is :all or self == :only(song) }

spec fn Songs.meet(self, rule: Rule) -> Bool {
  match self {
    :all => true
    :only(song) => schedule.allows(rule.songs, song)
  }
}

// Whether there's no loop among these payees, for this song on this occasion.
spec fn Ownership.is_clear(self, group: [Payee], song: Name?, occasion: Occasion) -> Bool {
  opaque
  every payees: List<Payee> {
    not (cycles.is_within(payees, group) and chain.is_loop(@terms, payees, song, occasion))
  }
}

fn Ownership.refuse_loops(self) {
  claim if succeeds { chain.never_loops(@terms) }

  for group in @circles(@schedules.keys(), :all, _ => true) { @refuse_loops_among(group) }
  proof only_payers_loop(self)
}

fn Ownership.refuse_loops_among(self, group: [Payee]) {
  claim if succeeds {
    every song: Name? {
      every occasion: Occasion { @is_clear(group, song, occasion) }
    }
  }

  suspects = @suspect_territories(group)
  if suspects.is_empty() { return }

  songs = @songs_to_try(group)
  for song in songs {
    for circle in @circles(group, :only(song), _ => true) {
      @refuse_loops_for_song(circle, song, suspects)
    }

    prove every occasion: Occasion { @is_clear(group, song, occasion) }
  }

  prove every song: Name? {
    every occasion: Occasion { @is_clear(group, song, occasion) }
  } by {
    if songs.find_where(tried => @treats_alike(group, tried, song)) is some(at) {
      clear_for_alike_song(self, group, songs[at], song, occasion)
    }
  }
}

// Where the group could loop, if each of its rules were for every song.
fn Ownership.suspect_territories(self, group: [Payee]) -> Set<Territory?> {
  claim every song: Name? {
    every occasion: Occasion {
      is_suspect(occasion.territory, result) or @is_clear(group, song, occasion)
    }
  }

  named = @rules(group, :all, _ => true).flat_map(rule => rule.scope.territories)
  territories = any_and_each(named)
  var suspects = Set<Territory?>()
  for at, territory in territories {
    invariant every tried in territories[..at] { suspects.has(tried) or @is_clear_in(group, tried) }

    if not @circles(group, :all, rule => covers(rule, territory)).is_empty() {
      suspects.add(territory)
    }
  }

  // Any other territory has the same rules as none.
  prove every song: Name? {
    every occasion: Occasion {
      is_suspect(occasion.territory, suspects) or @is_clear(group, song, occasion)
    }
  } by {
    if not suspects.has(none) and not territories.has(occasion.territory) {
      clear_alike(self, group, song, Occasion { ..occasion, territory: none }, song, occasion)
    }
  }

  suspects
}

spec fn Ownership.is_clear_in(self, group: [Payee], territory: Territory?) -> Bool {
  every song: Name? {
    every day: DayNumber { @is_clear(group, song, Occasion { territory, day }) }
  }
}

// If worldwide rules are enough for a loop, it could be anywhere.
fn is_suspect(territory: Territory?, suspects: Set<Territory?>) -> Bool {
  suspects.has(territory) or suspects.has(none)
}

// Any other song has the same rules as its stand-in, or as none.
fn Ownership.songs_to_try(self, group: [Payee]) -> List<Name?> {
  claim every song: Name? {
    any tried in result { @treats_alike(group, tried, song) }
  }

  rules = @rules(group, :all, _ => true)
  alike = StandIns.of(rules.map(rule => rule.songs))
  named = rules.flat_map(rule => rule.songs)
  songs = any_and_each(named.map(song => alike.get(song)))
  prove every song: Name { @treats_alike(group, alike.get(song), song) }
  prove every song: Name { named.has(song) or @treats_alike(group, none, song) }
  prove every song in named { songs.has(alike.get(song)) }
  songs
}

fn Ownership.refuse_loops_for_song(self, group: [Payee], song: Name?, suspects: Set<Territory?>) {
  claim if succeeds {
    every occasion: Occasion {
      if is_suspect(occasion.territory, suspects) { @is_clear(group, song, occasion) }
    }
  }

  named = @rules(group, :only(song), _ => true).flat_map(rule => rule.scope.territories)
  territories = any_and_each(named.filter(territory => is_suspect(territory, suspects)))
  for territory in territories {
    for circle in @circles(group, :only(song), rule => covers(rule, territory)) {
      @refuse_loops_in(circle, song, territory)
    }

    prove every day: DayNumber { @is_clear(group, song, Occasion { territory, day }) }
  }

  // Any other suspect has the same rules as none.
  prove every occasion: Occasion {
    if is_suspect(occasion.territory, suspects) { @is_clear(group, song, occasion) }
  } by {
    if not territories.has(occasion.territory) {
      prove not (occasion.territory is some(other) and named.has(other))
      clear_alike(self, group, song, Occasion { ..occasion, territory: none }, song, occasion)
    }
  }
}

fn Ownership.refuse_loops_in(self, group: [Payee], song: Name?, territory: Territory?) {
  claim if succeeds {
    every day: DayNumber { @is_clear(group, song, Occasion { territory, day }) }
  }

  rules = @rules(group, :only(song), rule => covers(rule, territory))
  dates = rules.map(rule => Scope { from: rule.scope.from, through: rule.scope.through })
  occasions = Occasions.of(dates)
  for day in occasions.turning_days { @refuse_loop_on(group, song, Occasion { territory, day }) }

  // Any other day has the same rules as the turning day before it.
  prove every day: DayNumber { @is_clear(group, song, Occasion { territory, day }) } by {
    turn = occasions.last_turn(day)

    clear_alike(self, group, song, Occasion { territory, day: turn }, song, Occasion {
      territory,
      day,
    })
  }
}

fn Ownership.refuse_loop_on(self, group: [Payee], song: Name?, occasion: Occasion) {
  claim if succeeds { @is_clear(group, song, occasion) }

  links = group.flat_map(payer => @links_from(payer, song, occasion))
  match cycles.dependency_order(group, links) {
    :cycle(payees) => fail Flaw.loops(payees, song, occasion)
    :sorted(_order) => {
      proof order_clears(self, group, song, occasion, links, _order)
    }
  }
}

fn Ownership.links_from(
  self,
  payer: Payee,
  song: Name?,
  occasion: Occasion,
) -> List<(Payee, Payee)> {
  claim every payee: Payee {
    if chain.pays(@terms, payer, payee, song, occasion) { result.has((payer, payee)) }
  }

  (@portions(payer, song, occasion) else []).map(portion => (payer, portion.payee))
}

// The groups whose members would all reach themselves, if the chosen rules were in force at once.
fn Ownership.circles(
  self,
  payees: [Payee],
  songs: Songs,
  is_chosen: fn(Rule) -> Bool,
) -> List<List<Payee>> {
  // Wherever only chosen rules apply, a loop has to be inside one of the groups.
  claim every song: Name? {
    every occasion: Occasion {
      only_chosen_apply = songs.include(song) and every payee in payees {
        every rule in rules_of(@schedules, payee) {
          is_chosen(rule) or not rule.limits().apply(song, occasion)
        }
      }

      if only_chosen_apply and every group in result { @is_clear(group, song, occasion) } {
        @is_clear(payees, song, occasion)
      }
    }
  }

  var links = Set<(Payee, Payee)>()
  for at, payee in payees {
    invariant every payer in payees[..at] {
      every rule in rules_of(@schedules, payer) {
        if songs.meet(rule) and is_chosen(rule) { has_rule(links, payer, rule) }
      }
    }

    spec before = links
    rules = @rules_for(payee, songs)
    for done, rule in rules {
      invariant every link in before { links.has(link) }
      invariant every each in rules[..done] {
        if is_chosen(each) { has_rule(links, payee, each) }
      }

      if is_chosen(rule) { add_rule(edit links, payee, rule) }
    }
  }

  groups = cycles.groups(payees, links)
  prove every song: Name? {
    every occasion: Occasion {
      if has_applying_rules(self, links, payees, song, occasion)
          and every group in groups { @is_clear(group, song, occasion) } {
        @is_clear(payees, song, occasion)
      }
    }
  } by {
    groups_clear(self, payees, song, occasion, links, groups)
  }

  groups
}

fn add_rule(edit links: Set<(Payee, Payee)>, payer: Payee, rule: Rule) {
  claim has_rule(links, payer, rule) and every link in old links { links.has(link) }

  for portion in rule.value { links.add((payer, portion.payee)) }
}

// The rules are borrowed, since each may list a whole catalog.
fn Ownership.rules(
  self,
  payees: [Payee],
  songs: Songs,
  is_chosen: fn(Rule) -> Bool,
) -> List<read Rule> {
  claim every payee in payees {
    every rule in rules_of(@schedules, payee) {
      if songs.meet(rule) and is_chosen(rule) {
        any kept in result { identical(kept, rule) }
      }
    }
  }

  payees.flat_map(payee => @rules_for(payee, songs).filter(rule => is_chosen(rule)))
}

fn Ownership.rules_for(self, payee: Payee, songs: Songs) -> List<read Rule> {
  claim every rule in rules_of(@schedules, payee) {
    if songs.meet(rule) {
      any kept in result { identical(kept, rule) }
    }
  }

  own = @schedules[payee]
  positions: List<Size> = match songs {
    :all => List.filled_by(own.entries.size, at => at)
    :only(song) => own.positions_for(song)
  }

  var rules = List<read Rule>()
  for at in positions { rules.push(own.entries[at]) }
  rules
}

// A worldwide rule covers every territory. Only that covers none, which stands for any unlisted
// one.
fn covers(rule: Rule, territory: Territory?) -> Bool {
  listed = rule.scope.territories
  listed.is_empty() or (territory is some(wanted) and listed.has(wanted))
}

fn any_and_each<N: Key + Copy + Owned>(names: [N]) -> List<N?> {
  claim result.has(none) and every name in names { result.has(name) }

  var all: List<N?> = [none]
  for name in Set.of(names) { all.push(name) }
  all
}
