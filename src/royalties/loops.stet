// Finds ownership that would send money round in a circle. Only links that are in force together
// count, so two publishers may each take a cut from the other in different territories.
//
// Trying every song, territory and day would be too slow. So each step of the search keeps only
// what could still loop, if all of the rules that it looks at were in force at once:
// 1. Groups of payees, whatever their rules are limited to.
// 2. Territories, for any song. They're far fewer than songs, so they're ruled out first.
// 3. Groups for each song.
// 4. Groups for that song, in each territory that's left.
// Only then does it follow the links that are really in force, on each day that they change.
part of ownership

// All songs or territories, or just one. None stands for any that the rules don't name.
type Choice<N: Owned> = all | only(N?)

// The rules that a step of the search looks at are those for these songs in these territories.
data Focus { songs: Choice<Name> = :all, territories: Choice<Territory> = :all }

spec fn Focus.includes(self, song: Name?, territory: Territory?) -> Bool {
  (@songs is :all or @songs == :only(song))
    and (@territories is :all or @territories == :only(territory))
}

spec fn Focus.takes_in(self, rule: Rule) -> Bool {
  not (@songs is :only(song) and not schedule.allows(rule.songs, song))
    and not (@territories is :only(territory)
      and not schedule.allows(rule.scope.territories, territory))
}

// Whether there's no loop among these payees, for this song on this occasion.
spec fn Ownership.is_clear(self, group: [Payee], song: Name?, occasion: Occasion) -> Bool {
  opaque
  every payees: List<Payee> {
    not (cycles.is_within(payees, group) and chain.is_loop(@terms, payees, song, occasion))
  }
}

fn Ownership.refuse_loops(self) {
  claim if succeeds { chain.never_loops(@terms) }

  for group in @circles(@schedules.keys(), Focus {}) { @refuse_loops_among(group) }
  proof only_payers_loop(self)
}

fn Ownership.refuse_loops_among(self, group: [Payee]) {
  claim if succeeds {
    every song: Name? {
      every occasion: Occasion { @is_clear(group, song, occasion) }
    }
  }

  suspects = @suspect_territories(group)
  if suspects.is_empty() { return }

  songs = @songs_to_try(group)
  for song in songs {
    for circle in @circles(group, Focus { songs: :only(song) }) {
      @refuse_loops_for_song(circle, song, suspects)
    }

    prove every occasion: Occasion { @is_clear(group, song, occasion) }
  }

  prove every song: Name? {
    every occasion: Occasion { @is_clear(group, song, occasion) }
  } by {
    if songs.find_where(tried => @treats_alike(group, tried, song)) is some(at) {
      clear_for_alike_song(self, group, songs[at], song, occasion)
    }
  }
}

// Where the group could loop, if each of its rules were for every song.
fn Ownership.suspect_territories(self, group: [Payee]) -> Set<Territory?> {
  claim every song: Name? {
    every occasion: Occasion {
      is_suspect(occasion.territory, result) or @is_clear(group, song, occasion)
    }
  }

  named = @rules_in_focus(group, Focus {}).flat_map(rule => rule.scope.territories)
  territories = with_unnamed(named)
  var suspects = Set<Territory?>()
  for at, territory in territories {
    invariant every tried in territories[..at] { suspects.has(tried) or @is_clear_in(group, tried) }

    if not @circles(group, Focus { territories: :only(territory) }).is_empty() {
      suspects.add(territory)
    }
  }

  // Any other territory has the same rules as none.
  prove every song: Name? {
    every occasion: Occasion {
      is_suspect(occasion.territory, suspects) or @is_clear(group, song, occasion)
    }
  } by {
    if not suspects.has(none) and not territories.has(occasion.territory) {
      clear_alike(self, group, song, Occasion { ..occasion, territory: none }, song, occasion)
    }
  }

  suspects
}

spec fn Ownership.is_clear_in(self, group: [Payee], territory: Territory?) -> Bool {
  every song: Name? {
    every day: DayNumber { @is_clear(group, song, Occasion { territory, day }) }
  }
}

// If worldwide rules are enough for a loop, it could be anywhere.
fn is_suspect(territory: Territory?, suspects: Set<Territory?>) -> Bool {
  suspects.has(territory) or suspects.has(none)
}

// Any other song has the same rules as its stand-in, or as none.
fn Ownership.songs_to_try(self, group: [Payee]) -> List<Name?> {
  claim every song: Name? {
    any tried in result { @treats_alike(group, tried, song) }
  }

  rules = @rules_in_focus(group, Focus {})
  alike = StandIns.of(rules.map(rule => rule.songs))
  named = rules.flat_map(rule => rule.songs)
  songs = with_unnamed(named.map(song => alike.get(song)))
  prove every song: Name { @treats_alike(group, alike.get(song), song) }
  prove every song in named { songs.has(alike.get(song)) }
  songs
}

fn Ownership.refuse_loops_for_song(self, group: [Payee], song: Name?, suspects: Set<Territory?>) {
  claim if succeeds {
    every occasion: Occasion {
      if is_suspect(occasion.territory, suspects) { @is_clear(group, song, occasion) }
    }
  }

  named =
    @rules_in_focus(group, Focus { songs: :only(song) }).flat_map(rule => rule.scope.territories)
  territories = with_unnamed(named.filter(territory => is_suspect(territory, suspects)))
  for territory in territories {
    for circle in @circles(group, Focus { songs: :only(song), territories: :only(territory) }) {
      @refuse_loops_in(circle, song, territory)
    }

    prove every day: DayNumber { @is_clear(group, song, Occasion { territory, day }) }
  }

  // Any other suspect has the same rules as none.
  prove every occasion: Occasion {
    if is_suspect(occasion.territory, suspects) { @is_clear(group, song, occasion) }
  } by {
    if not territories.has(occasion.territory) {
      prove not (occasion.territory is some(other) and named.has(other))
      clear_alike(self, group, song, Occasion { ..occasion, territory: none }, song, occasion)
    }
  }
}

fn Ownership.refuse_loops_in(self, group: [Payee], song: Name?, territory: Territory?) {
  claim if succeeds {
    every day: DayNumber { @is_clear(group, song, Occasion { territory, day }) }
  }

  rules = @rules_in_focus(group, Focus { songs: :only(song), territories: :only(territory) })
  dates = rules.map(rule => Scope { from: rule.scope.from, through: rule.scope.through })
  occasions = Occasions.of(dates)
  for day in occasions.turning_days { @refuse_loop_on(group, song, Occasion { territory, day }) }

  // Any other day has the same rules as the turning day before it.
  prove every day: DayNumber { @is_clear(group, song, Occasion { territory, day }) } by {
    turn = occasions.last_turn(day)

    clear_alike(self, group, song, Occasion { territory, day: turn }, song, Occasion {
      territory,
      day,
    })
  }
}

fn Ownership.refuse_loop_on(self, group: [Payee], song: Name?, occasion: Occasion) {
  claim if succeeds { @is_clear(group, song, occasion) }

  links = group.flat_map(payer => @links_from(payer, song, occasion))
  match cycles.dependency_order(group, links) {
    :cycle(payees) => fail Flaw.loops(payees, song, occasion)
    :sorted(_order) => {
      proof order_clears(self, group, song, occasion, links, _order)
    }
  }
}

fn Ownership.links_from(
  self,
  payer: Payee,
  song: Name?,
  occasion: Occasion,
) -> List<(Payee, Payee)> {
  claim every payee: Payee {
    if chain.pays(@terms, payer, payee, song, occasion) { result.has((payer, payee)) }
  }

  (@portions(payer, song, occasion) else []).map(portion => (payer, portion.payee))
}

// The groups whose members would all reach themselves, if the rules in focus were in force at once.
fn Ownership.circles(self, payees: [Payee], focus: Focus) -> List<List<Payee>> {
  // For the songs and territories in focus, a loop has to be inside one of the groups.
  claim every song: Name? {
    every occasion: Occasion {
      if focus.includes(song, occasion.territory)
          and every group in result { @is_clear(group, song, occasion) } {
        @is_clear(payees, song, occasion)
      }
    }
  }

  var links = Set<(Payee, Payee)>()
  for at, payee in payees {
    invariant every payer in payees[..at] {
      every rule in rules_of(@schedules, payer) {
        if focus.takes_in(rule) { has_rule(links, payer, rule) }
      }
    }

    spec before = links
    rules = focus.pick_from(@schedules[payee])
    for done, rule in rules {
      invariant every link in before { links.has(link) }
      invariant every each in rules[..done] { has_rule(links, payee, each) }

      add_rule(edit links, payee, rule)
    }
  }

  groups = cycles.groups(payees, links)
  prove every song: Name? {
    every occasion: Occasion {
      if has_applying_rules(self, links, payees, song, occasion)
          and every group in groups { @is_clear(group, song, occasion) } {
        @is_clear(payees, song, occasion)
      }
    }
  } by {
    groups_clear(self, payees, song, occasion, links, groups)
  }

  groups
}

fn add_rule(edit links: Set<(Payee, Payee)>, payer: Payee, rule: Rule) {
  claim has_rule(links, payer, rule) and every link in old links { links.has(link) }

  for portion in rule.value { links.add((payer, portion.payee)) }
}

// The rules are borrowed, since each may list a whole catalog.
fn Ownership.rules_in_focus(self, payees: [Payee], focus: Focus) -> List<read Rule> {
  claim every payee in payees {
    every rule in rules_of(@schedules, payee) {
      if focus.takes_in(rule) {
        any kept in result { identical(kept, rule) }
      }
    }
  }

  payees.flat_map(payee => focus.pick_from(@schedules[payee]))
}

fn Focus.pick_from(self, own: Schedule<List<Portion>>) -> List<read Rule> {
  claim every rule in own.entries {
    if @takes_in(rule) {
      any kept in result { identical(kept, rule) }
    }
  }

  positions: List<Size> = match @songs {
    :all => List.filled_by(own.entries.size, at => at)
    :only(song) => own.positions_for(song)
  }

  var rules = List<read Rule>()
  for at in positions {
    if @territories is :only(territory) and not covers(own.entries[at], territory) { continue }
    rules.push(own.entries[at])
  }

  rules
}

// A worldwide rule covers every territory. Only that covers none, which stands for any unlisted
// one.
fn covers(rule: Rule, territory: Territory?) -> Bool {
  listed = rule.scope.territories
  listed.is_empty() or (territory is some(wanted) and listed.has(wanted))
}

// Each name once, after a none that stands for all of the unnamed ones.
fn with_unnamed<N: Key + Copy + Owned>(names: [N]) -> List<N?> {
  claim result.has(none) and every name in names { result.has(name) }

  var all: List<N?> = [none]
  for name in Set.of(names) { all.push(name) }
  all
}
