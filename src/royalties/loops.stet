// Finds ownership that would send money round in a circle. Only links that are in force together
// count, so two publishers may each take a cut from the other in different territories.
//
// Trying every song, territory and day would be too slow. So the search keeps only the groups that
// could still loop: first with scopes ignored, then for each song, and then for each territory.
part of ownership

fn Ownership.refuse_loops(self) {
  for group in @circles(@schedules.keys(), _ => true) {
    for song in any_and_each(@rules(group, _ => true).flat_map(rule => rule.songs)) {
      for circle in @circles(group, rule => covers(rule.songs, song)) {
        @refuse_loops_for_song(circle, song)
      }
    }
  }
}

fn Ownership.refuse_loops_for_song(self, group: [Payee], song: Name?) {
  rules = @rules(group, rule => covers(rule.songs, song))
  for territory in any_and_each(rules.flat_map(rule => rule.scope.territories)) {
    for circle in @circles(group, rule => may_apply(rule, song, territory)) {
      scopes = @rules(circle, rule => may_apply(rule, song, territory)).map(rule => rule.scope)
      for day in Occasions.of(scopes).turning_days {
        @refuse_loop_on(circle, song, Occasion { territory, day })
      }
    }
  }
}

fn Ownership.refuse_loop_on(self, group: [Payee], song: Name?, occasion: Occasion) {
  var links = List<(Payee, Payee)>()
  for payee in group {
    for portion in @portions(payee, song, occasion) else [] { links.push((payee, portion.payee)) }
  }

  if cycles.dependency_order(group, links) is :cycle(payees) {
    fail Flaw.loops(payees, song, occasion)
  }
}

// The groups whose members would all reach themselves, if the chosen rules were in force at once.
fn Ownership.circles(self, payees: [Payee], is_chosen: fn(Rule) -> Bool) -> List<List<Payee>> {
  var links = Set<(Payee, Payee)>()
  for payee in payees {
    for rule in @schedules[payee].entries {
      if not is_chosen(rule) { continue }
      for portion in rule.value { links.add((payee, portion.payee)) }
    }
  }

  cycles.groups(payees, links)
}

fn Ownership.rules(self, payees: [Payee], is_chosen: fn(Rule) -> Bool) -> List<Rule> {
  payees.flat_map(payee => @schedules[payee].entries.filter(is_chosen))
}

fn may_apply(rule: Rule, song: Name?, territory: Territory?) -> Bool {
  covers(rule.songs, song) and covers(rule.scope.territories, territory)
}

// An empty list covers every name. Only that covers none, which stands for any unlisted name.
fn covers<N: Equal>(listed: [N], name: N?) -> Bool {
  listed.is_empty() or (name is some(wanted) and listed.has(wanted))
}

fn any_and_each<N: Key + Copy + Owned>(names: [N]) -> List<N?> {
  var all: List<N?> = [none]
  for name in Set.of(names) { all.push(name) }
  all
}
