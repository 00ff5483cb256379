// Finds ownership that would send money round in a circle. Only links that are in force together
// count, so two songs may owe each other a share in different years or territories.
part of ownership

fn Ownership.refuse_loops(self) {
  // A loop can only be within a group that reaches itself when scopes are ignored. Real terms have
  // few such groups, so most catalogs are never searched an occasion at a time.
  var links = List<(Payee, Payee)>()
  for payee, schedule in @schedules {
    for entry in schedule.entries {
      for portion in entry.value { links.push((payee, portion.payee)) }
    }
  }

  for group in graph.strongly_connected_components(@schedules.keys(), links) {
    if group.size > 1 or @pays_itself(group[0]) { @refuse_loops_within(group) }
  }
}

fn Ownership.pays_itself(self, payee: Payee) -> Bool {
  schedule = @schedules.get(payee) else return false
  schedule.entries.any(entry => entry.value.any(portion => portion.payee == payee))
}

fn Ownership.refuse_loops_within(self, group: [Payee]) {
  entries = group.flat_map(payee => copy @schedules[payee].entries)
  var songs = Set<Name?>()
  songs.add(none)
  for entry in entries {
    for song in entry.songs { songs.add(song) }
  }

  for occasion in Occasions.of(entries.map(entry => entry.scope)).all() {
    for song in songs { @refuse_loop_on(group, song, occasion) }
  }
}

fn Ownership.refuse_loop_on(self, group: [Payee], song: Name?, occasion: Occasion) {
  var links = List<(Payee, Payee)>()
  for payee in group {
    for portion in @portions(payee, song, occasion) else [] { links.push((payee, portion.payee)) }
  }

  if graph.dependency_order(group, links) is :cycle(chain) {
    fail Flaw.loops(chain, song, occasion)
  }
}
