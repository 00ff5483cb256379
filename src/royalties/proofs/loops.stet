// Why narrowing the search for loops never loses one.
part of ownership

spec fn has_rule(links: Set<(Payee, Payee)>, payer: Payee, rule: Rule) -> Bool {
  every portion in rule.value { links.has((payer, portion.payee)) }
}

spec fn has_applying_rules(
  owned: Ownership,
  links: Set<(Payee, Payee)>,
  group: [Payee],
  song: Name?,
  occasion: Occasion,
) -> Bool {
  every payer in group {
    every rule in rules_of(owned.schedules, payer) {
      if rule.limits().apply(song, occasion) { has_rule(links, payer, rule) }
    }
  }
}

spec fn has_payments(
  terms: Terms,
  links: [(Payee, Payee)],
  group: [Payee],
  song: Name?,
  occasion: Occasion,
) -> Bool {
  every payer in group {
    every payee: Payee {
      if chain.pays(terms, payer, payee, song, occasion) { links.has((payer, payee)) }
    }
  }
}

proof fn payment_has_rule(
  owned: Ownership,
  payer: Payee,
  payee: Payee,
  song: Name?,
  occasion: Occasion,
) {
  require chain.pays(owned.terms, payer, payee, song, occasion)
  claim any rule in rules_of(owned.schedules, payer) {
    rule.limits().apply(song, occasion) and any portion in rule.value { portion.payee == payee }
  }

  unfold chain.links(owned.terms, payer, song, occasion)
}

proof fn only_payers_loop(owned: Ownership) {
  require every song: Name? {
    every occasion: Occasion { owned.is_clear(owned.schedules.keys(), song, occasion) }
  }

  claim chain.never_loops(owned.terms)

  prove every song: Name? {
    every occasion: Occasion {
      every payees: List<Payee> { not chain.is_loop(owned.terms, payees, song, occasion) }
    }
  } by {
    prove every at, payer in payees { owned.schedules.has(payer) }

    prove cycles.is_within(payees, owned.schedules.keys())
  }
}

proof fn clear_alike(
  owned: Ownership,
  group: [Payee],
  song: Name?,
  occasion: Occasion,
  other_song: Name?,
  other: Occasion,
) {
  require owned.is_clear(group, song, occasion)
  require every payer in group {
    every rule in rules_of(owned.schedules, payer) {
      rule.limits().apply(song, occasion) == rule.limits().apply(other_song, other)
    }
  }

  claim owned.is_clear(group, other_song, other)

  prove every payer in group {
    chain.links(owned.terms, payer, song, occasion)
      == chain.links(owned.terms, payer, other_song, other)
  } by {
    chain.same_links(owned.terms, payer, song, occasion, other_song, other)
  }

  prove every payees: List<Payee> {
    if cycles.is_within(payees, group) and chain.is_loop(owned.terms, payees, other_song, other) {
      chain.is_loop(owned.terms, payees, song, occasion)
    }
  }
}

spec fn Ownership.treats_alike(self, group: [Payee], song: Name?, other: Name?) -> Bool {
  opaque
  every payer in group {
    every rule in rules_of(@schedules, payer) {
      schedule.allows(rule.songs, song) == schedule.allows(rule.songs, other)
    }
  }
}

proof fn clear_for_alike_song(
  owned: Ownership,
  group: [Payee],
  song: Name?,
  other: Name?,
  occasion: Occasion,
) {
  require owned.is_clear(group, song, occasion), owned.treats_alike(group, song, other)
  claim owned.is_clear(group, other, occasion)

  clear_alike(owned, group, song, occasion, other, occasion)
}

proof fn loop_is_cycle(
  terms: Terms,
  group: [Payee],
  song: Name?,
  occasion: Occasion,
  links: [(Payee, Payee)],
  payees: [Payee],
) {
  require has_payments(terms, links, group, song, occasion)
  require cycles.is_within(payees, group), chain.is_loop(terms, payees, song, occasion)
  claim cycles.is_cycle(payees, links)
}

proof fn order_clears(
  owned: Ownership,
  group: [Payee],
  song: Name?,
  occasion: Occasion,
  links: [(Payee, Payee)],
  order: [Payee],
) {
  require has_payments(owned.terms, links, group, song, occasion), cycles.is_in_order(order, links)
  claim owned.is_clear(group, song, occasion)

  prove every payees: List<Payee> {
    not (cycles.is_within(payees, group) and chain.is_loop(owned.terms, payees, song, occasion))
  } by {
    cycles.order_has_no_cycle(order, links, payees)
  }
}

proof fn groups_clear(
  owned: Ownership,
  all: [Payee],
  song: Name?,
  occasion: Occasion,
  links: Set<(Payee, Payee)>,
  groups: [List<Payee>],
) {
  require has_applying_rules(owned, links, all, song, occasion)
  require cycles.hold_every_cycle(groups, all, links.keys())
  require every group in groups { owned.is_clear(group, song, occasion) }
  claim owned.is_clear(all, song, occasion)

  prove every payer in all {
    every payee: Payee {
      if chain.pays(owned.terms, payer, payee, song, occasion) { links.has((payer, payee)) }
    }
  } by {
    payment_has_rule(owned, payer, payee, song, occasion)
  }

  prove every payees: List<Payee> {
    not (cycles.is_within(payees, all) and chain.is_loop(owned.terms, payees, song, occasion))
  } by {
    loop_is_cycle(owned.terms, all, song, occasion, links.keys(), payees)
    prove every group in groups { not cycles.is_within(payees, group) }
  }
}
