// Why following a batch is as good as following each revenue in it.
part of flow

spec fn are_worth_the_same(terms: Terms, first: [Revenue], second: [Revenue]) -> Bool {
  first.sum(revenue => revenue.amount.units()) == second.sum(revenue => revenue.amount.units())
    and every whom: Recipients {
      part_for(first, terms, whom) == part_for(second, terms, whom)
    }
}

proof fn one_more_revenue(terms: Terms, revenues: [Revenue], revenue: Revenue) {
  claim every whom: Recipients {
    part_for(revenues + [revenue], terms, whom)
      == part_for(revenues, terms, whom).plus(revenue.part_for(terms, whom))
  } by {
    unfold part_for(revenues, terms, whom)
    unfold part_for(revenues + [revenue], terms, whom)
  }
}

proof fn batch_is_added(terms: Terms, before: [Revenue], revenue: Revenue, done: [Revenue]) {
  require are_worth_the_same(terms, before, done)
  claim are_worth_the_same(terms, before + [revenue], done + [revenue])

  one_more_revenue(terms, before, revenue)
  one_more_revenue(terms, done, revenue)
}

proof fn batch_grows(
  terms: Terms,
  before: [Revenue],
  after: [Revenue],
  at: Int,
  done: [Revenue],
  revenue: Revenue,
) {
  require 0 <= at < before.size,
    after.size == before.size,
    after == before.with_item_at(at, after[at])
  require span.are_alike(terms, before[at].span(), revenue.span())
  require after[at].span() == before[at].span()
  require after[at].amount.units() == before[at].amount.units() + revenue.amount.units()
  require are_worth_the_same(terms, before, done)
  claim are_worth_the_same(terms, after, done + [revenue])

  batch = before[at]
  one_more_revenue(terms, done, revenue)
  amount.cents_add(batch.amount.units(), revenue.amount.units())
  prove every whom: Recipients {
    part_for(after, terms, whom)
      == part_for(before, terms, whom).plus(revenue.part_for(terms, whom))
  } by {
    ratio.distributes(batch.amount.value(), revenue.amount.value(), batch.span().share(terms, whom))
    ratio.sum_grows_at(
      before.map(each => each.part_for(terms, whom)),
      after.map(each => each.part_for(terms, whom)),
      at,
      revenue.part_for(terms, whom),
    )
  }
}

// Whether the money that's been kept is these revenues, each divided as the terms say.
spec fn is_divided(terms: Terms, revenues: [Revenue], kept: Tally) -> Bool {
  tally.total(kept) == cents_in(revenues.sum(revenue => revenue.amount.units()))
    and every account: Account {
      tally.value_for(kept, account) == part_for(revenues, terms, :only(account))
    }
}

proof fn batch_is_spread(
  terms: Terms,
  done: [Revenue],
  batch: Revenue,
  before: Tally,
  after: Tally,
) {
  require terms.has_whole_splits(), terms.has_cuts_within_whole(), batch.span().ends(terms)
  require is_divided(terms, done, before)
  require every whom: Recipients {
    kept_by(after, whom) == kept_by(before, whom).plus(batch.part_for(terms, whom))
  }

  claim is_divided(terms, done + [batch], after)

  span.all_is_handed_on(terms, batch.span())
  ratio.identities(batch.amount.value())
  amount.cents_add(done.sum(revenue => revenue.amount.units()), batch.amount.units())

  one_more_revenue(terms, done, batch)
  prove every account: Account {
    kept_by(after, :only(account)) == part_for(done + [batch], terms, :only(account))
  }
}
