// Why following a batch is as good as following each revenue in it.
part of flow

spec fn revenues_of(batches: [Batch]) -> [Revenue] { batches.map(batch => batch.revenue) }

spec fn Batch.origin(self) -> Point { reach.start(@revenue.song, @occasion) }

spec fn Batch.can_hold(self, terms: Terms, revenue: Revenue) -> Bool {
  revenue.song == @revenue.song and chain.are_alike(terms, @occasion, revenue.origin().occasion)
}

spec fn are_worth_the_same(terms: Terms, first: [Revenue], second: [Revenue]) -> Bool {
  first.sum(revenue => revenue.amount.units()) == second.sum(revenue => revenue.amount.units())
    and every whom: Recipients {
      part_for(first, terms, whom) == part_for(second, terms, whom)
    }
}

proof fn one_more_revenue(terms: Terms, revenues: [Revenue], revenue: Revenue) {
  claim every whom: Recipients {
    part_for(revenues + [revenue], terms, whom)
      == part_for(revenues, terms, whom).plus(revenue.part_for(terms, whom))
  } by {
    unfold part_for(revenues, terms, whom)
    unfold part_for(revenues + [revenue], terms, whom)
  }
}

proof fn batch_is_added(terms: Terms, before: [Batch], batch: Batch, done: [Revenue]) {
  require are_worth_the_same(terms, revenues_of(before), done)
  claim are_worth_the_same(terms, revenues_of(before + [batch]), done + [batch.revenue])

  one_more_revenue(terms, revenues_of(before), batch.revenue)
  one_more_revenue(terms, done, batch.revenue)
}

proof fn batch_grows(
  terms: Terms,
  before: [Batch],
  after: [Batch],
  at: Int,
  done: [Revenue],
  revenue: Revenue,
) {
  require 0 <= at < before.size,
    after.size == before.size,
    after == before.with_item_at(at, after[at])
  require before[at].can_hold(terms, before[at].revenue), before[at].can_hold(terms, revenue)
  require after[at].revenue.origin() == before[at].revenue.origin()
  require after[at].revenue.amount.units()
    == before[at].revenue.amount.units() + revenue.amount.units()
  require are_worth_the_same(terms, revenues_of(before), done)
  claim are_worth_the_same(terms, revenues_of(after), done + [revenue])

  batch = before[at]
  one_more_revenue(terms, done, revenue)
  amount.cents_add(batch.revenue.amount.units(), revenue.amount.units())
  prove every whom: Recipients {
    part_for(revenues_of(after), terms, whom)
      == part_for(revenues_of(before), terms, whom).plus(revenue.part_for(terms, whom))
  } by {
    reach.same_share(terms, revenue.song, batch.occasion, batch.revenue.origin().occasion, whom)
    reach.same_share(terms, revenue.song, batch.occasion, revenue.origin().occasion, whom)
    ratio.distributes(
      cents_in(batch.revenue.amount.units()),
      cents_in(revenue.amount.units()),
      reach.share(terms, batch.origin(), whom),
    )
    ratio.sum_grows_at(
      revenues_of(before).map(each => each.part_for(terms, whom)),
      revenues_of(after).map(each => each.part_for(terms, whom)),
      at,
      revenue.part_for(terms, whom),
    )
  }
}

proof fn batch_is_followed(
  terms: Terms,
  done: [Revenue],
  batch: Batch,
  before: Tally,
  after: Tally,
) {
  spec units = batch.revenue.amount.units()
  spec so_far = done.sum(revenue => revenue.amount.units())

  require terms.has_whole_splits(), terms.has_cuts_within_whole()
  require reach.ends(terms, batch.origin()), batch.can_hold(terms, batch.revenue)
  require every whom: Recipients {
    kept_by(after, whom)
      == kept_by(before, whom).plus(cents_in(units).times(reach.share(terms, batch.origin(), whom)))
  }

  require tally.total(before) == cents_in(so_far)
  require every account: Account {
    tally.value_for(before, account) == part_for(done, terms, :only(account))
  }

  claim tally.total(after) == cents_in(so_far + units) by {
    reach.all_is_handed_on(terms, batch.origin())
    ratio.identities(cents_in(units))
    amount.cents_add(so_far, units)
  }

  claim every account: Account {
    tally.value_for(after, account) == part_for(done + [batch.revenue], terms, :only(account))
  } by {
    one_more_revenue(terms, done, batch.revenue)
    reach.same_share(
      terms,
      batch.revenue.song,
      batch.occasion,
      batch.revenue.origin().occasion,
      :only(account),
    )
  }
}

proof fn batches_end(terms: Terms, batches: [Batch], revenues: [Revenue]) {
  require every batch in batches { reach.ends(terms, batch.origin()) }
  require every revenue in revenues {
    any batch in batches { batch.can_hold(terms, revenue) }
  }

  claim every revenue in revenues { reach.ends(terms, revenue.origin()) } by {
    if batches.first_where(each => each.can_hold(terms, revenue)) is some(batch) {
      reach.same_share(terms, revenue.song, batch.occasion, revenue.origin().occasion, :everyone)
    }
  }
}
