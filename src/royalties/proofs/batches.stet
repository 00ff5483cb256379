// Why following a batch is as good as following each income in it.
part of flow

spec fn incomes_of(batches: [Batch]) -> [Income] { batches.map(batch => batch.income) }

spec fn Batch.origin(self) -> Point { reach.start(@income.song, @occasion) }

spec fn Batch.can_hold(self, terms: Terms, income: Income) -> Bool {
  income.song == @income.song and chain.are_alike(terms, @occasion, income.origin().occasion)
}

spec fn are_worth_the_same(terms: Terms, first: [Income], second: [Income]) -> Bool {
  first.sum(income => income.amount.units) == second.sum(income => income.amount.units)
    and every whom: Recipients {
      part_for(first, terms, whom) == part_for(second, terms, whom)
    }
}

proof fn one_more_income(terms: Terms, incomes: [Income], income: Income) {
  claim every whom: Recipients {
    part_for(incomes + [income], terms, whom)
      == part_for(incomes, terms, whom).plus(income.part_for(terms, whom))
  } by {
    unfold part_for(incomes, terms, whom)
    unfold part_for(incomes + [income], terms, whom)
  }
}

proof fn batch_is_added(terms: Terms, before: [Batch], batch: Batch, done: [Income]) {
  require are_worth_the_same(terms, incomes_of(before), done)
  claim are_worth_the_same(terms, incomes_of(before + [batch]), done + [batch.income])

  one_more_income(terms, incomes_of(before), batch.income)
  one_more_income(terms, done, batch.income)
}

proof fn batch_grows(
  terms: Terms,
  before: [Batch],
  after: [Batch],
  at: Int,
  done: [Income],
  income: Income,
) {
  require 0 <= at < before.size,
    after.size == before.size,
    after == before.with_item_at(at, after[at])
  require before[at].can_hold(terms, before[at].income), before[at].can_hold(terms, income)
  require after[at].income.origin() == before[at].income.origin()
  require after[at].income.amount.units == before[at].income.amount.units + income.amount.units
  require are_worth_the_same(terms, incomes_of(before), done)
  claim are_worth_the_same(terms, incomes_of(after), done + [income])

  batch = before[at]
  one_more_income(terms, done, income)
  ratio.wholes_add(batch.income.amount.units, income.amount.units)
  prove every whom: Recipients {
    part_for(incomes_of(after), terms, whom)
      == part_for(incomes_of(before), terms, whom).plus(income.part_for(terms, whom))
  } by {
    reach.same_share(terms, income.song, batch.occasion, batch.income.origin().occasion, whom)
    reach.same_share(terms, income.song, batch.occasion, income.origin().occasion, whom)
    ratio.distributes(
      ratio.whole(batch.income.amount.units),
      ratio.whole(income.amount.units),
      reach.share(terms, batch.origin(), whom),
    )
    ratio.sum_grows_at(
      incomes_of(before).map(each => each.part_for(terms, whom)),
      incomes_of(after).map(each => each.part_for(terms, whom)),
      at,
      income.part_for(terms, whom),
    )
  }
}

proof fn batch_is_followed(
  terms: Terms,
  done: [Income],
  batch: Batch,
  before: Tally,
  after: Tally,
) {
  spec cents = batch.income.amount.units
  spec so_far = done.sum(income => income.amount.units)

  require terms.has_whole_splits(), terms.has_cuts_within_whole()
  require reach.ends(terms, batch.origin()), batch.can_hold(terms, batch.income)
  require every whom: Recipients {
    kept_by(after, whom) == kept_by(before, whom)
      .plus(ratio.whole(cents).times(reach.share(terms, batch.origin(), whom)))
  }

  require tally.total(before) == ratio.whole(so_far)
  require every account: Account {
    tally.value_for(before, account) == part_for(done, terms, :only(account))
  }

  claim tally.total(after) == ratio.whole(so_far + cents) by {
    reach.all_is_handed_on(terms, batch.origin())
    ratio.identities(ratio.whole(cents))
    ratio.wholes_add(so_far, cents)
  }

  claim every account: Account {
    tally.value_for(after, account) == part_for(done + [batch.income], terms, :only(account))
  } by {
    one_more_income(terms, done, batch.income)
    reach.same_share(
      terms,
      batch.income.song,
      batch.occasion,
      batch.income.origin().occasion,
      :only(account),
    )
  }
}

proof fn batches_end(terms: Terms, batches: [Batch], incomes: [Income]) {
  require every batch in batches { reach.ends(terms, batch.origin()) }
  require every income in incomes {
    any batch in batches { batch.can_hold(terms, income) }
  }

  claim every income in incomes { reach.ends(terms, income.origin()) } by {
    if batches.first_where(each => each.can_hold(terms, income)) is some(batch) {
      reach.same_share(terms, income.song, batch.occasion, income.origin().occasion, :everyone)
    }
  }
}
