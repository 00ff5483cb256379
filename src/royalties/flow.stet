// Follows a song's income along the ownership chain to the accounts where it ends up.
part proofs/batches, proofs/flow, proofs/spread

import time { Date, DayNumber }
import ./amount { Amount, cents_in }
import ./chain { Link }
import ./cycles
import ./fraction { Fraction }
import ./ownership { Account, Ownership, Payee, as_links }
import ./period { Period }
import ./ratio { Ratio }
import ./reach { Point, Recipients }
import ./schedule { Occasion }
import ./span { Span }
import ./tally { Tally, add_to }
import ./terms { Name, Terms, Territory }

// What a song earned or will earn, by a statement or a line of the forecast.
pub data Revenue { song: Name, territory: Territory, period: Period, amount: Amount }

fn Revenue.span(self) -> Span {
  claim result.song == @song and result.territory == @territory
  claim result.first == @period.first and result.last == @period.last

  Span { song: @song, territory: @territory, first: @period.first, last: @period.last }
}

// The exact cents of this revenue that the terms give to some recipients.
pub spec fn Revenue.part_for(self, terms: Terms, whom: Recipients) -> Ratio {
  @amount.value().times(@span().share(terms, whom))
}

pub spec fn part_for(revenues: [Revenue], terms: Terms, whom: Recipients) -> Ratio {
  opaque
  ratio.sum(revenues.map(revenue => revenue.part_for(terms, whom)))
}

pub spec fn all_routes_end(revenues: [Revenue], terms: Terms) -> Bool {
  opaque
  every revenue in revenues { revenue.span().ends(terms) }
}

// Income reached a song that has no split in force, so its ownership totals nothing.
pub data Unowned { song: Name, territory: Territory, date: Date }

data NoSplit { song: Name }

// A payee, and the song whose share it's receiving. That decides which of an earner's deals apply,
// even when the income came from another song that samples it.
data Stop { payee: Payee, song: Name }

fn Stop.next(self, payee: Payee) -> Stop {
  Stop { payee, song: if payee is :song(sampled) { sampled } else { @song } }
}

// The money that's waiting at each stop.
type Arrivals = Map<Stop, Fraction>

// Divides income among its final recipients, in exact cents.
pub fn distribute(ownership: Ownership, revenues: [Revenue]) -> Tally {
  spec terms = ownership.terms
  claim if succeeds {
    tally.total(result) == cents_in(revenues.sum(each => each.amount.units()))
  }

  claim if succeeds {
    every account: Account {
      tally.value_for(result, account) == part_for(revenues, terms, :only(account))
    }
  }

  claim if succeeds { all_routes_end(revenues, terms) }

  batches = in_batches(ownership, revenues)
  var kept = Tally()
  proof amount.whole_cents(0)
  for at, batch in batches {
    invariant every done in batches[..at] { done.span().ends(terms) }
    invariant is_divided(terms, batches[..at], kept)

    spec before = kept
    spread(ownership, batch, edit kept)
    proof batch_is_spread(terms, batches[..at], batch, before, kept)
  }

  kept
}

// Statements have many lines, so those that the terms can't tell apart are added up before they're
// followed. Each sum has the territory and period of its first line.
fn in_batches(ownership: Ownership, revenues: [Revenue]) -> List<Revenue> {
  spec terms = ownership.terms
  claim are_worth_the_same(terms, result, revenues)
  claim every revenue in revenues {
    any batch in result { span.are_alike(terms, batch.span(), revenue.span()) }
  }

  var batches = List<Revenue>(), positions = Map<Span, Size>()
  for done, revenue in revenues {
    // Everyone's part of the batches is their part of the revenues so far.
    invariant are_worth_the_same(terms, batches, revenues[..done])
    invariant every key, at in positions {
      at < batches.size and span.are_alike(terms, key, batches[at].span())
    }

    spec before = batches
    at = copy positions.get_or_insert(standing_for(ownership, revenue.span()), batches.size)
    if at < batches.size {
      batches[at].amount = batches[at].amount.plus(revenue.amount)
      proof batch_grows(terms, before, batches, at, revenues[..done], revenue)
    } else {
      batches.push(revenue)
      proof batch_is_added(terms, before, revenue, revenues[..done])
    }

    prove span.are_alike(terms, batches[at].span(), revenue.span())
  }

  batches
}

// The span that stands for this one, and for others that have the same terms. If those don't change
// during it, one day stands for them all.
fn standing_for(ownership: Ownership, days: Span) -> Span {
  claim span.are_alike(ownership.terms, result, days)

  occasion = Occasion { territory: days.territory, day: days.first }
  Occasion { territory, day } = ownership.standing_for(occasion)
  if not ownership.is_steady(occasion, days.last) {
    proof span.alike_by_day(ownership.terms, Span { ..days, territory }, days)
    return Span { ..days, territory }
  }

  one_day = Span { ..days, territory, first: day, last: day }
  proof span.alike_throughout(ownership.terms, one_day, days)
  one_day
}

// Spreads revenue evenly over its days. Those on which it takes the same routes go together.
fn spread(ownership: Ownership, revenue: Revenue, edit kept: Tally) {
  spec terms = ownership.terms
  claim if succeeds { revenue.span().ends(terms) }
  claim if succeeds {
    every whom: Recipients {
      kept_by(kept, whom) == kept_by(old kept, whom).plus(revenue.part_for(terms, whom))
    }
  }

  days = revenue.span()
  start = Stop { payee: :song(days.song), song: days.song }
  cents = revenue.amount.cents()
  var next: Int = days.first
  proof nothing_is_spread(terms, revenue, kept)
  while next <= days.last {
    // Everyone has had their part of the days before `next`.
    invariant is_spread(terms, revenue, next, old kept, kept)

    spec before = kept
    occasion = Occasion { territory: days.territory, day: next }
    order = payees_first(ownership, start, occasion)
    end = steady_through(ownership, order, occasion, days.last) + 1
    income = part_of(cents, end - next, days.last + 1 - days.first)
    follow(ownership, start, order, occasion, income, edit kept) catch e {
      date = Date.from_day_number(occasion.day)
      fail Unowned { song: e.song, territory: revenue.territory, date }
    }

    proof more_is_spread(terms, revenue, order, next, end, old kept, before, kept)
    next = end
  }
}

// A day, no later than `limit`, through which each stop does as it does on this occasion.
fn steady_through(
  ownership: Ownership,
  stops: [Stop],
  occasion: Occasion,
  limit: DayNumber,
) -> DayNumber {
  proved require occasion.day <= limit
  claim occasion.day <= result <= limit
  claim every day in occasion.day..=result { stay_the_same(ownership.terms, stops, occasion, day) }

  var last = limit
  for stop in stops {
    if last == occasion.day { break }
    last = min(last, ownership.steady_through(stop.payee, stop.song, occasion))
  }

  last
}

fn part_of(cents: Fraction, days: Int, all_days: Int) -> Fraction {
  proved require all_days > 0
  claim result.value() == cents.value().times(ratio.of(days, all_days))

  if days == all_days { cents } else { cents.times(Fraction.of(days, all_days)) }
}

fn follow(
  ownership: Ownership,
  start: Stop,
  order: [Stop],
  occasion: Occasion,
  income: Fraction,
  edit kept: Tally,
) {
  spec terms = ownership.terms
  spec origin = start.on(occasion)
  proved require order.has(start) and has_payees_first(terms, order, occasion)
  claim if succeeds { reach.ends(terms, origin) }
  claim if succeeds {
    every whom: Recipients {
      kept_by(kept, whom)
        == kept_by(old kept, whom).plus(income.value().times(reach.share(terms, origin, whom)))
    }
  }

  proof all_end(terms, order, occasion)

  var arrived = Arrivals()
  add_to(edit arrived, start, income)
  proof first_arrival(terms, occasion, kept, arrived, start, income.value())

  for at, stop in reverse order {
    invariant every waiting, _ in arrived { order[..at].has(waiting) }

    // Passing money on doesn't change what anyone will have in the end.
    invariant every whom: Recipients {
      in_the_end(terms, occasion, kept, arrived, whom)
        == kept_by(old kept, whom).plus(income.value().times(reach.share(terms, origin, whom)))
    }

    pass_on(ownership, stop, occasion, edit arrived, edit kept)
  }

  prove arrived.is_empty() by {
    if arrived.size > 0 { prove arrived.has(arrived.key_at(0)) }
  }

  proof nothing_on_its_way(terms, occasion, kept, arrived)
}

// Moves what has arrived at a stop one step on, which doesn't change where it will end up.
fn pass_on(
  ownership: Ownership,
  stop: Stop,
  occasion: Occasion,
  edit arrived: Arrivals,
  edit kept: Tally,
) {
  spec terms = ownership.terms
  proved require reach.ends(terms, stop.on(occasion))
  claim if succeeds {
    every whom: Recipients {
      in_the_end(terms, occasion, kept, arrived, whom)
        == in_the_end(terms, occasion, old kept, old arrived, whom)
    }
  }

  claim every waiting, _ in arrived {
    (waiting != stop and (old arrived).has(waiting)) or stop.pays(terms, occasion).has(waiting)
  }

  amount = arrived.swap_remove(stop) else panic("a stop comes after those that pay it")
  proof departure(terms, occasion, kept, old arrived, arrived, stop)

  if ownership.portions(stop.payee, stop.song, occasion) is some(portions) {
    spec others = arrived
    spec links = as_links(portions)
    proof division_ends(terms, occasion, kept, others, stop, amount.value(), links)
    for at, portion in portions {
      invariant every whom: Recipients {
        in_the_end(terms, occasion, kept, arrived, whom)
          == in_the_end(terms, occasion, kept, others, whom)
            .plus(sent(terms, stop.on(occasion), amount.value(), links[..at], whom))
      }

      spec before = arrived
      add_to(edit arrived, stop.next(portion.payee), amount.times(portion.share))
      proof portion_arrives(
        terms,
        occasion,
        kept,
        others,
        before,
        arrived,
        stop,
        amount.value(),
        links,
        at,
      )
    }
  } else {
    account = final_account(stop.payee)
    tally.credit(edit kept, account, amount)
    proof route_ends(terms, occasion, old kept, kept, arrived, stop, amount.value())
  }
}

// Who keeps the income of a payee that has no terms for passing it on.
fn final_account(payee: Payee) -> Account {
  match payee {
    :account(account) => account
    :earner(name) => :person(name)
    :song(song) => fail NoSplit { song }
  }
}

// Every stop that `start` leads to, each after all that it pays. Going backward through them visits
// each once, however many routes meet there.
fn payees_first(ownership: Ownership, start: Stop, occasion: Occasion) -> List<Stop> {
  claim result.has(start) and has_payees_first(ownership.terms, result, occasion)

  var reached = Set.of([start]), payments = List<(Stop, Stop)>(), done: Size = 0
  while done < reached.size {
    invariant done <= reached.size and reached.has(start)
    invariant every payment in payments { reached.has(payment.0) and reached.has(payment.1) }
    invariant every each in reached.keys()[..done] {
      every stop in each.pays(ownership.terms, occasion) { payments.has((each, stop)) }
    }

    payer = reached.key_at(done)
    portions = ownership.portions(payer.payee, payer.song, occasion) else []
    stops = portions.map(portion => payer.next(portion.payee))
    prove stops == payer.pays(ownership.terms, occasion)
    payments.append(stops.map(stop => (payer, stop)))
    reached.extend(stops)
    done += 1
  }

  :sorted(order) =
    cycles.dependency_order(reached.keys(), payments) else panic("an Ownership has no loops")

  prove every stop in order { reached.has(stop) }
  order
}
