// Compares the library with a slow, plain model, on small generated worlds. The model follows each
// sixth of each day of each statement separately, in whole numbers, and calls none of the library's
// code.
import json
import time { Date }
import ./amount { Amount }
import ./fixtures { read_rows }
import ./forecast { Income }
import ./fraction { Fraction, Share }
import ./money { Money }
import ./ownership { Account }
import ./period { Period }
import ./reconcile { Case, Report, reconcile }
import ./refusal { Refusal }
import ./skipped { SkippedSong }
import ./statement { Payments, Statement }
import ./terms { Deal, Name, Scope, Split, Terms, Territory }

// There are three songs, three people and three disputes, each named by a number.
type Id = Int where 0 <= it <= 2
type Day = Int where 1 <= it <= 4
type AnyDay = Int where 0 <= it <= 5  // Only an open-ended rule covers the first or the last.

table Place | code: Str {
  germany   | "DE"
  france    | "FR"
  japan     | "JP"
  elsewhere | "US"
}

// Who gets one sixth. In a deal, `sample` stands for a sixth that the earner keeps.
type Sixth = person(Id) | sample(Id) | dispute(Id)

// A split of the song `id`, or a deal of the person `id`.
data Rule {
  id: Id,
  songs: [Id?; 2],
  places: [Place; 2],  // If both are `elsewhere`, the rule is worldwide.
  days: (Day, Day),
  is_open_ended: Bool,  // If so, it has no start in place of day 1, and no end in place of day 4.
  sixths: [Sixth; 6],
}

data Book { splits: List<Rule>, deals: List<Rule> }
data Draft { worldwide: [[Sixth; 6]; 3], splits: List<Rule>, deals: List<Rule> }
type Eighths = Int where 0 <= it <= 7

// A forecast has just the cents and the first day. A sale with a receipt has no eighths of a cent.
data Sale {
  song: Id,
  place: Place,
  day: Day,
  other_day: Day,  // The sale runs between the two.
  cents: i16,
  eighths: Eighths,
  receipt: Receipt?,
}

// Where a sale's money really went. Number 3 is someone whom no rule names.
data Recipient { id: Int, is_fund: Bool } where 0 <= id <= 3
data Receipt { payments: [(Recipient, i16)?; 2], gets_the_rest: Recipient }

// Where and when a song was played.
data Play { place: Place, day: AnyDay }

fn Rule.named_songs(self) -> List<Id> { @songs.filter_map(song => song) }

fn Rule.named_places(self) -> List<Place> { @places.filter(place => place != :elsewhere) }

fn Rule.covers(self, day: AnyDay) -> Bool {
  nearest = if @is_open_ended { day.clamp(1, 4) } else { day }
  min(@days.0, @days.1) <= nearest <= max(@days.0, @days.1)
}

// Whether two lists have a name in common, or both have no limit.
fn meet<T: Equal>(first: [T], second: [T]) -> Bool {
  first.any(name => second.has(name)) or (first.is_empty() and second.is_empty())
}

fn without_overlaps(rules: [Rule]) -> List<Rule> {
  var kept = List<Rule>()
  for rule in rules {
    clashes = kept.any(other => {
      other.id == rule.id
        and meet(other.named_songs(), rule.named_songs())
        and meet(other.named_places(), rule.named_places())
        and [1, 2, 3, 4].any(day => other.covers(day) and rule.covers(day))
    })

    if not clashes { kept.push(rule) }
  }

  kept
}

// Most drafts loop. With `may_loop` false, a song or a person only pays those with higher numbers.
fn Draft.book(self, may_loop: Bool) -> Book {
  worldwide = List.filled_by(3, id => Rule {
    id,
    songs: [none, none],
    places: [:elsewhere, :elsewhere],
    days: (1, 4),
    is_open_ended: false,
    sixths: @worldwide[id],
  })

  var splits =
    without_overlaps(worldwide + @splits.map(rule => Rule { ..rule, songs: [none, none] }))
  var deals = without_overlaps(@deals)
  if may_loop { return Book { splits, deals } }

  for edit rule in splits {
    for at in 0..6 {
      if rule.sixths[at] is :sample(id) and id <= rule.id { rule.sixths[at] = :person(id) }
    }
  }

  for edit rule in deals {
    for at in 0..6 {
      if rule.sixths[at] is :person(id) and id <= rule.id { rule.sixths[at] = :sample(id) }
    }
  }

  Book { splits, deals }
}

// The model. Money passes through at most three songs and three deals, so with this many units to a
// cent, every sixth of an eighth is whole, even when it's spread over up to four days.
const cent = 8 * 12 * 6 * 6 * 6 * 6 * 6 * 6

fn Sale.in_eighths(self) -> Int {
  8 * Int(@cents) + (if @receipt is none { @eighths } else { 0 })
}

fn Sale.first_day(self) -> Day { min(@day, @other_day) }

fn Sale.last_day(self) -> Day { max(@day, @other_day) }

fn to_nearest_cent(eighths: Int) -> Int { eighths.sign() * ((eighths.abs() + 4) / 8) }

fn as_future(sales: [Sale]) -> List<Sale> {
  sales
    .filter(sale => sale.cents >= 0)
    .map(sale => Sale { ..sale, other_day: sale.day, eighths: 0 })
}

data Looped {}

fn rule_for(rules: [Rule], id: Id, song: Id?, play: Play) -> Rule? {
  rules
    .filter(rule => {
      rule.id == id
        and (rule.named_songs().is_empty() or rule.named_songs().any(named => named == song))
        and (rule.named_places().is_empty() or rule.named_places().has(play.place))
        and rule.covers(play.day)
    })
    .max_by(rule => (not rule.named_songs().is_empty(), not rule.named_places().is_empty()))
}

fn Book.pay_song(self, song: Id, play: Play, units: Int, depth: Int, edit got: Map<Account, Int>) {
  if depth == 3 { fail Looped {} }
  rule = rule_for(@splits, song, song, play) else {
    if 1 <= play.day <= 4 {
      panic("every song has a worldwide split on the days of its sales")
    }

    return
  }

  for sixth in rule.sixths {
    match sixth {
      :person(id) => @pay_person(id, song, play, units / 6, 0, edit got)
      :sample(id) => @pay_song(id, play, units / 6, depth + 1, edit got)
      :dispute(id) => got.get_or_insert(:held("{id}"), 0) += units / 6
    }
  }
}

fn Book.pay_person(
  self,
  person: Id,
  song: Id?,  // This is none for a song that no deal names.
  play: Play,
  units: Int,
  depth: Int,
  edit got: Map<Account, Int>,
) {
  if depth == 3 { fail Looped {} }
  sixths = rule_for(@deals, person, song, play)?.sixths else [Sixth.sample(0); 6]
  for sixth in sixths {
    match sixth {
      :person(id) => @pay_person(id, song, play, units / 6, depth + 1, edit got)
      :sample(_) => got.get_or_insert(:person("{person}"), 0) += units / 6
      :dispute(id) => got.get_or_insert(:held("{id}"), 0) += units / 6
    }
  }
}

fn Book.pay(self, sales: [Sale]) -> Map<Account, Int> {
  var got = Map<Account, Int>()
  for sale in sales {
    daily = cent / 8 * sale.in_eighths() / (sale.last_day() - sale.first_day() + 1)
    for day in sale.first_day()..=sale.last_day() {
      @pay_song(sale.song, Play { place: sale.place, day }, daily, 0, edit got)
    }
  }

  got
}

// The cents that each account was paid, or none if the sale has no receipt.
fn Sale.payments(self) -> Map<Account, Int>? {
  receipt = try @receipt
  listed = receipt.payments.filter_map(each => each).map(((who, cents)) => (who, Int(cents)))
  var got = Map<Account, Int>()
  for (who, cents) in listed + [(receipt.gets_the_rest, @cents - listed.sum(each => each.1))] {
    account: Account = if who.is_fund { :held("{who.id}") } else { :person("{who.id}") }
    got.get_or_insert(account, 0) += cents
  }

  got
}

fn Book.really_paid(self, sales: [Sale]) -> Map<Account, Int> {
  var got = @pay(sales.filter(sale => sale.receipt is none))
  for payments in sales.filter_map(sale => sale.payments()) {
    for account, cents in payments { got.get_or_insert(account, 0) += cent * cents }
  }

  got
}

fn Book.loops(self) -> Bool {
  var got = Map<Account, Int>()
  for song in 0..3 {
    for place in Place.all {
      for day in 0..=5 {
        play = Play { place, day }
        @pay_song(song, play, 0, 0, edit got) catch _ { return true }
        for person in 0..3 {
          @pay_person(person, song, play, 0, 0, edit got) catch _ { return true }
          @pay_person(person, none, play, 0, 0, edit got) catch _ { return true }
        }
      }
    }
  }

  false
}

// Shares a pool by the largest remainders, handing out the odd cents one at a time.
fn in_proportion(pool: Int, owed: [Int]) -> List<Int> {
  if pool == 0 { return owed.map(_ => 0) }
  var shares = owed.map(cents => pool * cents / owed.sum())
  while shares.sum() < pool {
    shortfalls = List.filled_by(owed.size, at => pool * owed[at] - shares[at] * owed.sum())
    most = shortfalls.find_where(each => each == shortfalls.max()) else panic("somebody is owed")
    shares[most] += 1
  }

  shares
}

// The funds that are owed come first, and only the rest goes to people.
fn funds_first(pool: Int, owed: [Int], accounts: [Account]) -> List<Int> {
  var given = owed.map(_ => 0)
  for is_fund in [true, false] {
    group = List.filled_by(owed.size, at => at).filter(at => (accounts[at] is :held(_)) == is_fund)
    claims = group.map(at => owed[at])
    shares = in_proportion(min(pool - given.sum(), claims.sum()), claims)
    for number, at in group { given[at] = shares[number] }
  }

  given
}

// The same world, in the library's types.
fn date(day: Day) -> Date { Date { year: 2025, month: 1, day } }

fn Rule.scope(self) -> Scope {
  Scope {
    territories: @named_places().map(place => Territory(place.code)),
    from: if @covers(0) { none } else { date(min(@days.0, @days.1)) },
    through: if @covers(5) { none } else { date(max(@days.0, @days.1)) },
  }
}

fn Rule.shares(self, kind: fn(Id) -> Sixth) -> Map<Name, Share> {
  var shares = Map<Name, Share>()
  for id in 0..3 {
    count = @sixths.count(sixth => sixth == kind(id))
    if count > 0 { shares["{id}"] = Fraction.of(count, 6) }
  }

  shares
}

fn Book.terms(self) -> Terms {
  var terms = Terms {}
  for id in 0..3 {
    terms.splits["{id}"] = @splits.filter(rule => rule.id == id).map(rule => Split {
      scope: rule.scope(),
      owners: rule.shares(other => :person(other)),
      samples: rule.shares(other => :sample(other)),
      disputed: rule.shares(other => :dispute(other)),
    })

    terms.deals["{id}"] = @deals.filter(rule => rule.id == id).map(rule => Deal {
      scope: rule.scope(),
      songs: rule.named_songs().map(song => Name("{song}")),
      cuts: rule.shares(other => :person(other)),
      disputed: rule.shares(other => :dispute(other)),
    })
  }

  terms
}

fn listed(got: Map<Account, Int>) -> Payments {
  var payments = Payments {}
  for account, cents in got {
    match account {
      :person(name) => payments.people[name] = Money.units(cents)
      :held(dispute) => payments.held[dispute] = Money.units(cents)
    }
  }

  payments
}

fn forecast_of(sales: [Sale]) -> List<Income> {
  sales.map(sale => Income {
    song: "{sale.song}",
    territory: sale.place.code,
    date: date(sale.day),
    amount: Money.units(sale.cents),
  })
}

fn case_of(before: Book, after: Book, sales: [Sale]) -> Case {
  Case {
    before: before.terms(),
    changes: after.terms(),
    statements: sales.map(sale => Statement {
      song: "{sale.song}",
      territory: sale.place.code,
      period: Period.of(date(sale.first_day()), date(sale.last_day()))
        else panic("they're in order"),
      amount: Amount.read("{125 * sale.in_eighths()}e-5") else panic("that's an amount"),
      paid: sale.payments().map(got => listed(got)),
    }),
  }
}

fn is_within_a_cent(amount: Money, units: Int) -> Bool {
  (amount.units * cent - units).abs() < cent
}

test "each amount and balance is within a cent of the model, and a bystander owes nothing" (
  first: Draft,
  second: Draft,
  sales: List<Sale>,
) {
  before = first.book(false)

  // The second way changes just one song, which leaves more bystanders.
  var one_changed = first
  one_changed.worldwide[2] = second.worldwide[2]
  after = each(second, one_changed).book(false)

  report = reconcile(case_of(before, after, sales))
  expect report.songs.map(song => song.song)
    == Set.of(sales.map(sale => "{sale.song}")).keys().sorted()
  for song in report.songs {
    own_sales = sales.filter(sale => "{sale.song}" == song.song)
    paid = before.really_paid(own_sales)
    due = after.pay(own_sales)
    expect song.income.units == to_nearest_cent(own_sales.sum(sale => sale.in_eighths()))
    expect song.lines.sum(line => line.paid) == song.income
    expect song.lines.sum(line => line.due) == song.income
    expect (paid.keys() + due.keys()).all(
      account => song.lines.any(line => line.account == account)
    )
    for line in song.lines {
      exact_paid = paid.get(line.account) else 0
      exact_due = due.get(line.account) else 0
      expect is_within_a_cent(line.paid, exact_paid) and is_within_a_cent(line.due, exact_due)
      expect is_within_a_cent(line.balance(), exact_due - exact_paid)
      expect exact_paid != exact_due or line.balance() == 0
    }
  }

  lines = report.songs.flat_map(song => song.lines)
  expect report.balances.size == Set.of(lines.map(line => line.account)).size
  for at, total in report.balances {
    own_lines = lines.filter(line => line.account == total.account)
    expect total.paid == own_lines.sum(line => line.paid)
    expect total.due == own_lines.sum(line => line.due)

    // With no forecast, only released funds have moved.
    first_payout = report.plan.rounds[0].payouts[at]
    can_release = if total.account is :held(_) { max(total.paid, 0) } else { Money(0) }
    expect -first_payout.adjustment == min(can_release, -total.balance()) or total.balance() > 0
    expect first_payout.account == total.account
    expect first_payout.adjustment + first_payout.balance == total.balance()
  }
}

test "future earnings are within a cent of the model" (draft: Draft, drawn: List<Sale>) {
  book = draft.book(false)
  sales = as_future(drawn)
  forecast = forecast_of(sales)
  report = reconcile(Case { ..case_of(book, book, []), forecast })
  rounds = report.plan.rounds[1..]
  expect rounds.filter_map(round => round.date)
    == Set.of(forecast.map(each => each.date)).keys().sorted()
  for round in rounds {
    earned = book.pay(sales.filter(sale => date(sale.day) == round.date))
    expect round.payouts.sum(payout => payout.payable().units) * cent == earned.values().sum()
    for payout in round.payouts {
      expect is_within_a_cent(payout.payable(), earned.get(payout.account) else 0)
    }
  }
}

type Sevenths = Int where 0 <= it <= 7

test "a correction is settled from the forecast just as the model settles it" (
  first: Draft,
  second: Draft,
  past: List<Sale>,
  drawn: List<Sale>,
  rate: Sevenths,
) {
  after = second.book(false)
  future = as_future(drawn)
  report = reconcile(Case {
    ..case_of(first.book(false), after, past),
    forecast: forecast_of(future),
    recoupment_rate: Fraction.of(rate, 7),
  })

  days = Set.of(future.map(sale => sale.day)).keys().sorted()
  expect report.plan.rounds[0].date is none
  expect report.plan.rounds[1..].map(round => round.date) == days.map(day => some(date(day)))

  accounts = report.plan.unsettled.map(each => each.account)
  lines = Map.of(report.balances, line => (line.account, line))
  expect Set.of(accounts).size == accounts.size
  expect (lines.keys() + after.pay(future).keys()).all(account => accounts.has(account))

  var balances = accounts.map(account => lines.get(account)?.balance().units else 0)
  for round in report.plan.rounds {
    expect round.payouts.map(payout => payout.account) == accounts

    exact = after.pay(future.filter(sale => date(sale.day) == round.date))
    var taken = List<Int>()
    for at, payout in round.payouts {
      debt = max(-balances[at], 0)
      is_fund = payout.account is :held(_)
      if round.date is none and is_fund {
        expect payout.earned.units == (lines.get(payout.account)?.paid.units else 0).clamp(0, debt)
      } else {
        expect is_within_a_cent(payout.earned, exact.get(payout.account) else 0)
      }

      taken.push(min(debt, payout.earned.units * (if is_fund { 7 } else { rate }) / 7))
    }

    owed = balances.map(balance => max(balance, 0))
    given = if round.date is none {
      funds_first(taken.sum(), owed, accounts)
    } else {
      in_proportion(taken.sum(), owed)
    }

    for at, payout in round.payouts {
      balances[at] -= given[at] - taken[at]
      expect payout.adjustment.units == given[at] - taken[at]
      expect payout.balance.units == balances[at]
    }
  }

  expect report.plan.unsettled.map(each => each.balance.units) == balances
}

test "ownership is refused just when the model finds a loop" (draft: Draft, sales: List<Sale>) {
  sound = draft.book(false)
  wild = draft.book(true)

  // One wild rule at a time often leaves a loop that's only in force somewhere, or nowhere.
  var books: List<Book> = [wild]
  for at, rule in wild.splits.first_items(5) {
    var book = sound
    book.splits[at] = rule
    books.push(book)
  }

  for at, rule in wild.deals.first_items(3) {
    var book = sound
    book.deals[at] = rule
    books.push(book)
  }

  for book in books {
    if book.loops() {
      expect reconcile(case_of(sound, book, sales)) fails Refusal.flawed(:after, :loops(_, _, _))
    } else {
      _ = reconcile(case_of(sound, book, sales))
    }
  }
}

test "two deals are refused just when they're equally specific and overlap" (
  first: Rule,
  second: Rule,
) {
  deals = [first, second].map(rule => Rule { ..rule, id: 0, sixths: [Sixth.person(1); 6] })
  case = Case { before: Book { splits: [], deals }.terms(), statements: [] }
  if without_overlaps(deals).size == 2 {
    expect reconcile(case) succeeds
  } else {
    expect reconcile(case) fails Refusal.flawed(:before, :overlapping_deals("0", _, _))
  }
}

test "the order of the input doesn't move a cent" (first: Draft, second: Draft, sales: List<Sale>) {
  before = first.book(false)
  after = second.book(false)
  backward = Book { splits: after.splits.reversed(), deals: after.deals.reversed() }
  forecast = forecast_of(as_future(sales))
  report = reconcile(Case { ..case_of(before, after, sales), forecast })
  other =
    reconcile(Case { ..case_of(before, backward, sales.reversed()), forecast: forecast.reversed() })
  expect report.songs.map(song => song.lines) == other.songs.map(song => song.lines)
  expect report.balances == other.balances
  expect report.plan == other.plan
}

// One statement for the sale's period, with a quarter of its eighths on each day.
fn Sale.on_each_day(self) -> Sale {
  eighths = (@in_eighths() / 4) * (@last_day() - @first_day() + 1)
  Sale { ..self, cents: i16(eighths.floor_div(8)), eighths: eighths.floor_mod(8), receipt: none }
}

// The same income as a file at a rate of 0.5, in two rows a day that are each far from whole cents.
fn as_daily_rows(sales: [Sale], sliver: i32) -> List<Statement> {
  var rows = List<Text>()
  for sale in sales {
    daily = 250 * i128(sale.in_eighths() / 4) * 10.pow(15)
    for day in sale.first_day()..=sale.last_day() {
      for units in [daily - sliver, i128(sliver)] {
        rows.push("{sale.song},{sale.place.code},{date(day)},{units}e-20")
      }
    }
  }

  read_rows(rows, rate: "0.5")
}

test "however the same daily income is cut into lines, periods or files, no cent moves" (
  first: Draft,
  second: Draft,
  sales: List<Sale>,
  sliver: i32,
) {
  (before, after) = (first.book(false), second.book(false))
  whole = Case {
    ..case_of(before, after, sales.map(sale => sale.on_each_day())),
    forecast: forecast_of(as_future(sales)),
  }

  // The first sales are cut up, and the others keep their periods.
  cut = each(sales.size / 2, sales.size)
  statements = whole.statements[cut..] + as_daily_rows(sales[..cut], sliver).reversed()
  expect reconcile(Case { ..whole, statements }) == reconcile(whole)
}

test "a case that's accepted loads again just as it was saved" (
  first: Draft,
  second: Draft,
  sales: List<Sale>,
  rows: List<Int>,
  rate_units: u32,
  recouped: Sevenths,
) {
  var case = Case {
    ..case_of(first.book(false), second.book(false), sales),
    forecast: forecast_of(as_future(sales)),
    recoupment_rate: Fraction.of(recouped, 7),
  }

  // These use every place that an amount and a rate may have.
  lines = rows.map(units => "0,US,{date(1)},{units}e-20")
  case.statements.append(read_rows(lines, rate: "{Int(rate_units) + 1}e-10"))
  expect reconcile(case) succeeds
  expect json.decode_strict<Case>(json.encode(case)) == case
}

// Where a sale was written. Another song's is in a file that skips, under a title with no splits.
type Source = own_line | skipping_file | other_song

fn Sale.other_title(self) -> Name { "Other {@song}" }

test "each row counts once, in a song or among the skipped, and those move no cent" (
  first: Draft,
  second: Draft,
  rows: List<(Sale, Source)>,
) {
  (before, after) = (first.book(false), second.book(false))
  kept = rows.filter(row => row.1 != :other_song).map(row => row.0)
  others = rows.filter(row => row.1 == :other_song).map(row => row.0)
  forecast = forecast_of(as_future(kept))

  var case = Case { ..case_of(before, after, rows.map(row => row.0)), forecast }
  for at, (sale, source) in rows {
    case.statements[at].is_skippable = source != :own_line
    if source == :other_song { case.statements[at].song = sale.other_title() }
  }

  expected = Set.of(others.map(sale => sale.other_title())).keys().sorted().map(song => {
    own = others.filter(sale => sale.other_title() == song)
    cents = to_nearest_cent(own.sum(sale => sale.in_eighths()))
    SkippedSong { song, rows: own.size, amount: Money.units(cents) }
  })

  without_others = reconcile(Case { ..case_of(before, after, kept), forecast })
  expect reconcile(case) == Report { ..without_others, skipped: expected }
}

// Adds a misspelling of each song and territory that the terms are limited to. Each has its own,
// since two terms that shared one would overlap there.
fn with_strays(take terms: Terms) -> Terms {
  for _, edit splits in terms.splits {
    for edit split in splits { add_strays(edit split.scope) }
  }

  for _, edit deals in terms.deals {
    for edit deal in deals {
      add_strays(edit deal.scope)
      deal.songs.append(deal.songs.map(song => Name("{song}x")))
    }
  }

  terms
}

fn add_strays(edit scope: Scope) {
  scope.territories.append(scope.territories.map(code => Territory("{code[..1]}X")))
}

test "names that match nothing don't move a cent, or get a case refused" (
  first: Draft,
  second: Draft,
  sales: List<Sale>,
) {
  forecast = forecast_of(as_future(sales))
  case = Case { ..case_of(first.book(false), second.book(false), sales), forecast }
  report = reconcile(case)
  other =
    reconcile(Case { ..case, before: with_strays(case.before), changes: with_strays(case.changes) })
  expect report.songs.map(song => song.lines) == other.songs.map(song => song.lines)
  expect report.balances == other.balances
  expect report.plan == other.plan
}
