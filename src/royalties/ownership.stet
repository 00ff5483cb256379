// Ownership that has been checked. Money is only ever routed through an `Ownership`, and
// `Ownership.of` is the only way to get one.
part loops

import graph
import ./fraction { Fraction }
import ./schedule { Entry, Occasion, Occasions, Overlap, Schedule }
import ./terms { Name, Split, Terms }

// Where money ends up: with a person or a company, or held until a dispute is resolved.
pub type Account = person(Name) | held(Name)

// What a share is paid to. A song passes its income on, and an account keeps it.
pub type Payee = song(Name) | account(Account)

pub fn Payee.name(self) -> Name {
  match self {
    :song(name) | :account(:person(name)) | :account(:held(name)) => name
  }
}

pub data Portion { payee: Payee, share: Fraction }

pub type Flaw =
  | not_whole(song: Name, split_number: Int, total: Fraction)
  | overlapping_splits(song: Name, occasion: Occasion)
  | loops(chain: List<Payee>, occasion: Occasion)  // The last in the chain pays the first.

pub Flaw is Shown {
  fn text(self) -> Text {
    match self {
      :not_whole(song, number, total) => "split {number} of \"{song}\" totals {total}, not 100%"
      :overlapping_splits(song, occasion) => "two splits of \"{song}\" apply{occasion}"
      :loops(chain, occasion) => {
        names = (chain + chain.first_items(1)).map(payee => "\"{payee.name()}\"")
        "{names.join(" pays ")}, which is a loop{occasion}"
      }
    }
  }
}

pub type Ownership { schedules: Map<Payee, Schedule<List<Portion>>> }

pub fn Ownership.of(terms: Terms) -> Ownership {
  var schedules = Map<Payee, Schedule<List<Portion>>>()
  for song, splits in terms.splits { schedules[:song(song)] = schedule_splits(song, splits) }
  ownership = Ownership { schedules }
  ownership.refuse_loops()
  ownership
}

fn schedule_splits(song: Name, splits: [Split]) -> Schedule<List<Portion>> {
  for at, split in splits {
    total = split.total()
    if not total.is_one() { fail Flaw.not_whole(song, at + 1, total) }
  }

  entries = splits.map(split => Entry { scope: split.scope, value: split_portions(split) })
  Schedule.of(entries) catch Overlap { occasion } { fail Flaw.overlapping_splits(song, occasion) }
}

fn split_portions(split: Split) -> List<Portion> {
  split.owners.map((name, share) => Portion { payee: :account(:person(name)), share })
    + split.samples.map((name, share) => Portion { payee: :song(name), share })
    + split.disputed.map((name, share) => Portion { payee: :account(:held(name)), share })
}

// How a payee divides its income on this occasion, or none if no terms apply.
pub fn Ownership.portions(self, payee: Payee, occasion: Occasion) -> [Portion]? {
  (try @schedules.get(payee)).in_force(occasion)
}
