// Calls the library from Stet: Theo turns out to own a third of Mara's song.
import time { Date }
import /song_splits { Amount, Case, Fraction, Period, Split, Statement, Terms, reconcile }

fn main() {
  alone = Split { owners: Map.of_pairs([("Mara", Fraction.whole(1))]) }
  shared = Split {
    owners: Map.of_pairs([("Mara", Fraction.of(2, 3)), ("Theo", Fraction.of(1, 3))]),
  }

  period = Period.on(Date { year: 2025, month: 6, day: 30 })

  report = reconcile(Case {
    before: Terms { splits: Map.of_pairs([("Night Bus", [alone])]) },
    changes: Terms { splits: Map.of_pairs([("Night Bus", [shared])]) },
    statements: [
      Statement { song: "Night Bus", territory: "US", period, amount: Amount.of(3000.00) },
    ],
  })

  for line in report.balances { Console.print("{line.account}: {line.balance()}") }
}
