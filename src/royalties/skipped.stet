// A distributor's file has a whole catalog, of which a case may correct only a few songs. The
// others can be skipped, and the report lists them, so that all of the file's money is accounted
// for.
import ./amount { Amount }
import ./money { Money }
import ./reconcile { Case }
import ./terms { Name }

pub data SkippedSong { song: Name, rows: Int, amount: Money }

data Total { rows: Int = 0, exact: Amount = Amount.of(0) }

// Returns the skipped songs in order of name. Only call this once the case's amounts are accepted.
pub fn find(case: Case) -> List<SkippedSong> {
  totals = totals_by_song(case)
  totals.keys().sorted().map(song => SkippedSong {
    song,
    rows: totals[song].rows,
    amount: totals[song].exact.rounded() else panic("a case's money fits in an Int"),
  })
}

fn totals_by_song(case: Case) -> Map<Name, Total> {
  with_splits = case.songs_with_splits()
  var totals = Map<Name, Total>()
  for statement in case.statements {
    if statement.is_skipped(with_splits) {
      edit total = totals.get_or_insert(statement.song, Total {})
      total = Total { rows: total.rows + 1, exact: total.exact.plus(statement.amount) }
    }
  }

  totals
}
