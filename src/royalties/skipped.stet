// A distributor's file has a whole catalog, of which a case may correct only a few songs. The
// others can be skipped, and the report lists them, so that all of the file's money is accounted
// for.
import ./amount { Amount }
import ./money { Money }
import ./money_limit
import ./statement { Statement }
import ./terms { Name }

pub data SkippedSong { song: Name, rows: Int, amount: Money }

spec fn rows_of(song: Name, statements: [Statement]) -> Int {
  statements.count(each => each.song == song)
}

spec fn units_of(song: Name, statements: [Statement]) -> Int {
  statements.sum(each => if each.song == song { each.amount.units() } else { 0 })
}

// Whether these are just the songs on the statements, once each and in order, with how many
// statements each has and what they total.
pub spec fn are_listed(songs: [SkippedSong], statements: [Statement]) -> Bool {
  songs.map(each => each.song).is_sorted()
    and songs.all_distinct(each => each.song)
    and (every statement in statements {
      any each in songs { each.song == statement.song }
    })
    and every each in songs {
      each.rows > 0
        and each.rows == rows_of(each.song, statements)
        and amount.is_nearest(each.amount.units, units_of(each.song, statements))
    }
}

// Adds up the statements that were skipped, and returns their songs in order of name.
pub fn by_song(statements: [read Statement]) -> List<SkippedSong> {
  proved require money_limit.allows(statements)
  claim are_listed(result, statements)

  totals = totals_by_song(statements)
  names = totals.keys().sorted()
  prove every statement in statements { totals.has(statement.song) and names.has(statement.song) }

  songs = names.map(song => SkippedSong {
    song,
    rows: totals[song].rows,
    amount: totals[song].exact.rounded() else panic("a case's money fits in an Int"),
  })

  prove songs.map(each => each.song) == names
  songs
}

data Total { rows: Int = 0, exact: Amount = Amount.of(0) }

spec fn are_totals_of(totals: Map<Name, Total>, statements: [Statement]) -> Bool {
  every song: Name {
    (rows, units) = (rows_of(song, statements), units_of(song, statements))
    if totals.get(song) is some(total) {
      rows > 0 and total.rows == rows and total.exact.units() == units
    } else {
      rows == 0 and units == 0
    }
  }
}

fn totals_by_song(statements: [read Statement]) -> Map<Name, Total> {
  claim are_totals_of(result, statements)

  var totals = Map<Name, Total>()
  for at, statement in statements {
    invariant are_totals_of(totals, statements[..at])

    edit total = totals.get_or_insert(statement.song, Total {})
    total = Total { rows: total.rows + 1, exact: total.exact.plus(statement.amount) }
  }

  totals
}
