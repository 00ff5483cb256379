// Decides which of a case's statements are skipped, so that no other code has to ask.
import ./reconcile { Case }
import ./statement { Statement }
import ./terms { Name }

// Each list is in the case's order. The statements are borrowed, since there may be millions.
pub data Selection {
  songs_with_splits: Set<Name>,  // in either the old terms or the new
  counted: List<read Statement>,
  skipped: List<read Statement>,
}

pub fn Selection.of(case: Case) -> Selection {
  claim identical(result.counted, case.counted()) and identical(result.skipped, case.skipped())

  songs_with_splits = Set.of(case.before.splits.keys() + case.changes.splits.keys())
  var counted = List<read Statement>(), skipped = List<read Statement>()
  for at, statement in case.statements {
    invariant identical(counted, case.statements[..at].filter(each => not case.skips(each)))
    invariant identical(skipped, case.statements[..at].filter(each => case.skips(each)))

    if statement.is_skippable and not songs_with_splits.has(statement.song) {
      skipped.push(statement)
    } else {
      counted.push(statement)
    }
  }

  Selection { songs_with_splits, counted, skipped }
}
