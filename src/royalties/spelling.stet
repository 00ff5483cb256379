// Names are compared exactly. So two spellings that look alike would make two people of one, and
// bill one for the other's income, with nothing in the report to show why.
import unicode
import ./reconcile { Case }
import ./refusal { Refusal }
import ./terms { Name, Terms }

// Each kind has its own names, since a song may be named after its writer.
type Names { songs: Set<Name> = Set(), people: Set<Name> = Set(), disputes: Set<Name> = Set() }

pub fn refuse_lookalikes(case: Case) {
  var names = Names {}
  names.add_terms(case.before)
  names.add_terms(case.changes)
  for income in case.forecast { names.songs.add(income.song) }
  for statement in case.statements {
    names.songs.add(statement.song)
    if statement.paid is some(paid) {
      names.people.extend(paid.people.keys())
      names.disputes.extend(paid.held.keys())
    }
  }

  refuse_lookalikes_among(names.songs)
  refuse_lookalikes_among(names.people)
  refuse_lookalikes_among(names.disputes)
}

fn Names.add_terms(edit self, terms: Terms) {
  for song, splits in terms.splits {
    @songs.add(song)
    for split in splits {
      @songs.extend(split.samples.keys())
      @people.extend(split.owners.keys())
      @disputes.extend(split.disputed.keys())
    }
  }

  for earner, deals in terms.deals {
    @people.add(earner)
    for deal in deals {
      @songs.extend(deal.songs)
      @people.extend(deal.cuts.keys())
      @disputes.extend(deal.disputed.keys())
    }
  }
}

fn refuse_lookalikes_among(names: Set<Name>) {
  var firsts = Map<Text, Name>()
  for name in names {
    first = firsts.get_or_insert(appearance(name), name)
    if first != name { fail Refusal.two_spellings(first, name) }
  }
}

// Leaves out invisible characters, the kind of each space, and how each accent was typed.
fn appearance(name: Name) -> Text {
  visible = unicode.split_where(name, unicode.is_default_ignorable).join("")
  unicode.nfc(unicode.words(visible).join(" "))
}
