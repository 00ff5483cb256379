// Names are compared exactly. So two spellings that look alike, or differ only in capitals, would
// make two people of one, and bill one for the other's income.
import unicode
import ./reconcile { Case }
import ./refusal { Refusal }
import ./selection { Selection }
import ./terms { Name, Terms }

// Each kind has its own names, since a song may be named after its writer.
type Names { songs: Set<Name> = Set(), people: Set<Name> = Set(), disputes: Set<Name> = Set() }

pub fn refuse_lookalikes(case: Case, selection: Selection) {
  var names = Names {}
  names.add_terms(case.before)
  names.add_terms(case.changes)
  for income in case.forecast { names.songs.add(income.song) }
  for statement in selection.counted {
    names.songs.add(statement.song)
    if statement.paid is some(paid) {
      names.people.extend(paid.people.keys())
      names.disputes.extend(paid.held.keys())
    }
  }

  refuse_lookalikes_among(names.songs)
  refuse_lookalikes_among(names.people)
  refuse_lookalikes_among(names.disputes)
  refuse_skipped_lookalikes(selection)
  refuse_similar_titles(selection)
}

fn Names.add_terms(edit self, terms: Terms) {
  for song, splits in terms.splits {
    @songs.add(song)
    for split in splits {
      @songs.extend(split.samples.keys())
      @people.extend(split.owners.keys())
      @disputes.extend(split.disputed.keys())
    }
  }

  for earner, deals in terms.deals {
    @people.add(earner)
    for deal in deals {
      @songs.extend(deal.songs)
      @people.extend(deal.cuts.keys())
      @disputes.extend(deal.disputed.keys())
    }
  }
}

fn refuse_lookalikes_among(names: Set<Name>) {
  var groups = Map<Text, List<Name>>()
  for name in names {
    edit group = groups.get_or_insert(rough_key(name), [])
    if group.first_where(other => are_one_name(other, name)) is some(first) {
      fail Refusal.two_spellings(first, name)
    }

    group.push(name)
  }
}

// Skipping "TIDE" would leave out some of Tide's income. No other spelling of a skipped song can
// move money, and a catalog may well have both an "Intro" and an "INTRO".
fn refuse_skipped_lookalikes(selection: Selection) {
  if selection.skipped.is_empty() { return }

  var songs = Set<Name>()
  for statement in selection.skipped { songs.add(statement.song) }
  spellings = Spellings.of(selection.songs_with_splits.map(song => Text(song)))
  for song in songs {
    if spellings.like(song).first() is some(first) { fail Refusal.two_spellings(first, song) }
  }
}

// If a file counts "TIDE (Live)" as Tide, skipping its "Tide (Live)" would leave out some of Tide's
// income too.
fn refuse_similar_titles(selection: Selection) {
  for statement in selection.skipped {
    similar = statement.similar_titles else continue
    for title, song in similar.value {
      if selection.songs_with_splits.has(song) { fail Refusal.two_spellings(title, statement.song) }
    }
  }
}

// Some names, filed so that it's quick to find those that another is a spelling of.
pub type Spellings { groups: Map<Text, List<Text>> }

pub fn Spellings.of(names: [Text]) -> Spellings {
  Spellings { groups: names.group_by(name => rough_key(name)) }
}

pub fn Spellings.like(self, name: Str) -> List<Text> {
  (@groups.get(rough_key(name)) else []).filter(other => are_one_name(other, name))
}

// Two spellings of one name share this key, but so do a few different names. No key could be exact,
// since "SILA" is the capitals of both "Sila" and the Turkish "Sıla".
fn rough_key(name: Str) -> Text { turkish_key(name).replace("ı", "i") }

// Each letter may match in either way, since a name can mix languages, as "Yıldız Music" does.
fn are_one_name(first: Str, second: Str) -> Bool {
  (usual, other_usual) = (letters(usual_key(first)), letters(usual_key(second)))
  (turkish, other_turkish) = (letters(turkish_key(first)), letters(turkish_key(second)))
  usual.size == other_usual.size and every at in 0..usual.size {
    usual[at] == other_usual[at] or turkish[at] == other_turkish[at]
  }
}

fn letters(text: Str) -> List<Text> { unicode.graphemes(text).map(letter => Text(letter)) }

fn usual_key(name: Str) -> Text { folded(appearance(name)) }

// Turkish and Azerbaijani pair I with ı and İ with i, which `name_key` doesn't.
fn turkish_key(name: Str) -> Text {
  // Accents are taken off their letters, so that the I in Í is found too.
  dotless = unicode.nfd(appearance(name)).replace("I", "ı")
  folded(dotless).replace("i\u{307}", "i").replace("ı\u{307}", "i")
}

// Small letters, each followed by its accents. Greek letters lose theirs, as they do in capitals.
// That comes last, since the mark in ᾳ is a letter, whose capital is Ι.
fn folded(name: Str) -> Text {
  var kept = "", is_on_greek = false
  for char in unicode.nfd(unicode.name_key(name)).chars {
    if unicode.category(char) is :nonspacing_mark {
      if is_on_greek { continue }
    } else {
      is_on_greek = unicode.script(char) is :greek and unicode.is_letter(char)
    }

    kept.push_char(char)
  }

  kept
}

// Leaves out invisible characters, the kind of each space, and how each accent was typed.
pub fn appearance(name: Str) -> Text {
  visible = unicode.split_where(name, unicode.is_default_ignorable).join("")
  unicode.nfc(unicode.words(visible).join(" "))
}
