// Refuses a case for its misspellings. Names are compared exactly. So two spellings that look
// alike, or differ only in capitals, would make two people of one, and bill one for the other's
// income.
import unicode
import ./names { Kind, Names }
import ./reconcile { Case }
import ./refusal { Refusal }
import ./selection { Selection }
import ./terms { Name }

pub fn refuse_lookalikes(names: Names, selection: Selection) {
  for kind in Kind.all { refuse_lookalikes_among(names.of_kind(kind)) }
  refuse_skipped_lookalikes(selection)
  refuse_similar_titles(selection)
}

fn refuse_lookalikes_among(names: Set<Name>) {
  var earlier = Spellings {}
  for name in names {
    if earlier.add(name) is some(first) { fail Refusal.two_spellings(first, name) }
  }
}

// Skipping "TIDE" would leave out some of Tide's income. No other spelling of a skipped song can
// move money, and a catalog may well have both an "Intro" and an "INTRO".
fn refuse_skipped_lookalikes(selection: Selection) {
  if selection.skipped.is_empty() { return }

  var songs = Set<Name>()
  for statement in selection.skipped { songs.add(statement.song) }
  spellings = Spellings.of(selection.songs_with_splits.map(song => Text(song)))
  for song in songs {
    if spellings.like(song).first() is some(first) { fail Refusal.two_spellings(first, song) }
  }
}

// If a file counts "TIDE (Live)" as Tide, skipping its "Tide (Live)" would leave out some of Tide's
// income too.
fn refuse_similar_titles(selection: Selection) {
  for statement in selection.skipped {
    similar = statement.similar_titles else continue
    for title, song in similar.value {
      if selection.songs_with_splits.has(song) { fail Refusal.two_spellings(title, statement.song) }
    }
  }
}

// A change under a misspelled name would apply to nothing, and the report would say that nobody is
// owed anything. A song isn't known just for being in a deal, which sends it no money.
pub fn refuse_misspelled_changes(case: Case, names: Names) {
  for song, _ in case.changes.splits {
    can_earn = names.has(:sampled, song) or names.has(:has_income, song)
    if not (can_earn or case.before.splits.has(song)) { fail Refusal.unknown_song(song) }
  }

  for earner, _ in case.changes.deals {
    can_earn = names.has(:has_share, earner)
    if not (can_earn or case.before.deals.has(earner)) { fail Refusal.unknown_earner(earner) }
  }
}

// Some names, indexed so that it's quick to find those that another is a spelling of.
pub type Spellings { groups: Map<Text, List<Text>> = Map() }

pub fn Spellings.of(names: [Text]) -> Spellings {
  Spellings { groups: names.group_by(name => rough_key(name)) }
}

// Returns the first name that was already here and is a spelling of this one.
fn Spellings.add(edit self, name: Text) -> Text? {
  edit group = @groups.get_or_insert(rough_key(name), [])
  first = copy group.first_where(other => are_one_name(other, name))
  group.push(name)
  first
}

pub fn Spellings.like(self, name: Str) -> List<Text> {
  (@groups.get(rough_key(name)) else []).filter(other => are_one_name(other, name))
}

// Two spellings of one name share this key, but so do a few different names. No key could be exact,
// since "SILA" is the capitals of both "Sila" and the Turkish "Sıla".
fn rough_key(name: Str) -> Text { turkish_key(name).replace("ı", "i") }

// Each letter may match in either way, since a name can mix languages, as "Yıldız Music" does.
fn are_one_name(first: Str, second: Str) -> Bool {
  (usual, other_usual) = (letters(usual_key(first)), letters(usual_key(second)))
  (turkish, other_turkish) = (letters(turkish_key(first)), letters(turkish_key(second)))
  usual.size == other_usual.size and every at in 0..usual.size {
    usual[at] == other_usual[at] or turkish[at] == other_turkish[at]
  }
}

fn letters(text: Str) -> List<Text> { unicode.graphemes(text).map(letter => Text(letter)) }

fn usual_key(name: Str) -> Text { folded(appearance(name)) }

// Turkish and Azerbaijani pair I with ı and İ with i, which `name_key` doesn't.
fn turkish_key(name: Str) -> Text {
  // Accents are taken off their letters, so that the I in Í is found too.
  dotless = unicode.nfd(appearance(name)).replace("I", "ı")
  folded(dotless).replace("i\u{307}", "i").replace("ı\u{307}", "i")
}

// Small letters, each followed by its accents. Greek letters lose theirs, as they do in capitals.
// That comes last, since the mark in ᾳ is a letter, whose capital is Ι.
fn folded(name: Str) -> Text {
  var kept = "", is_on_greek = false
  for char in unicode.nfd(unicode.name_key(name)).chars {
    if unicode.category(char) is :nonspacing_mark {
      if is_on_greek { continue }
    } else {
      is_on_greek = unicode.script(char) is :greek and unicode.is_letter(char)
    }

    kept.push_char(char)
  }

  kept
}

// Leaves out invisible characters, the kind of each space, and how each accent was typed.
pub fn appearance(name: Str) -> Text {
  visible = unicode.split_where(name, unicode.is_default_ignorable).join("")
  unicode.nfc(unicode.words(visible).join(" "))
}
