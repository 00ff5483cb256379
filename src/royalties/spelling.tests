import ./terms { Terms }

// Checks a case that names just these people.
fn check_people(names: [Name]) {
  var terms = Terms {}
  for name in names { terms.deals[name] = [] }
  case = Case { before: terms, statements: [] }
  selection = Selection.of(case)
  refuse_lookalikes(Names.of(case, selection.counted), selection)
}

test "each letter of each alphabet is refused beside its capital or its small form" {
  for code in 0..0x20000 {  // No letter past these has a capital.
    letter = Char.of(u32(code)) else continue
    typed = "{letter}"
    for other in [unicode.upper(typed), unicode.lower(typed), "{unicode.title_char(letter)}"] {
      if other == typed { continue }
      expect check_people(["x{typed}", "x{other}"]) fails Refusal.two_spellings(_, _)
    }
  }
}

test "a letter is refused beside its capital with no accents just if it's Greek" {
  for code in 0..0x20000 {
    letter = Char.of(u32(code)) else continue
    if not unicode.is_letter(letter) { continue }
    capital = unicode.upper(unicode.nfd("{letter}"))
    bare = unicode.split_where(capital, char => char is '\u{300}'..='\u{36f}').join("")
    if bare == capital or letter == 'İ' { continue }
    if unicode.script(letter) is :greek {
      expect check_people(["x{letter}", "X{bare}"]) fails Refusal.two_spellings(_, _)
    } else {
      expect check_people(["α{letter}", "Α{bare}"]) succeeds
    }
  }
}

// These include the letters whose capital is shared, is longer, has other accents, or depends on
// the language.
table Letter  | small: Str         | capital: Str {
  plain       | "m"                | "M"
  accented    | "é"                | "É"
  decomposed  | "é"                | "E\u{301}"
  cyrillic    | "ж"                | "Ж"
  sigma       | "σ"                | "Σ"
  final_sigma | "ς"                | "Σ"
  sharp_s     | "ß"                | "SS"
  ligature    | "ﬁ"                | "FI"
  english_i   | "i"                | "I"
  dotted_i    | "i"                | "İ"
  dotless_i   | "ı"                | "I"
  dot_apart   | "i"                | "I\u{307}"
  dot_kept    | "i\u{307}"         | "İ"
  accented_i  | "î"                | "Î"
  tonos       | "ά"                | "Α"
  diaeresis   | "ι"                | "Ϊ"
  both_marks  | "ΰ"                | "Ϋ"
  breathing   | "ἦ"                | "Η"
  iota_below  | "ῴ"                | "ΩΙ"
  tonos_apart | "ο\u{200b}\u{301}" | "Ο"
  micro       | "\u{b5}\u{301}"    | "Μ"
}

fn Letter.typed(self, is_capital: Bool) -> Str {
  if is_capital { @capital } else { @small }
}

test "a name is refused beside any other mix of its capitals" (
  letters: List<(Letter, Bool, Bool)>,
) {
  first = Name("x" + letters.map(((letter, is_capital, _)) => letter.typed(is_capital)).join(""))
  second = Name("x" + letters.map(((letter, _, is_capital)) => letter.typed(is_capital)).join(""))
  if first == second {
    expect check_people([first, second]) succeeds
  } else {
    expect check_people([first, second]) fails Refusal.two_spellings(_, _)
  }
}

test "names that differ by a dot or an accent stay different" {
  expect check_people(["Sila", "Sıla", "Ipek", "İpek", "Élise", "elise", "Йося", "иося"]) succeeds
}

test "a name is refused beside its capitals, even after a third that's a dot away" {
  expect check_people(["Sıla", "Sila", "SİLA"]) fails Refusal.two_spellings("Sila", "SİLA")
}

expect check_people(["Yıldız Music", "YILDIZ MUSIC"]) fails Refusal.two_spellings(_, _)
expect check_people(["ᾳ", "α"]) succeeds  // An iota below is a letter, and not an accent.
expect check_people(["Weiß", "Weiss"]) fails Refusal.two_spellings(_, _)

test "a dotless i with a mark on it is refused beside its capital" {
  mark = each("\u{301}", "\u{307}", "\u{323}")
  expect check_people(["Marı{mark}a", "MARI{mark}A"]) fails Refusal.two_spellings(_, _)
}
