// The reasons for refusing a case. A refused case reassigns nothing.
import ./amount { Amount }
import ./flow { Unowned }
import ./money { Money }
import ./money_limit
import ./ownership { Flaw }
import ./spelling
import ./terms { Name }

pub type Side = before | after

pub type Refusal =
  | flawed(Side, Flaw)
  | unowned(Side, Unowned)
  | unbalanced_statement(number: Int, amount: Amount, listed: Money)
  | negative_forecast(number: Int)
  | unknown_song(Name)
  | unknown_earner(Name)
  | two_spellings(Text, Name)  // The first may be in a file's `titles`, where any text can go.
  | too_much_money

fn Side.label(self) -> Str {
  match self {
    :before => "old ownership"
    :after => "new ownership"
  }
}

pub Refusal is Shown {
  fn text(self) -> Text {
    match self {
      :flawed(side, flaw) => "{side.label()}: {flaw}"
      :unowned(side, gap) =>
        "{side.label()}: \"{gap.song}\" has income but no split in {gap.territory} on {gap.date}"
      :unbalanced_statement(number, amount, listed) =>
        "statement {number} is for {amount}, but its payments total {listed}"
      :negative_forecast(number) => "forecast {number} is negative"
      :unknown_song(song) =>
        "new ownership: \"{song}\" has no old splits and no income, and no song samples it"
      :unknown_earner(name) => "new ownership: \"{name}\" has deals, but no share to take them from"
      :two_spellings(first, second) => both_spellings(first, second)
      :too_much_money =>
        "the amounts come to more than {money_limit.max_gross.text().with_commas()}"
    }
  }
}

fn both_spellings(first: Str, second: Name) -> Text {
  text = "\"{first}\" is spelled both \"{spelled_out(first)}\" and \"{spelled_out(second)}\""

  // A reader can't tell from the codes which letters are capitals.
  looks_different = spelling.appearance(first) != spelling.appearance(second)
  if looks_different and not second.is_ascii() { "{text} (\"{second}\")" } else { text }
}

// Gives the code of each character outside ASCII, so that spellings which look alike don't.
fn spelled_out(name: Str) -> Text {
  var text = ""
  for char in name.chars {
    if char is ' '..='~' {
      text.push_char(char)
    } else {
      text.add("<U+{Int(char).hex(4).upper_ascii()}>")
    }
  }

  text
}
