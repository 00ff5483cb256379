// Helpers that several modules' tests share.
import ./amount { Rate }
import ./statement { Statement }
import ./statement_file { Headers, StatementFile }

// A plain `replace` says nothing if it misses, and the test would then pass for the wrong reason.
pub fn edited(text: Str, original: Str, replacement: Str) -> Text {
  if text.count(original) != 1 { panic("{original} isn't in the text just once") }
  text.replace(original, replacement)
}

// The statements in a file whose rows each have a song, a territory, a period and an amount.
pub fn read_rows(
  rows: [Text],
  rate: Str = "1",
  titles: Map<Text, Text> = Map(),
  skip_other_songs: Bool = false,
) -> List<Statement> {
  file = StatementFile {
    file: "rows.csv",
    columns: Headers { song: "song", territory: "territory", period: "period", amount: "amount" },
    rate: Rate.read(rate) else panic("that's a rate"),
    titles,
    skip_other_songs,
  }

  file.statements("song,territory,period,amount\n{rows.join("\n")}")
}
