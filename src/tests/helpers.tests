// Writes the cases that the command's tests run, and reads what it prints.
import server/scenarios { CommandResult }
import /src/main { run_main }
import /src/royalties/fixtures { edited }

pub const example: Str = embed "../../examples/night-bus.json"
pub const example_report: Str = embed "../../examples/night-bus.txt"

// A case in parts, each of which is JSON as a user would write it. By default, Tide was all Mara's
// and half of it turns out to be Theo's.
pub data Draft {
  old_splits: List<Text> = [all_maras],
  old_deals: List<Text> = [],
  new_splits: List<Text> = [halved],
  new_deals: List<Text> = [],
  statements: List<Text> = [],
  files: List<Listing> = [],
  forecast: List<Text> = [],
}

// An entry of `statement_files`, and what's in its file.
pub data Listing {
  name: Text = "q2.csv",
  contents: Text?,  // If this is none, no file is written.
  rate: Text? = none,
  titles: List<Text> = [],
  skip_other_songs: Text? = none,
}

pub const all_maras: Text = `"Tide": [{"owners": {"Mara": "100%"}}]`
pub const halved: Text = `"Tide": [{"owners": {"Mara": "50%", "Theo": "50%"}}]`

pub const halved_from_june: Text = `
  "Tide": [
    {"scope": {"through": "2025-05-31"}, "owners": {"Mara": "100%"}},
    {"scope": {"from": "2025-06-01"}, "owners": {"Mara": "50%", "Theo": "50%"}}]
  `

// The same, except that it stays all Mara's in DE and FR.
pub const halved_outside_de_and_fr: Text = `
  "Tide": [
    {"scope": {"through": "2025-05-31"}, "owners": {"Mara": "100%"}},
    {"scope": {"from": "2025-06-01"}, "owners": {"Mara": "50%", "Theo": "50%"}},
    {"scope": {"territories": ["DE", "FR"]}, "owners": {"Mara": "100%"}}]
  `

pub const header = "Title,Country,Month,Net\n"

pub const q2_rows = """
  Store,Title,Country,Month,Net
  "Hum, Inc.",Tide,US,2025-Q2,910
  Hum,TIDE (Live),DE,2025-06,99.9962
  Hum, Tide ,DE,2025-06-30,3.8E-3

  """

pub const other_songs = """
  Hum,Moss,FR,2025-05,40
  Hum,Ember,US,2025-Q2,1820
  Hum,Moss,US,2025-06,-15

  """

pub const q2 = Listing { contents: q2_rows, rate: `"1.08"`, titles: [`"TIDE (Live)": "Tide"`] }

// A case with these files, in which half of Tide is Theo's from June on.
pub fn with_files(files: List<Listing>) -> Draft { Draft { new_splits: [halved_from_june], files } }

// The usual correction, except that Mara has one name in `old` and another in `new`.
pub fn renamed(old_name: Str, new_name: Str) -> Draft {
  Draft {
    old_splits: [edited(all_maras, "Mara", old_name)],
    new_splits: [edited(halved, "Mara", new_name)],
    statements: [earned("100")],
  }
}

// A statement or a line of the forecast.
pub fn earned(
  amount: Str,
  date: Str = "2025-06-30",
  song: Str = "Tide",
  territory: Str = "US",
  more: [Text] = [],
) -> Text {
  statement_with(["\"date\": \"{date}\"", "\"amount\": {amount}"] + more, song, territory)
}

// A statement that has no date or amount unless `fields` gives them.
pub fn statement_with(fields: [Text], song: Str = "Tide", territory: Str = "US") -> Text {
  object(["\"song\": \"{song}\"", "\"territory\": \"{territory}\""] + fields)
}

// An empty part is left out.
pub fn Draft.json(self) -> Text {
  object(
    object_field("old", object_field("splits", @old_splits) + object_field("deals", @old_deals))
      + object_field("new", object_field("splits", @new_splits) + object_field("deals", @new_deals))
      + list_field("statements", @statements)
      + list_field("statement_files", @files.map(file => file.json()))
      + list_field("forecast", @forecast)
  )
}

pub fn Listing.json(self) -> Text {
  var fields: List<Text> = [
    "\"file\": \"{@name}\"",
    `"columns": {"song": "Title", "territory": "Country", "period": "Month", "amount": "Net"}`,
  ]

  if @rate is some(rate) { fields.push("\"rate\": {rate}") }
  if @skip_other_songs is some(value) { fields.push("\"skip_other_songs\": {value}") }
  object(fields + object_field("titles", @titles))
}

fn object(fields: [Text]) -> Text { "\{{fields.join(", ")}}" }

fn object_field(name: Str, fields: [Text]) -> List<Text> {
  if fields.is_empty() { [] } else { ["\"{name}\": {object(fields)}"] }
}

fn list_field(name: Str, items: [Text]) -> List<Text> {
  if items.is_empty() { [] } else { ["\"{name}\": [{items.join(", ")}]"] }
}

// Runs a case from the folder books, beside its files. The current folder has another q2.csv, which
// mustn't be mistaken for the case's.
pub fn run(case: Draft, flags: Str = "") -> CommandResult {
  var disk: List<(Text, Text)> = [
    ("books/case.json", case.json()),
    ("q2.csv", "{header}Tide,US,2025-06,5\n"),
  ]
  for file in case.files {
    if file.contents is some(contents) { disk.push(("books/{file.name}", contents)) }
  }

  var files = List<(Str, [u8])>()
  for (path, contents) in disk { files.push((path, contents.bytes)) }
  run_main("books/case.json {flags}", files: files)
}

pub fn refused(message: Str) -> CommandResult {
  CommandResult { exit_code: 1, stderr: "song-splits: refused: {message}\n" }
}

pub fn malformed(message: Str) -> CommandResult {
  CommandResult { exit_code: 2, stderr: "song-splits: {message}\n" }
}

pub const unmatched_title = "Names that match nothing (check their spelling)"

// The rows of one of the report's tables, with one space between their cells.
pub fn rows_under(title: Str, printed: CommandResult) -> List<Text> {
  rows =
    printed.stdout.split_text("\n\n").first_where(each => each.starts_with(title)) else return []
  rows.lines()[2..].map(row => row.words().list().join(" "))
}

// Each account and its balance over all of the songs.
pub fn balances_in(printed: CommandResult) -> List<Text> {
  rows_under("All songs", printed).map(row => {
    cells = row.words().list()
    "{cells[..cells.size - 3].join(" ")} {cells[cells.size - 1]}"
  })
}
