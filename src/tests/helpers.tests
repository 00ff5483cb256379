// Writes the cases that the command's tests run, and reads what it prints.
import server/scenarios { CommandResult }
import /src/main { run_main }

// A case in parts, each of which is JSON as a user would write it. By default, Tide was all Mara's
// and half of it turns out to be Theo's.
pub data Draft {
  old_splits: List<Text> = [all_maras],
  old_deals: List<Text> = [],
  new_splits: List<Text> = [halved],
  new_deals: List<Text> = [],
  statements: List<Text> = [],
  forecast: List<Text> = [],
}

pub const all_maras: Text = `"Tide": [{"owners": {"Mara": "100%"}}]`
pub const halved: Text = `"Tide": [{"owners": {"Mara": "50%", "Theo": "50%"}}]`

pub const halved_from_june: Text = `
  "Tide": [
    {"scope": {"through": "2025-05-31"}, "owners": {"Mara": "100%"}},
    {"scope": {"from": "2025-06-01"}, "owners": {"Mara": "50%", "Theo": "50%"}}]
  `

// A statement or a line of the forecast.
pub fn earned(
  amount: Str,
  date: Str = "2025-06-30",
  song: Str = "Tide",
  territory: Str = "US",
  more: [Text] = [],
) -> Text {
  statement_with(["\"date\": \"{date}\"", "\"amount\": {amount}"] + more, song, territory)
}

// A statement that has no date or amount unless `fields` gives them.
pub fn statement_with(fields: [Text], song: Str = "Tide", territory: Str = "US") -> Text {
  object(["\"song\": \"{song}\"", "\"territory\": \"{territory}\""] + fields)
}

// An empty part is left out.
pub fn Draft.json(self) -> Text {
  object(
    object_field("old", object_field("splits", @old_splits) + object_field("deals", @old_deals))
      + object_field("new", object_field("splits", @new_splits) + object_field("deals", @new_deals))
      + list_field("statements", @statements)
      + list_field("forecast", @forecast)
  )
}

fn object(fields: [Text]) -> Text { "\{{fields.join(", ")}}" }

fn object_field(name: Str, fields: [Text]) -> List<Text> {
  if fields.is_empty() { [] } else { ["\"{name}\": {object(fields)}"] }
}

fn list_field(name: Str, items: [Text]) -> List<Text> {
  if items.is_empty() { [] } else { ["\"{name}\": [{items.join(", ")}]"] }
}

pub fn run(case: Draft, flags: Str = "") -> CommandResult {
  run_main("books/case.json {flags}", files: [("books/case.json", case.json())])
}

pub fn refused(message: Str) -> CommandResult {
  CommandResult { exit_code: 1, stderr: "song-splits: refused: {message}\n" }
}

pub fn malformed(message: Str) -> CommandResult {
  CommandResult { exit_code: 2, stderr: "song-splits: {message}\n" }
}

// The rows of one of the report's tables, with one space between their cells.
pub fn rows_under(title: Str, printed: CommandResult) -> List<Text> {
  rows =
    printed.stdout.split_text("\n\n").first_where(each => each.starts_with(title)) else return []
  rows.lines()[2..].map(row => row.words().list().join(" "))
}
