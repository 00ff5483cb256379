import json

fn settings(more: Str = "") -> StatementFile {
  columns =
    `"columns": {"song": "Title", "territory": "Country", "period": "Month", "amount": "Net"}`
  json.decode_strict<StatementFile>("\{\"file\": \"q2.csv\", {columns}{more}}") catch e {
    panic("{e}")
  }
}

fn read(text: Str, more: Str = "") -> List<Text> {
  settings(more).statements(text).map(each => {
    days = each.period.last - each.period.first + 1
    "{each.song}|{each.territory}|{days}|{each.amount}"
  })
}

fn error_in(text: Str, more: Str = "") -> Text {
  _ = read(text, more) catch e { return "{e}" }
  "no error"
}

const header = "Title,Country,Month,Net\n"

test "each row is a statement, even if it's repeated" {
  row = "Tide,US,2025-Q2,910\n"
  expect read("{header}{row}{row}Wake,DE,2025-06,-3.8E-5")
    == ["Tide|US|91|910.00", "Tide|US|91|910.00", "Wake|DE|30|-0.000038"]
  expect read(each(header, header.trim())) == []
}

test "columns are found by their headers, and the others can be called anything" {
  expect read(",Net,x, Month ,x,\"Country\",,net,Title\n,1,,2025-06-30,,US,,2,Tide\n")
    == ["Tide|US|1|1.00"]
}

test "quotes, spaces, empty lines, a byte order mark and CRLF are fine, with commas or tabs" {
  text = """
    "Title"|Store|Country|Month|Net

     "Tide, ""Live""\" |"Two words"| US\u{a0}|" 2025-06 "|1
    Wake|| "DE"|2025-06| "2"


    """
  start = each("", "\u{feff}", "\n", "\u{feff}\n\n")
  written = "{start}{text}".replace("|", each(",", "\t")).replace("\n", each("\n", "\r\n"))
  expect read(written) == [`Tide, "Live"|US|30|1.00`, "Wake|DE|30|2.00"]
}

test "only the first line decides between commas and tabs" {
  expect read("Title,Country,Month,Net,Note\nTide,US,2025-06,1,a\tb") == ["Tide|US|30|1.00"]
  expect read("Title\tCountry\tMonth\tNet\tA,B\nYes, No\tUS\t2025-06\t1\t")
    == ["Yes, No|US|30|1.00"]
}

test "a title is renamed once, on an exact match, and the rules for names apply to the result" {
  titles = `, "titles": {"A": "B", "B": "C", "": "Untitled", "Bad": "Tide "}`
  rows = [" A ", "B", "a", "A (Live)", ""].map(title => "{title},US,2025-06,1\n").join("")
  expect read(header + rows, titles).map(each => each.cut('|').0)
    == ["B", "C", "a", "A (Live)", "Untitled"]
  expect read("{header}Bad,US,2025-06,1", titles) fails FileError { problem: :not_a_name, .. }
}

test "a rate multiplies each amount exactly" {
  expect read("{header}Tide,US,2025-06,-0.00000000000000000003", `, "rate": "1.0000000001"`)
    == ["Tide|US|30|-0.000000000000000000030000000003"]
  expect read("{header}Tide,US,2025-06,1e26", `, "rate": 0.0000000001`)
    == ["Tide|US|30|10000000000000000.00"]
  expect read("{header}Tide,US,2025-06,1e16", `, "rate": "10"`) fails FileError {
    problem: :too_much_money,
    ..,
  }
}

test "a header has to be there just once" {
  expect error_in(each("", "\n", "Country,Month,Net", "title,Country,Month,Net"))
    == `q2.csv, line 1, column "Title": isn't in the header`
  expect error_in("Net ,Title,Country,Month,Net")
    == `q2.csv, line 1, column "Net": is in the header more than once`
}

test "a bad row is named by its line, which counts empty lines" {
  (row, message) = each(
    (",US,2025-06,1,", `, column "Title": must be a name on one line, with no space at either end`),
    (
      "\"A\rB\",US,2025-06,1,",
      `, column "Title": must be a name on one line, with no space at either end`,
    ),
    ("\"A\nB\",US,2025-06,1,", ": a quote isn't closed on its line"),
    ("A,US,2025-06,1, \"two\nlines\" and more", ": a quote isn't closed on its line"),
    ("A,us,2025-06,1,", `, column "Country": must be two capital letters, such as "DE"`),
    ("A,US,June,1,", `, column "Month": must be a period such as 2025-06-30, 2025-06 or 2025-Q2`),
    (
      "A,US,2025-06,,",
      `, column "Net": must be a number such as 1234.50, with at most 20 digits after the point`,
    ),
    ("A,US,2025-06,1,234.50,", ": has 6 cells, but the header has 5"),
    ("A,US,2025-06,1", ": has 4 cells, but the header has 5"),
    (" ", ": has 1 cell, but the header has 5"),
    ("A,US,2025-06,1,\"open", ": a quote isn't closed on its line"),
  )
  before = "Title,Country,Month,Net,Note\n\nA,US,2025-06,1,\"a note\"\n\r\n"
  expect error_in("{before}{row}\nA,US,2025-06,1,\n") == "q2.csv, line 5{message}"
}

test "the header is on one line too" {
  expect error_in("\nTitle,Country,Month,Net,\"Long\nnote\"\nTide,US,2025-06,1,\n")
    == "q2.csv, line 2: a quote isn't closed on its line"
}

test "a line can be of any length" {
  expect read("Title,Country,Month,Net,Note\nTide,US,2025-06,1,{"x".repeat(2_000_000)}").size == 1
}

test "a stray quote or CR is refused, since it may hide a row" {
  row = each("12\" Mix,US,2025-06,1", "\"A\" B,US,2025-06,1", "A,US,2025-06,1\rA,US,2025-06,1")
  expect read(header + row) fails FileError { line: 2, problem: :not_csv(_), .. }
}

table Awkward | text: Str {
  quote       | "\""
  comma       | ","
  tab         | "\t"
  space       | " "
  lf          | "\n"
  cr          | "\r"
  backslash   | "\\"
  row         | "\nTide,US,2025-06,1,"
}

test "no text in another column adds a row or hides one" (notes: List<List<Awkward>>) {
  var writer = csv.Writer.for_programs(each(',', '\t'))
  writer.write_row(["Before", "Title", "Country", "Month", "Net", "After"])
  for at, parts in notes {
    note = parts.map(part => part.text).join("")
    writer.write_row([note, "Tide", "US", "2025-06", "{at}", note])
  }

  text = writer.take_text()
  if notes.find_where(parts => parts.any(part => part.text.has('\n'))) is some(at) {
    expect error_in(text) == "q2.csv, line {at + 2}: a quote isn't closed on its line"
  } else {
    expect read(text) == List.filled_by(notes.size, at => "Tide|US|30|{at}.00")
  }
}

test "each line counts once or the file is rejected, however its cells are quoted" (
  cells: [Awkward?; 4],
) {
  notes = cells.map(cell => cell?.text else "")
  open = each("", "\"")
  rows = notes.map(note => "Tide,US,2025-06,1,{open}{note}\n")
  text = "Title,Country,Month,Net,Note\n{rows.join("")}".replace(",", each(",", "\t"))
  statements = settings().statements(text) catch _ { return }
  expect statements.size == text.count("Tide")
}
