// Turns the text of a distributor's file into statements, one for each row.
import csv
import json { Json }
import unicode
import ./amount { Rate }
import ./period { Period }
import ./refusal { Refusal }
import ./spelling { Spellings }
import ./statement { SimilarTitles, Statement }
import ./terms

// How to read a file.
pub data StatementFile is Json {
  file: Text,  // The library only uses this in messages.
  columns: Headers,
  rate: Rate = amount.par,
  titles: Map<Text, Text> = Map(),  // the song that each of these titles stands for
  skip_other_songs: Bool = false,   // whether its statements are skippable
}

pub data Headers is Json { song: Text, territory: Text, period: Text, amount: Text }

pub data FileError { file: Text, line: Int, header: Text?, problem: FileProblem }

pub type FileProblem =
  | not_csv(csv.ErrorKind)
  | missing_header
  | repeated_header
  | cell_count(found: Int, expected: Int)
  | not_a_name
  | not_a_territory
  | not_a_period
  | not_an_amount
  | too_much_money  // One row is far beyond the limit for a whole case.

pub FileError is Shown {
  fn text(self) -> Text {
    column = if @header is some(header) { ", column \"{header}\"" } else { "" }
    "{@file}, line {@line}{column}: {@problem.reason()}"
  }
}

fn FileProblem.reason(self) -> Text {
  match self {
    :not_csv(:unclosed_quote) => "a quote isn't closed on its line"
    :not_csv(kind) => "{kind.message()}"
    :missing_header => "isn't in the header"
    :repeated_header => "is in the header more than once"
    :cell_count(found, expected) =>
      "has {found.with_noun("cell", "cells")}, but the header has {expected}"
    :not_a_name => "must be a name on one line, with no space at either end"
    :not_a_territory => "must be two capital letters, such as \"DE\""
    :not_a_period => "must be a period such as 2025-06-30, 2025-06 or 2025-Q2"
    :not_an_amount => "must be a number such as 1234.50, with at most 20 digits after the point"
    :too_much_money => "{Refusal.too_much_money}"
  }
}

// A column, and where it is in each row.
data Column { header: Text, at: Size }

data Layout { song: Column, territory: Column, period: Column, amount: Column, width: Size }

// What's wrong with the row that's being read.
data BadRow { header: Text?, problem: FileProblem }

// Returns a statement for each line after the header that isn't empty, in order, or fails at the
// first bad one.
pub fn StatementFile.statements(self, text: Str) -> List<Statement> fails FileError {
  // No line hides in another's row.
  claim if succeeds {
    result.size == text.lines().count(line => not line.is_empty()) - 1
  }

  lines = text.lines()
  var reader = reader_for(text), layout: Layout? = none, statements = List<Statement>()
  var search = @title_search()
  for at, line in lines {
    invariant statements.size + Int(layout is not none)
      == lines[..at].count(each => not each.is_empty())

    if line.is_empty() { continue }
    {
      read_row(edit reader, line)
      if layout is some(known) {
        statements.push(@statement_in(reader.row, known, edit search))
      } else {
        layout = @columns.layout_in(reader.row)
      }
    } catch bad {
      fail FileError { file: @file, line: at + 1, header: bad.header, problem: bad.problem }
    }
  }

  if layout is none {
    fail FileError { file: @file, line: 1, header: @columns.song, problem: :missing_header }
  }

  statements
}

fn reader_for(text: Str) -> csv.LineReader {
  var reader = csv.line_reader_with(csv.Options {
    separator: separator_of(text),
    leniency: csv.Leniency { trim_around_quotes: true },
    max_row_bytes: Size.max_items(),
  })

  // `lines` drops the file's byte order mark, and the reader mustn't drop another.
  _ = reader.add_line("")
  reader
}

const line_ends = ascii_set("\r\n")

fn separator_of(text: Str) -> csv.Separator {
  (first_line, _) = text.trim_prefix("\u{feff}").trim_start_chars(line_ends).cut('\n')
  if first_line.has('\t') { '\t' } else { ',' }
}

// A row has to end with its line. Otherwise two stray quotes would make one cell of all the rows
// between them.
fn read_row(edit reader: csv.LineReader, line: Str) {
  match reader.add_line(line) {
    :row => {}
    :need_input => fail BadRow { header: none, problem: :not_csv(:unclosed_quote) }
    :invalid(kind) => fail BadRow { header: none, problem: :not_csv(kind) }
  }
}

fn Headers.layout_in(self, row: [Text]) -> Layout {
  Layout {
    song: column_in(row, @song),
    territory: column_in(row, @territory),
    period: column_in(row, @period),
    amount: column_in(row, @amount),
    width: row.size,
  }
}

fn column_in(row: [Text], header: Text) -> Column {
  headers = row.map(cell => unicode.trim(cell))
  at = headers.find(header) else fail BadRow { header, problem: :missing_header }
  if headers[at + 1..].has(header) { fail BadRow { header, problem: :repeated_header } }
  Column { header, at }
}

fn Column.cell(self, row: [Text]) -> Str { unicode.trim(row[@at]) }

fn Column.has(self, problem: FileProblem) -> BadRow { BadRow { header: @header, problem } }

fn StatementFile.statement_in(
  self,
  row: [Text],
  layout: Layout,
  edit search: TitleSearch?,
) -> Statement {
  // A cell too many may be an amount such as 1,234.50, whose first half would pass for a number.
  if row.size != layout.width {
    fail BadRow { header: none, problem: :cell_count(row.size, layout.width) }
  }

  title = layout.song.cell(row)
  song: Str = @titles.get(title) else title
  if not terms.is_name(song) { fail layout.song.has(:not_a_name) }

  territory = layout.territory.cell(row)
  if not terms.is_territory(territory) { fail layout.territory.has(:not_a_territory) }

  period = Period.read(layout.period.cell(row)) else fail layout.period.has(:not_a_period)
  converted = @rate.convert(layout.amount.cell(row)) catch e {
    fail layout.amount.has(if e is :too_large { :too_much_money } else { :not_an_amount })
  }

  similar_titles = if edit search is some(each) { each.similar_to(title, @titles) } else { none }
  Statement {
    song,
    territory,
    period,
    amount: converted,
    is_skippable: @skip_other_songs,
    similar_titles,
  }
}

// Spellings are slow to compare and a title is on many rows, so each answer is kept.
type TitleSearch { renamed: Spellings, found: Map<Text, SimilarTitles?> = Map() }

// Returns none if no row could be skipped beside a title that's renamed.
fn StatementFile.title_search(self) -> TitleSearch? {
  if not @skip_other_songs or @titles.is_empty() { return none }
  TitleSearch { renamed: Spellings.of(@titles.keys()) }
}

fn TitleSearch.similar_to(edit self, title: Str, titles: Map<Text, Text>) -> SimilarTitles? {
  if titles.has(title) { return none }
  @found.get_or_insert_by(title, () => {
    similar = Map.of(@renamed.like(title), other => (other, titles[other]))
    if similar.is_empty() { none } else { Frozen.of(similar) }
  })
}
