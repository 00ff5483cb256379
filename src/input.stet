// Reads a case's JSON, and the statement files that it names.
import cli
import io
import json { Json }
import system
import /song_splits { Amount, Case, Income, Money, Share, Statement, StatementFile, Terms }

data WrittenCase {
  before: Terms = Terms {},
  changes: Terms = Terms {},
  statements: List<Statement>? = none,
  statement_files: List<StatementFile>? = none,
  forecast: List<Income> = [],
  recoupment_rate: Share? = none,
}

WrittenCase is Json {
  null_is_none = false
  before as "old"
  changes as "new"
}

// All of a file's rows, including any that are skipped.
pub data FileTotal { file: Text, rows: Int, exact: Amount }

// Only call this once the case has been accepted.
pub fn FileTotal.amount(self) -> Money {
  @exact.rounded() else panic("a case's money fits in an Int")
}

pub data Input { case: Case, files: List<FileTotal> }

pub type InputError =
  | no_statements
  | unreadable(file: Text, reason: Text)
  | not_utf8(file: Text, line: Int)
  | repeated(first: Text, second: Text)

pub InputError is Shown {
  fn text(self) -> Text {
    match self {
      :no_statements => `"statements": is needed, unless there are "statement_files"`
      :unreadable(file, reason) => "{file}: {reason}"
      :not_utf8(file, line) => "{file}, line {line}: isn't UTF-8 text"
      :repeated(first, second) =>
        "{second}: is already listed as {first}, so its rows would count twice"
    }
  }
}

// The files' rows come after the case's own statements, which keep their numbers in a refusal.
pub fn read(source: cli.FileOrDash) -> Input {
  WrittenCase { before, changes, statements, statement_files, forecast, recoupment_rate } =
    json.decode_strict<WrittenCase>(io.reader_or_stdin(source.path()).read_all())
  if statements is none and statement_files is none { fail InputError.no_statements }

  var case = Case { before, changes, statements: statements else [], forecast }
  if recoupment_rate is some(rate) { case.recoupment_rate = rate }

  var files = List<FileTotal>(), names = Map<(Int, Int), Text>()
  for settings in statement_files else [] {
    (bytes, identity) = read_file(source, settings.file)
    if names.get(identity) is some(first) { fail InputError.repeated(first, settings.file) }
    names[identity] = settings.file

    rows = settings.statements(as_text(settings.file, bytes))
    files.push(FileTotal {
      file: settings.file,
      rows: rows.size,
      exact: song_splits.total_of(rows),
    })

    case.statements.append(rows)
  }

  Input { case, files }
}

// Returns a file's bytes, and numbers that identify it whatever it's called.
fn read_file(source: cli.FileOrDash, name: Str) -> (List<u8>, (Int, Int)) {
  // A case may name a file anywhere, as in ../statements/q2.csv.
  path = system.any_path(
    if source.file() is some(case) and not name.starts_with("/") {
      "{case.setting().parent_folder()}/{name}"
    } else {
      name
    }
  )

  {
    bytes = io.read(path)
    stat = io.stat(path) else fail io.error(path, :missing)
    (bytes, (stat.device, stat.inode))
  } catch e {
    fail InputError.unreadable(name, "{e.reason}")
  }
}

fn as_text(name: Str, bytes: [u8]) -> Str {
  if bytes.utf8() is some(text) { return text }
  at = bytes.split('\n').list().find_where(line => line.utf8() is none)
    else panic("a line end isn't part of any other character")
  fail InputError.not_utf8(name, at + 1)
}
