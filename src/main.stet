// The command that drives the library.
import cli
import io
import system
import /song_splits { FileError, reconcile }
import ./input { Input }
import ./json_report
import ./text_report

// Redistributes past royalties after a song's ownership is corrected, and plans the settlement.
data Options {
  case: cli.FileOrDash,  // a JSON file of statements and ownership, or - for standard input
  as_json: Bool,         // print the report as JSON
}

Options is cli.Cli { case as "CASE", as_json as "--json" }

fn report_error(exit_code: u8, message: Str) -> u8 {
  io.report(exit_code, "song-splits: {system.unquoted_line(message)}")
}

fn main() -> u8 {
  options = cli.read<Options>("song-splits") catch e { return cli.report(e) }
  Input { case, files } = input.read(options.case) catch e {
    if e is FileError { problem: :too_much_money, .. } { return report_error(1, "refused: {e}") }
    return report_error(2, "{e}")
  }

  report = reconcile(case) catch refusal { return report_error(1, "refused: {refusal}") }
  output = if options.as_json {
    json_report.render(files, report)
  } else {
    text_report.render(files, report)
  }

  io.write_stdout(output) catch e { return report_error(3, "the output is incomplete: {e}") }
  0
}
