// Lays a report out as tables, for a person to read.
import printf
import unicode
import /song_splits { Line, Money, Plan, Report, Round, SkippedSong, Unmatched }
import ./input { FileTotal }

pub fn render(files: [FileTotal], report: Report) -> Text {
  var sections = report.songs.map(song => {
    lines_table("{song.song}, which earned {plain(song.income)}", song.lines)
  })

  if not report.skipped.is_empty() { sections.insert(0, skipped_table(report.skipped)) }
  if not files.is_empty() { sections.insert(0, files_table(files)) }
  sections.push(lines_table("All songs (+ is owed money, - was overpaid)", report.balances))
  sections.append(report.plan.rounds.filter_map(round => round_table(round)))
  sections.push(unsettled_table(report.plan))
  if not report.unmatched.is_empty() { sections.push(unmatched_list(report.unmatched)) }
  sections.join("\n")
}

fn files_table(files: [FileTotal]) -> Text {
  rows: List<List<Text>> =
    files.map(each => [each.file, each.rows.with_commas(), plain(each.amount())])
  section("Statement files", ["", "rows", "amount"], rows)
}

fn skipped_table(songs: [SkippedSong]) -> Text {
  rows: List<List<Text>> =
    songs.map(each => [each.song, each.rows.with_commas(), plain(each.amount)])
  section("Skipped songs (no splits in this case)", ["", "rows", "amount"], rows)
}

fn lines_table(title: Str, lines: [Line]) -> Text {
  rows: List<List<Text>> =
    lines.map(line => ["{line.account}", plain(line.paid), plain(line.due), signed(line.balance())])
  section(title, ["", "paid", "due", "balance"], rows)
}

// Leaves out accounts that have no part in the round, and returns none if that's all of them.
fn round_table(round: Round) -> Text? {
  rows: List<List<Text>> = round.active_payouts().map(payout => [
    "{payout.account}",
    plain(payout.earned),
    signed(payout.adjustment),
    plain(payout.payable()),
    signed(payout.balance),
  ])

  if rows.is_empty() { return none }
  title = if round.date is some(date) { "Plan for {date}" } else { "Release from held funds now" }
  source = if round.date is none { "frees" } else { "earns" }
  section(title, ["", source, "adjustment", "gets", "balance"], rows)
}

fn unsettled_table(plan: Plan) -> Text {
  rows: List<List<Text>> =
    plan.open_balances().map(each => ["{each.account}", signed(each.balance)])
  if rows.is_empty() { return "Nothing is left to settle.\n" }
  section("Left to settle from later royalties", ["", "balance"], rows)
}

fn unmatched_list(names: Unmatched) -> Text {
  var text = "Names that match nothing (check their spelling)\n"
  for song in names.songs { text.add("  song: {printf.replace_control_chars(song)}\n") }
  for territory in names.territories { text.add("  territory: {territory}\n") }
  text
}

fn section(title: Str, header: List<Text>, rows: List<List<Text>>) -> Text {
  columns = unicode.format_table([header] + rows, [:left, :right, :right, :right, :right])
  "{printf.replace_control_chars(title)}\n{columns.lines().map(line => "  {line}\n").join("")}"
}

fn plain(amount: Money) -> Text { amount.text().with_commas() }

fn signed(amount: Money) -> Text {
  if amount > 0 { "+{plain(amount)}" } else { plain(amount) }
}
