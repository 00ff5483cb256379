// The examples that README.md shows.
import server/scenarios
import /src/main { run_main }
import /src/royalties/fixtures { edited }
import ./helpers { other_songs }

const readme: Str = embed "../../README.md"
const first: Str = embed "../../examples/first.json"
const tide: Str = embed "../../examples/tide.json"
const tide_rows: Str = embed "../../examples/q2.csv"

fn is_in_readme(lines: [Str]) -> Bool {
  readme.contains(lines.map(line => if line == "" { "" } else { "    {line}" }).join("\n"))
}

fn report_for(case: Str, rows: Str) -> Text {
  run_main("examples/tide.json", files: [
    ("examples/tide.json", case),
    ("examples/q2.csv", rows),
  ]).stdout
}

test "the first example runs as README.md shows it" with scenarios {
  printed = run_main("examples/first.json", files: [("examples/first.json", first)])
  expect printed.exit_code == 0 and printed.stdout.starts_with("Tide, which earned 100.00\n")
  expect is_in_readme(first.lines()) and is_in_readme(printed.stdout.lines())
}

test "the example with a file runs as README.md shows it" with scenarios {
  expect is_in_readme(tide.lines()) and is_in_readme(tide_rows.lines())
  expect is_in_readme(report_for(tide, tide_rows).lines()[..8])
}

test "the example of skipping runs as README.md shows it" with scenarios {
  skipping = edited(tide, `"q2.csv",`, `"q2.csv", "skip_other_songs": true,`)
  expect is_in_readme(other_songs.lines())
  expect is_in_readme(report_for(skipping, tide_rows + other_songs).lines()[..10])
}
