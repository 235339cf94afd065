// What the tests of the whole command share.
import server/scenarios { CommandResult, run_command }
import ../main { with_tool }

const reports = embed "reports/"

// Expects the command to print just what this file in reports/ holds.
pub fn expect_report(arguments: Str, file: Str, exit_code: Int = 0) {
  (_, saved) = reports.first_where(((name, _)) => name == file) else panic("there's such a file")
  stdout = saved.utf8() else panic("a report is text")
  with_tool(() => {
    expect run_command(arguments) == CommandResult { exit_code, stdout }
  })
}

pub fn recommends(arguments: Str, name: Str) -> Bool {
  ran = run_command(arguments)
  ran.exit_code == 0 and ran.stderr == "" and ran.stdout.contains("\nRecommended: {name}, the")
}

// The counts in the headings of the report's tables.
pub fn measured_stops(printed: Str) -> List<Int> {
  printed.lines()
    .filter(line => line.starts_with("Early stop after") or line.starts_with("Full study of"))
    .filter_map(line => line.words().list()[3].replace(",", "").to_int())
}
