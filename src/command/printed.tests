// Picks out pieces of what the command prints.
import server/scenarios { CommandResult }

pub fn refused(message: Str) -> CommandResult {
  CommandResult { exit_code: 2, stderr: "rigcheck: {message}\n" }
}

// The report's rows for a part, with one space between their words.
pub fn rows_for(part: Str, report: Str) -> List<Text> {
  report.lines()
    .filter_map(line => line.strip_prefix("  {part} "))
    .map(row => row.words().list().join(" "))
}

// The report from its first move on.
pub fn advice_in(report: Str) -> Text {
  report.cut_text("\nMoves that would help, singly or together\n").1 else panic("no moves")
}
