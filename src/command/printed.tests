// Picks out pieces of what the command prints.
import json
import server/scenarios { CommandResult }

pub const no_move = "\nNo safe move was found that would help.\n"

pub fn refused(message: Str) -> CommandResult {
  CommandResult { exit_code: 2, stderr: "rigcheck: {message}\n" }
}

// The report's rows for a part, with one space between their words.
pub fn rows_for(part: Str, report: Str) -> List<Text> {
  report.lines()
    .filter_map(line => line.strip_prefix("  {part} "))
    .map(row => row.words().list().join(" "))
}

// The report from its first move on.
pub fn advice_in(report: Str) -> Text {
  report.cut_text("\nMoves that would help, singly or together\n").1 else panic("no moves")
}

// The moves and patches in a report that says that they make the rig fit.
pub fn cure_in(report: Str) -> List<Text> {
  expect report.contains("\nWith every move made, the rig fits.\n")
  report.lines()
    .filter(line => line.words().first() is some("Move" | "Swap" | "Patch"))
    .map(line => "{line.trim()}")
}

// The first move's patches in what `--json` prints, on one line.
pub fn patches_in(verdict: Str) -> Text {
  json.encode(json.parse(verdict).at("advice").at("moves").item(0).at("patches").tree())
}

pub fn sections_in(report: Str) -> List<Text> {
  report.split_text("\n\n").map(section => "{section}")
}
