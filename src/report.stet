// Lays out a verdict for the head electrician to read.
import printf
import unicode
import ./power/readings { Reading }
import ./power/verdict { Verdict }

pub fn text(verdict: Verdict, lists_every_load: Bool) -> Text {
  outcome = if verdict.fits { "FITS" } else { "DOES NOT FIT" }
  faults = verdict.faults.map(fault => "{fault.part}: {fault.flaw}")
  drops = verdict.drops.map(
    drop => "{drop.fixture}: loses {drop.percent}% in cue {drop.cue}, and the limit is {drop.limit}%"
  )

  var report = printf.replace_control_chars("{verdict.rig} at {verdict.venue}: {outcome}") + "\n"
  report += section("Overloads", load_table(verdict.overloads))
  report += section("Connections", faults)
  report += section("Voltage drop", drops)
  report += section("Never lit, so counted only at idle", verdict.never_lit)
  if lists_every_load { report += section("All loads", load_table(verdict.readings)) }

  report
}

fn section(title: Str, lines: [Text]) -> Text {
  if lines.is_empty() { return "" }
  "\n{title}\n" + lines.map(line => "  {printf.replace_control_chars(line)}\n").join("")
}

fn load_table(readings: [Reading]) -> List<Text> {
  if readings.is_empty() { return [] }
  var rows: List<List<Text>> = [["Part", "Phase", "Amps", "Limit", "Worst cue", "Limited by"]]
  for row in readings {
    rows.push([row.part, row.phase.letter, "{row.amps}", "{row.limit}", row.cue, row.limited_by])
  }

  unicode.format_table(rows, [:left, :left, :right, :right]).lines().map(line => "{line}")
}
