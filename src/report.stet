// Lays out a verdict for the head electrician to read.
import printf
import unicode
import ./power/cues { Show }
import ./power/drops { Drop }
import ./power/readings { Reading }
import ./power/repatches { Repatch }
import ./power/suggestions { Suggestion }
import ./power/trim_search { CueToTrim }
import ./power/verdict { Advice, Trimming, Verdict }

pub fn text(verdict: Verdict, show: Show, lists_every_load: Bool) -> Text {
  faults = verdict.faults.map(fault => "{fault.part}: {fault.flaw}")

  var report = printf.replace_control_chars(headline(verdict)) + "\n"
  report += section("Overloads", load_table(verdict.overloads))
  report += section("Connections", faults)
  report += section("Voltage drop", verdict.drops.map(drop_line))
  report += section("Never lit, so counted only at idle", verdict.never_lit)
  if not verdict.overloads.is_empty() { report += advice_sections(verdict.advice) }
  if verdict.advice is some(advice) {
    report += section(
      "Voltage drop left with every move made",
      drops_left_lines(advice.drops_left, verdict.drops),
    )
  }

  if verdict.trimming is some(trimming) {
    report += trimming_sections(trimming, verdict.advice is not none, show.tracking)
  }

  if lists_every_load { report += section("All loads", load_table(verdict.readings)) }

  report
}

fn headline(verdict: Verdict) -> Text {
  outcome = if verdict.fits { "FITS" } else { "DOES NOT FIT" }
  range: Text = if verdict.range is some(ends) { ", cues {ends.from} to {ends.to}" } else { "" }
  "{verdict.rig} at {verdict.venue}{range}: {outcome}"
}

fn advice_sections(found: Advice?) -> Text {
  advice = found else return "\nNo safe move was found that would help.\n"
  moves = section("Moves that would help, singly or together", advice.moves.flat_map(move_lines))
  if advice.then_fits { return moves + "\nWith every move made, the rig fits.\n" }
  if advice.overloads_left.is_empty() {
    return moves + "\nWith every move made, nothing is overloaded, but other problems remain.\n"
  }

  moves + section("Overloads left with every move made", load_table(advice.overloads_left))
}

fn move_lines(move: Suggestion) -> List<Text> {
  verb = if move.replugs.size == 1 { "Move" } else { "Swap" }
  plugs = move.replugs.map(replug => "{replug.part} from {replug.from} to {replug.to}")
  eased = move.eases.map(overload => "{overload.part} phase {overload.phase.letter}")
  var lines: List<Text> = ["{verb} {plugs.join(", and ")}"]
  lines += move.patches.map(patch => "  {patch_line(patch)}")
  lines.push("  Eases {eased.join(", ")}")
  if not move.stays_at_box {
    lines.push("  See that it reaches, and check again if you add cable")
  }

  lines
}

fn patch_line(patch: Repatch) -> Text {
  channel = patch.channel else return "Set {patch.dimmer} to full"
  "Patch channel {channel} to {patch.dimmer}"
}

fn trimming_sections(trimming: Trimming, has_moves: Bool, show_tracks: Bool) -> Text {
  title = if has_moves { "Cues to trim with every move made" } else { "Cues to trim" }
  var lines = trimming.cues.map(trim_line)
  if show_tracks and not trimming.trims().is_empty() {
    lines.push("Record each trim in its own cue only")
  }

  outcome = if trimming.then_fits { "fits" } else { "still does not fit" }
  section(title, lines)
    + "\nAfter trimming, the rig {outcome}.\n"
    + section("Overloads left after trimming", load_table(trimming.overloads_left))
    + section("Voltage drop left after trimming", trimming.drops_left.map(drop_line))
}

fn trim_line(listed: CueToTrim) -> Text {
  overload = "{listed.part} phase {listed.phase.letter}"
  percent = listed.percent else return "{listed.cue}: no trim is enough for {overload}"
  "{listed.cue}: trim to {percent}%, for {overload}"
}

fn drop_line(drop: Drop) -> Text {
  "{drop.fixture}: loses {drop.percent}% in cue {drop.cue}, and the limit is {drop.limit}%"
}

fn drops_left_lines(left: [Drop], before: [Drop]) -> List<Text> {
  old_percents = Map.of(before, drop => (drop.fixture, drop.percent))
  left.map(drop => {
    was = old_percents.get(drop.fixture) else panic("no move takes a fixture past the drop limit")
    if drop.percent > was { "{drop_line(drop)} (up from {was}%)" } else { drop_line(drop) }
  })
}

fn section(title: Str, lines: [Text]) -> Text {
  if lines.is_empty() { return "" }
  "\n{title}\n" + lines.map(line => "  {printf.replace_control_chars(line)}\n").join("")
}

fn load_table(readings: [Reading]) -> List<Text> {
  if readings.is_empty() { return [] }
  var rows: List<List<Text>> = [["Part", "Phase", "Amps", "Limit", "Worst cue", "Limited by"]]
  for row in readings {
    rows.push([row.part, row.phase.letter, "{row.amps}", "{row.limit}", row.cue, row.limited_by])
  }

  unicode.format_table(rows, [:left, :left, :right, :right]).lines().map(line => "{line}")
}
