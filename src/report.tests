import ./power/model { Model }
import ./power/sample_rig { cable, lamp, led, sample_rig, sample_venue }
import ./power/suggestions
import ./power/units { DropPercent }
import ./power/varied_rig { random_miswired_rig }
import ./power/verdict { judge }

test "the report gives both plugs of a swap, and warns of a move that leaves its box" {
  var rig = sample_rig([lamp("x", "pd/a1"), lamp("y", "pd/a2"), led("z", "pd/b1")])
  rig.boxes[0].outlets.truncate(3)
  expect text(judge(rig, sample_venue(20)), rig.show, false).contains(
    "\n  Swap x from pd/a1 to pd/b1, and z from pd/b1 to pd/a1\n    Eases main phase A\n\n"
  )

  rig = sample_rig(
    [lamp("x", "twofer"), lamp("y", "twofer")],
    [cable("twofer", "twofer", "pd/a1"), cable("spare", "pin", "pd/c1")],
  )
  expect text(judge(rig, sample_venue()), rig.show, false).contains(
    "\n    Eases pd/a1 phase A\n    See that it reaches, and check again if you add cable\n"
  )
}

// Checks a made-up rig's report against the model, and returns its lines on the drops that are
// left.
fn try_drops_left(seed: u32) -> List<Text> {
  (rig, venue) = random_miswired_rig(seed)
  found = judge(rig, venue)
  advice = found.advice else return []
  (before, after) =
    (Model { rig, venue }, Model { rig: suggestions.apply(rig, advice.moves), venue })
  limit = rig.tables.max_drop_percent
  var lines = List<Text>()
  for fixture in rig.fixtures {
    (hundredths, cue) = after.worst_drop(fixture.name)
    (was, now) =
      (DropPercent.units(before.worst_drop(fixture.name).0), DropPercent.units(hundredths))
    if now <= limit { continue }
    rise: Text = if now > was { " (up from {was}%)" } else { "" }
    lines.push("  {fixture.name}: loses {now}% in cue {cue}, and the limit is {limit}%{rise}\n")
  }

  (_, section) = text(found, rig.show, true).cut_text("\nVoltage drop left with every move made\n")
  if lines.is_empty() {
    expect section is none
  } else {
    expect section is some(rest) and rest.starts_with("{lines.join("")}\nAll loads\n")
  }

  lines
}

test "the drops that are left come after the advice, with the old figure of each that rose" (
  seed: u32,
) {
  _ = try_drops_left(seed)
}

test "the made-up rigs are left with drops that rose, and drops that didn't" {
  set_time_limit(120s)
  lines = List.filled_by(100, seed => try_drops_left(u32(seed))).flat_map(left => left)
  expect lines.count(line => line.contains("up from")) >= 10
  expect lines.count(line => not line.contains("up from")) >= 10
}
