import ./sample_rig { cable, lamp, sample_rig, sample_venue }
import ./units { Length }

// Tries to move a lamp from phase A to join one on B. That doubles the feeder's drop to 2.4 V,
// which leaves 3.6 V for each lamp's own run, or a length of 90.
fn admits(moved_run: Length, other_run: Length) -> Bool {
  var rig = sample_rig(
    [lamp("x", "moved"), lamp("y", "other")],
    [cable("moved", "pin", "pd/a1", moved_run), cable("other", "pin", "pd/b1", other_run)],
  )
  rig.cables[0].length = 300
  wired = wiring.connect(rig, sample_venue())
  totals = loads.add_upstream(wired.tree, wired.draws, wired.cue_count)
  found = circuits.divide(wired, totals, :whole_runs).circuits
  to = wired.tree.parts.find_where(part => part.name == "pd/b2") else panic("no such outlet")
  empty_plan = Plan.new(wired.tree, found.map(circuit => circuit.draw), wired.cue_count)
  var guard = DropGuard.new(wired, totals, found, 5)
  guard.admit(wired, empty_plan, Move { circuit: 0, from: found[0].draw.at, to })
}

test "a move may take fixtures up to the limit" { expect admits(90, 90) }
test "a move can't take its own fixture past the limit" { expect not admits(91, 90) }
test "a move can't take another fixture past the limit" { expect not admits(90, 91) }
test "a fixture that's already past the limit doesn't block a move" { expect admits(90, 200) }
