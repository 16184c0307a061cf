import ./paperwork { Rig }
import ./ranges { CueRange }
import ./sample_rig { cable, cue, lamp, led, sample_rig, sample_venue }
import ./units { Length }

// Offers the guard these moves in turn, each of a circuit to an outlet, and returns its answers.
// Each lamp on a phase costs 1.2 V in the feeder, of the 6 V that may be lost.
fn answers(take rig: Rig, offers: [(Size, Text)], range: CueRange = CueRange {}) -> List<Bool> {
  rig.cables[0].length = 300
  wired = wiring.connect(rig, sample_venue(), range)
  totals = loads.add_upstream(wired.tree, wired.draws, wired.cue_count)
  found = circuits.divide(wired, totals).circuits
  var so_far = Plan.new(wired.tree, found.map(circuit => circuit.draw), wired.cue_count)
  var guard = DropGuard.new(wired, totals, found, 5), admitted = List<Bool>()
  for (circuit, outlet) in offers {
    to = wired.tree.parts.find_where(part => part.name == outlet) else panic("no such outlet")
    move = Move { circuit, from: found[circuit].draw.at, to }
    is_admitted = guard.allows(wired, so_far, move)
    if is_admitted {
      guard.watch(move)
      so_far.add(move)
    }

    admitted.push(is_admitted)
  }

  admitted
}

// Tries to move a lamp from phase A to join one on B. That doubles the feeder's drop to 2.4 V,
// which leaves 3.6 V for each lamp's own run, or a length of 90.
fn admits(moved_run: Length, other_run: Length) -> Bool {
  rig = sample_rig(
    [lamp("x", "moved"), lamp("y", "other")],
    [cable("moved", "pin", "pd/a1", moved_run), cable("other", "pin", "pd/b1", other_run)],
  )
  answers(rig, [(0, "pd/b2")])[0]
}

test "a move may take fixtures up to the limit" { expect admits(90, 90) }
test "a move can't take its own fixture past the limit" { expect not admits(91, 90) }
test "a move can't take another fixture past the limit" { expect not admits(90, 91) }
test "a fixture that's already past the limit doesn't block a move" { expect admits(90, 200) }
test "a fixture that's just at the limit isn't past it" { expect not admits(90, 120) }

test "a move can't take a fixture past the limit where an earlier move has put it" {
  rig = sample_rig([lamp("x", "long"), lamp("y", "pd/c1")], [cable("long", "pin", "pd/a1", 100)])
  expect answers(rig, [(1, "pd/b2")]) == [true]
  expect answers(rig, [(0, "pd/b1"), (1, "pd/b2")]) == [true, false]
}

test "a fixture is watched even if another in its circuit is past the limit" {
  (length, is_admitted) = each((Length(90), true), (Length(91), false))
  rig = sample_rig(
    [lamp("x", "pd/a1"), led("far", "tail"), led("near", "twofer")],
    [cable("twofer", "twofer", "pd/b1", length), cable("tail", "pin", "twofer", 500)],
  )
  expect answers(rig, [(0, "pd/b2")]) == [is_admitted]
}

// Moving x would take y past the limit in "duet". In "finale", z does that already, if it's lit.
fn admits_for(checked: Str, finale: [Text]) -> Bool {
  var rig = sample_rig(
    [lamp("x", "pd/a1"), lamp("y", "long"), lamp("z", "pd/b2")],
    [cable("long", "pin", "pd/b1", 91)],
  )
  rig.show.cues = [cue("duet", ["x", "y"]), cue("finale", finale)]
  answers(rig, [(0, "pd/b2")], CueRange { from: checked, to: checked })[0]
}

test "a move can't take a fixture past the limit outside the range" {
  expect not admits_for("finale", ["y"])
}

test "a fixture that's past the limit only outside the range is watched inside it" {
  expect not admits_for("duet", ["y", "z"])
  expect admits_for("finale", ["y", "z"])
}
