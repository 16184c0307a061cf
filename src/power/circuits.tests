import ./loads { add_upstream }
import ./paperwork { Rig, Venue }
import ./random_rig { random_rig }
import ./sample_rig { cable, lamp, led, sample_rig, sample_venue }

fn divided(rig: Rig, venue: Venue, scope: Scope) -> (Wiring, Patch) {
  wired = wiring.connect(rig, venue)
  (wired, divide(wired, add_upstream(wired.tree, wired.draws, wired.cue_count), scope))
}

test "only a run that has too much on it is split into branches" {
  rig = sample_rig(
    [lamp("x", "heavy"), lamp("y", "heavy"), led("z", "light")],
    [
      cable("heavy", "twofer", "pd/a1"),
      cable("light", "twofer", "pd/a2"),
      cable("spare", "pin", "pd/b1"),
    ],
  )
  (scope, heads) = each((Scope.whole_runs, "heavy light spare"), (Scope.branches, "x y light"))
  (wired, patch) = divided(rig, sample_venue(), scope)
  expect patch.circuits.map(circuit => wired.name(circuit.head)).join(" ") == heads
  expect patch.outlets.any(outlet => wired.name(outlet) == "spare") == (scope is :branches)
}

test "the circuits hold each fixture once, and load the rest of the rig just as the fixtures do" (
  seed: u32,
  scope: Scope,
) {
  (rig, venue) = random_rig(seed)
  (wired, patch) = divided(rig, venue, scope)
  expect patch.circuits.flat_map(circuit => circuit.fixtures).sorted()
    == wired.draws.map(draw => draw.at).sorted()

  by_fixture = add_upstream(wired.tree, wired.draws, wired.cue_count)
  by_circuit =
    add_upstream(wired.tree, patch.circuits.map(circuit => circuit.draw), wired.cue_count)
  for part in 0..wired.tree.parts.size {
    is_in_circuit = patch.circuits.any(circuit => wired.tree.route(part).has(circuit.head))
    expect is_in_circuit or by_circuit[part] == by_fixture[part]
  }
}
