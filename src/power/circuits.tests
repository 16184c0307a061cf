import ./loads { add_upstream }
import ./paperwork { Rig, Venue }
import ./random_rig { random_rig }
import ./sample_rig { cable, lamp, led, sample_rig, sample_venue }

fn divided(rig: Rig, venue: Venue, opens_runs: Bool) -> (Wiring, Division) {
  wired = wiring.connect(rig, venue)
  totals = add_upstream(wired.tree, wired.draws, wired.cue_count)
  runs = divide(wired, totals)
  (wired, if opens_runs { divide(wired, totals, runs.circuits.map(run => run.head)) } else { runs })
}

test "only an overfull run is split into pieces" {
  rig = sample_rig(
    [lamp("x", "heavy"), lamp("y", "heavy"), led("z", "light")],
    [
      cable("heavy", "twofer", "pd/a1"),
      cable("light", "twofer", "pd/a2"),
      cable("spare", "pin", "pd/b1"),
    ],
  )
  (opens_runs, heads) = each((false, "heavy light spare"), (true, "x y light"))
  (wired, division) = divided(rig, sample_venue(), opens_runs)
  expect division.circuits.map(circuit => wired.name(circuit.head)).join(" ") == heads
  expect division.outlets.any(outlet => wired.name(outlet) == "spare") == opens_runs
}

test "a run is openable if it has a spare or overfull cable, and sound if it's used and not overfull" {
  rig = sample_rig(
    [lamp("w", "heavy"), lamp("x", "heavy"), led("y", "light"), led("z", "roomy")],
    [
      cable("heavy", "twofer", "pd/a1"),
      cable("light", "twofer", "pd/a2"),
      cable("empty", "pin", "pd/b1"),
      cable("roomy", "twofer", "pd/b2"),
      cable("spare", "pin", "roomy"),
    ],
  )
  (wired, runs) = divided(rig, sample_venue(), false)
  totals = add_upstream(wired.tree, wired.draws, wired.cue_count)
  expect openable_runs(wired, totals, runs).map(run => wired.name(run))
    == ["heavy", "empty", "roomy"]
  expect sound_runs(wired, totals, runs).map(run => wired.name(run)) == ["light", "roomy"]
}

test "the circuits hold each fixture once, and load the rest of the rig just as the fixtures do" (
  seed: u32,
  opens_runs: Bool,
) {
  (rig, venue) = random_rig(seed)
  (wired, division) = divided(rig, venue, opens_runs)
  expect division.circuits.flat_map(circuit => circuit.fixtures).sorted()
    == wired.draws.map(draw => draw.at).sorted()

  by_fixture = add_upstream(wired.tree, wired.draws, wired.cue_count)
  by_circuit =
    add_upstream(wired.tree, division.circuits.map(circuit => circuit.draw), wired.cue_count)
  for part in 0..wired.tree.parts.size {
    is_in_circuit = division.circuits.any(circuit => wired.tree.route(part).has(circuit.head))
    expect is_in_circuit or by_circuit[part] == by_fixture[part]
  }
}
