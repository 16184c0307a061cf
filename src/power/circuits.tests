import ./loads { add_upstream }
import ./paperwork { Rig, Supply, Venue }
import ./random_rig { random_rig }
import ./sample_rig { cable, lamp, led, sample_rig, sample_venue }

fn divided(rig: Rig, venue: Venue, scope: Scope) -> (Wiring, Patch) {
  wired = wiring.connect(rig, venue)
  (wired, divide(wired, add_upstream(wired.tree, wired.draws, wired.cue_count), scope))
}

test "only a run that has too much on it is split into branches" {
  rig = sample_rig(
    [lamp("x", "heavy"), lamp("y", "heavy"), led("z", "light")],
    [
      cable("heavy", "twofer", "pd/a1"),
      cable("light", "twofer", "pd/a2"),
      cable("spare", "pin", "pd/b1"),
    ],
  )
  (scope, heads) = each((Scope.whole_runs, "heavy light spare"), (Scope.branches, "x y light"))
  (wired, patch) = divided(rig, sample_venue(), scope)
  expect patch.circuits.map(circuit => wired.name(circuit.head)).join(" ") == heads
  expect patch.outlets.any(outlet => wired.name(outlet) == "spare") == (scope is :branches)
}

test "a circuit suits only a live outlet with its connector and its voltage" {
  var rig = sample_rig([led("x", "pd/a1")]), venue = sample_venue()
  rig.boxes[0].outlets[2].socket = "edison"
  venue.supplies[0].phases = :ab
  venue.supplies.push(Supply {
    name: "wall",
    volts_to_neutral: 230,
    phases: :a,
    breaker: 16,
    socket: "pin",
  })

  (wired, patch) = divided(rig, venue, :whole_runs)
  is_sound = connections.sound_parts(wired, rig.tables)
  suited = patch.outlets.filter(outlet => patch.circuits[0].suits(wired, is_sound, outlet))
  expect suited.map(outlet => wired.name(outlet)) == ["pd/a1", "pd/a2", "pd/b2"]
}

test "the circuits hold each fixture once, and load the rest of the rig just as the fixtures do" (
  seed: u32,
  scope: Scope,
) {
  (rig, venue) = random_rig(seed)
  (wired, patch) = divided(rig, venue, scope)
  expect patch.circuits.flat_map(circuit => circuit.fixtures).sorted()
    == wired.draws.map(draw => draw.at).sorted()

  by_fixture = add_upstream(wired.tree, wired.draws, wired.cue_count)
  by_circuit =
    add_upstream(wired.tree, patch.circuits.map(circuit => circuit.draw), wired.cue_count)
  for part in 0..wired.tree.parts.size {
    is_in_circuit = patch.circuits.any(circuit => wired.tree.route(part).has(circuit.head))
    expect is_in_circuit or by_circuit[part] == by_fixture[part]
  }
}

test "a dimmed circuit suits only a dimmer of its own, and others suit no dimmer" {
  var rig = sample_rig([lamp("dimmed", "pd/a1"), led("plain", "pd/a2")])
  for number in [0, 2, 3] { rig.boxes[0].outlets[number].dimmer = true }
  rig.boxes[0].outlets[3].sockets = 2
  (wired, patch) = divided(rig, sample_venue(), :whole_runs)
  (circuit, expected) = each((0, "pd/a1 pd/b1"), (1, "pd/a2 pd/c1"))
  is_sound = connections.sound_parts(wired, rig.tables)
  suited = patch.outlets.filter(outlet => patch.circuits[circuit].suits(wired, is_sound, outlet))
  expect suited.map(outlet => wired.name(outlet)).join(" ") == expected
}

test "a dimmed circuit suits a spare run on a dimmer, but not a spare twofer" {
  var rig = sample_rig(
    [lamp("x", "pd/a1")],
    [cable("run", "pin", "pd/a2"), cable("twofer", "twofer", "pd/b1")],
  )
  for number in 0..3 { rig.boxes[0].outlets[number].dimmer = true }
  (wired, patch) = divided(rig, sample_venue(), :branches)
  is_sound = connections.sound_parts(wired, rig.tables)
  suited = patch.outlets.filter(outlet => patch.circuits[0].suits(wired, is_sound, outlet))
  expect suited.map(outlet => wired.name(outlet)) == ["pd/a1", "pd/a2", "run", "pd/b1"]
}
