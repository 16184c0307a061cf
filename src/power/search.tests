import ./paperwork { DistributionBox, Rig }
import ./sample_rig { cable, cue, lamp, led, outlet, sample_rig, sample_venue }
import ./units { RatedAmps }

fn moves_for(rig: Rig, breaker: RatedAmps) -> List<Text> {
  wired = wiring.connect(rig, sample_venue(breaker))
  found = best_plan(wired, loads.add_upstream(wired.tree, wired.draws, wired.cue_count), rig)
  found.plan.moves.map(move => {
    verb = if move.partner is none { "to" } else { "swaps to" }
    "{wired.name(found.division.circuits[move.circuit].head)} {verb} {wired.name(move.to)}"
  })
}

test "a rig that fits needs no moves, and one that's a little over needs one" {
  rig = sample_rig([lamp("x", "pd/a1"), lamp("y", "pd/a2")])
  expect moves_for(rig, 25).is_empty()
  expect moves_for(rig, 20) == ["x to pd/b1"]
}

test "a phase that's free in the worst cue is passed over if it's busy in another" {
  var rig = sample_rig([lamp("x", "pd/a1"), lamp("y", "pd/a2"), lamp("z", "pd/b1")])
  rig.show.cues = [cue("1", ["x", "y"]), cue("2", ["x", "z"]), cue("3", ["y", "z"])]
  expect moves_for(rig, 20) == ["x to pd/c1"]

  rig.boxes[0].outlets.retain(each => each.name != "c1")
  expect moves_for(rig, 20).is_empty()
}

test "when every socket is taken, two circuits swap" {
  var rig = sample_rig([lamp("x", "pd/a1"), lamp("y", "pd/a2"), led("z", "pd/b1")])
  rig.boxes[0].outlets.truncate(3)
  expect moves_for(rig, 20) == ["x swaps to pd/b1"]
}

test "a free socket is given out once" {
  var rig = sample_rig([led("w", "pd/a1"), led("x", "pd/a1"), led("y", "pd/a1"), led("z", "pd/a1")])
  rig.boxes[0].outlets = [paperwork.Outlet { ..outlet("a1", :a), sockets: 4 }, outlet("b1", :b)]
  expect moves_for(rig, 15) == ["w to pd/b1"]
}

test "the worse overload gets the free socket, and the one that it leaves isn't given out" {
  var rig = sample_rig([lamp("x", "pd/a1"), lamp("y", "pd/a2")])
  rig.boxes[0].outlets.truncate(3)
  rig.boxes[0].outlets[0].breaker = 10
  rig.boxes[0].outlets[1].breaker = 5
  rig.show.cues = [cue("1", ["x"]), cue("2", ["y"])]
  rig.show.cues[1].levels["y"] = 50
  expect moves_for(rig, 100) == ["x to pd/b1"]

  rig.fixtures[0].from = "pd/b1"
  expect moves_for(rig, 100) == ["y to pd/a1"]
}

test "an outlet with one free socket takes one circuit, even if another leaves it" {
  var rig = sample_rig([lamp("x", "pd/a1"), lamp("y", "pd/a2"), lamp("z", "pd/a2")])
  rig.boxes[0].outlets = [
    paperwork.Outlet { ..outlet("a1", :a), breaker: 10, sockets: 2 },
    paperwork.Outlet { ..outlet("a2", :a), breaker: 5, sockets: 2 },
    outlet("b1", :b),
  ]
  rig.show.cues = [cue("1", ["x"]), cue("2", []), cue("3", [])]
  rig.show.cues[1].levels["y"] = 50
  rig.show.cues[2].levels["z"] = 50
  expect moves_for(rig, 100) == ["x to pd/b1", "y to pd/a1"]
}

test "an overloaded twofer sheds a lamp to a spare run, unless it can move whole" {
  var rig = sample_rig(
    [lamp("x", "twofer"), lamp("y", "twofer")],
    [cable("twofer", "twofer", "pd/a1"), cable("spare", "pin", "pd/c1")],
  )
  expect moves_for(rig, 100) == ["x to spare"]

  rig.boxes[0].outlets[2].breaker = 25
  expect moves_for(rig, 100) == ["twofer to pd/b1"]
}

fn all_on_dimmers(take rig: Rig) -> Rig {
  for edit box in rig.boxes {
    for edit each in box.outlets { each.dimmer = true }
  }

  rig
}

test "nothing moves to a spare run whose dimmer has another plug, even an empty cable" {
  var rig = all_on_dimmers(
    sample_rig(
      [lamp("x", "twofer"), lamp("y", "twofer")],
      [
        cable("twofer", "twofer", "pd/a1"),
        cable("run", "pin", "pd/b1"),
        cable("spare", "pin", "run"),
      ],
    )
  )
  rig.boxes[0].outlets.retain(each => each.name is "a1" | "b1")
  rig.fixtures[1].channel = "x"
  rig.show.cues = [cue("1", ["x"])]
  expect moves_for(rig, 100) == ["x to spare"]

  from = each("pd/b1", "run")
  if each(true, false) {
    rig.fixtures.push(lamp("z", from))
  } else {
    rig.cables.push(cable("empty", "pin", from))
  }

  expect moves_for(rig, 100).is_empty()
}

test "a pack of dimmers takes only one circuit if it's fed by a dimmer" {
  var rig = sample_rig([led("x", "pd/a1"), led("y", "pd/a2"), lamp("z", "pd/a3")])
  rig.boxes[0].outlets = [outlet("a1", :a), outlet("a2", :a), outlet("a3", :a), outlet("b1", :b)]
  rig.boxes.push(DistributionBox {
    name: "pack",
    from: "pd/b1",
    plug: "pin",
    amps: 20,
    outlets: [outlet("1", none), outlet("2", none)],
  })

  rig = all_on_dimmers(rig)
  rig.boxes[0].outlets[2].dimmer = false
  expect moves_for(rig, 15) == ["x to pack/1"]

  rig.boxes[0].outlets[3].dimmer = false
  expect moves_for(rig, 15) == ["x to pack/1", "y to pack/2"]
}

test "a spare cable on a sound run can take a lamp from an overfull run" {
  var rig = sample_rig(
    [lamp("x", "heavy"), lamp("y", "heavy"), led("z", "light")],
    [
      cable("heavy", "twofer", "pd/a1"),
      cable("light", "twofer", "pd/a2"),
      cable("spare", "pin", "light"),
    ],
  )
  expect moves_for(rig, 100) == ["x to spare"]
}

test "a sound run with a spare cable can move whole while another run is split" {
  var rig = sample_rig(
    [lamp("w", "sound"), lamp("x", "pd/a2"), lamp("y", "heavy"), lamp("z", "heavy")],
    [
      cable("sound", "twofer", "pd/a1"),
      cable("spare", "pin", "sound"),
      cable("heavy", "twofer", "pd/b1"),
    ],
  )
  rig.boxes[0].outlets[3].phases = :c
  rig.show.cues = [cue("1", ["w", "x"]), cue("2", ["x", "y", "z"])]
  expect moves_for(rig, 20) == ["sound to pd/b2", "y to pd/c1"]
}

test "a never-lit run that makes way for a lamp is swapped whole" {
  var rig = sample_rig(
    [lamp("x", "heavy"), lamp("y", "heavy"), lamp("z", "unlit")],
    [cable("heavy", "twofer", "pd/a1"), cable("unlit", "pin", "pd/a2")],
  )
  rig.boxes[0].outlets.truncate(2)
  rig.show.cues = [cue("1", ["x", "y"])]
  expect moves_for(rig, 100) == ["x swaps to pd/a2"]
}
