import ./paperwork { DistributionBox, Outlet, Rig, Venue }
import ./ranges { CueRange }
import ./sample_rig { cable, cue, lamp, led, outlet, sample_rig, sample_venue }
import ./verdict { judge }

test "a swap names both plugs, and the overload that it eases" {
  var rig = sample_rig([lamp("x", "pd/a1"), lamp("y", "pd/a2"), led("z", "pd/b1")])
  rig.boxes[0].outlets.truncate(3)
  advice = judge(rig, sample_venue(20)).advice else panic("no advice")
  swapped = Suggestion {
    replugs: [
      Replug { part: "x", from: "pd/a1", to: "pd/b1" },
      Replug { part: "z", from: "pd/b1", to: "pd/a1" },
    ],
    stays_at_box: true,
    eases: [Eased { part: "main", phase: :a }],
  }

  expect advice.moves == [swapped] and advice.then_fits
}

fn replugs_for(rig: Rig, venue: Venue, range: CueRange = CueRange {}) -> List<Text> {
  advice = judge(rig, venue, range).advice else return []
  advice.moves.flat_map(move => move.replugs.map(replug => "{replug.part} to {replug.to}"))
}

test "a spare run whose plug doesn't fit is passed over for one that's live" {
  rig = sample_rig(
    [lamp("x", "twofer"), lamp("y", "twofer")],
    [
      cable("twofer", "twofer", "pd/a1"),
      cable("dead", "adapter", "pd/b1"),
      cable("live", "pin", "pd/c1"),
    ],
  )
  expect replugs_for(rig, sample_venue()) == ["x to live"]
}

test "a spare box is used only if it can be plugged in" {
  var rig = sample_rig([lamp("x", "pd/a1"), lamp("y", "pd/a2")])
  rig.boxes[0].outlets.truncate(3)
  rig.boxes.push(DistributionBox {
    name: "spare",
    from: "pd/b1",
    plug: "pin",
    amps: 20,
    outlets: [outlet("1", none)],
  })

  expect replugs_for(rig, sample_venue(20)) == ["x to spare/1"]

  if each(true, false) { rig.boxes[1].plug = "edison" } else { rig.boxes[0].outlets[2].sockets = 0 }
  expect replugs_for(rig, sample_venue(20)).is_empty()
}

test "neither plug of a swap goes to an outlet that has no socket for it" {
  var rig = sample_rig([lamp("x", "pd/a1"), led("y", "pd/a2"), led("z", "pd/b1")])
  rig.boxes[0].outlets.truncate(3)
  expect replugs_for(rig, sample_venue(15)) == ["x to pd/b1", "z to pd/a1"]

  rig.boxes[0].outlets[each(0, 2)].sockets = 0
  expect replugs_for(rig, sample_venue(15)).is_empty()
}

test "a box whose feeder needs an adapter still gets moves among its own outlets" {
  var venue = sample_venue(20)
  venue.supplies[0].socket = "lugs"
  expect replugs_for(sample_rig([lamp("x", "pd/a1"), lamp("y", "pd/a2")]), venue) == ["x to pd/b1"]
}

test "a move for a range passes over a phase that's busy outside it" {
  var rig = sample_rig([lamp("x", "pd/a1"), lamp("y", "pd/a2"), lamp("z", "pd/b1")])
  rig.show.cues = [cue("1", ["x", "z"]), cue("2", ["x", "y"]), cue("3", ["y", "z"])]
  range = CueRange { from: "2", to: "2" }
  expect replugs_for(rig, sample_venue(20), range) == ["x to pd/c1"]

  rig.boxes[0].outlets.retain(each => each.name != "c1")
  expect replugs_for(rig, sample_venue(20), range).is_empty()
}

test "an overload outside the range gets no move, and doesn't take the free socket" {
  var rig = sample_rig([lamp("x", "pd/a1"), lamp("y", "pd/a2")])
  rig.boxes[0].outlets[0].breaker = 5
  rig.boxes[0].outlets[1].breaker = 10
  rig.show.cues = [cue("1", ["x"]), cue("2", ["y"])]
  expect replugs_for(rig, sample_venue()) == ["x to pd/b1", "y to pd/b2"]
  expect replugs_for(rig, sample_venue(), CueRange { from: "2" }) == ["y to pd/b1"]
}

fn patches_in(rig: Rig, venue: Venue) -> List<Text> {
  advice = judge(rig, venue).advice else panic("no advice")
  advice.moves.flat_map(
    move => move.patches.map(patch => "{patch.channel else "full"} to {patch.dimmer}")
  )
}

test "a patch names the dimmer, and not the spare run that the plug goes into" {
  var rig = sample_rig(
    [lamp("x", "twofer"), Fixture { ..lamp("y", "twofer"), channel: "x" }],
    [cable("twofer", "twofer", "pd/a1"), cable("spare", "pin", "pd/c1")],
  )
  rig.show.cues = [cue("1", ["x"])]
  for outlet in [0, 4] { rig.boxes[0].outlets[outlet].dimmer = true }
  expect replugs_for(rig, sample_venue()) == ["x to spare"]
  expect patches_in(rig, sample_venue()) == ["x to pd/c1"]
}

test "an empty cable that's swapped gets no patch" {
  var rig = sample_rig([lamp("x", "pd/a1"), lamp("y", "pd/a2")], [cable("empty", "pin", "pd/b1")])
  rig.boxes[0].outlets.truncate(3)
  for outlet in [0, 2] { rig.boxes[0].outlets[outlet].dimmer = true }
  expect replugs_for(rig, sample_venue(20)) == ["x to pd/b1", "empty to pd/a1"]
  expect patches_in(rig, sample_venue(20)) == ["x to pd/b1"]
}

test "a dimmer that fed the circuit already gets no patch" {
  var rig = sample_rig([lamp("x", "pack/1")])
  rig.boxes[0].outlets.truncate(1)
  rig.boxes.push(DistributionBox {
    name: "pack",
    from: "pd/a1",
    plug: "pin",
    amps: 20,
    outlets: [Outlet { ..outlet("1", none), breaker: 10 }, outlet("2", none)],
  })

  for edit box in rig.boxes {
    for edit each in box.outlets { each.dimmer = true }
  }

  expect patches_in(rig, sample_venue()) == ["x to pack/2"]
}
