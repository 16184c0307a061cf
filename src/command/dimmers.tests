// Which fixtures may share a dimmer, which dimmers a circuit may move to, and how they're patched.
import server/scenarios { CommandResult }
import ../power/cues { Cue }
import ../power/paperwork { DistributionBox, Fixture, Outlet }
import ../power/sample_rig { cable, cue, take_out_channel }
import ./printed { advice_in, cure_in, no_move, patches_in, refused, rows_for }
import ./stop { Stop, at_opera_house, at_town_hall, on_dimmers_at_town_hall }

// The side lights are plugged into the front lights' dimmer, and each pair has a cue of its own.
fn with_shared_dimmer() -> Stop {
  var stop = at_opera_house()
  stop.mark_dimmers(["distro/1"])
  stop.outlet("distro/1").sockets = 2
  stop.cable("side run").from = "distro/1"
  stop.rig.show.cues = [cue("front", ["1"]), cue("side", ["2"])]
  stop
}

// The exit code, and the row for distro/1 under "All loads" or "Overloads".
fn first_outlet(stop: Stop) -> Text {
  ran = stop.run("--all")
  "exit {ran.exit_code}: {rows_for("distro/1", ran.stdout)[0]}"
}

test "two channels on one dimmer are refused" with scenarios {
  expect with_shared_dimmer().run("--all") == refused(
    `"distro/1": this dimmer has one output, but "front 1" has channel "1" and "side 1" has channel "2"`
  )
}

test "one channel on a shared dimmer shows its overload" with scenarios {
  var stop = with_shared_dimmer()
  for lamp in ["side 1", "side 2"] { stop.fixture(lamp).channel = "1" }
  stop.rig.show.cues = [cue("front", ["1"])]
  expect first_outlet(stop) == "exit 1: A 27.224 16.000 front 20 A breaker at 80%"
}

test "two channels may share plain power" with scenarios {
  var stop = with_shared_dimmer()
  stop.outlet("distro/1").dimmer = false
  expect first_outlet(stop) == "exit 0: A 13.612 16.000 front 20 A breaker at 80%"
}

test "a dimmer's fixtures may lack a channel only if they all do" with scenarios {
  var stop = at_opera_house()
  stop.mark_dimmers(["distro/1"])
  stop.fixture("front 2").channel = none
  expect stop.run("--all") == refused(
    `"distro/1": this dimmer has one output, but "front 1" has channel "1" and "front 2" has no channel`
  )

  stop.fixture("front 1").channel = none
  stop.rig.show.cues = []
  expect first_outlet(stop) == "exit 0: A 13.612 16.000 (dark) 20 A breaker at 80%"
}

test "no swap is suggested onto a dimmer that has too many plugs" with scenarios {
  var stop = at_opera_house()
  stop.company_switch().breaker = 15
  stop.mark_dimmers(["distro/1", "distro/2"])
  stop.remove_outlets(["distro/3", "distro/4", "distro/5", "distro/6", "distro/7", "distro/8"])
  stop.rig.cables = [stop.cable("feeder")]
  stop.rig.fixtures = [
    Fixture { name: "x", kind: "750 W profile", from: "distro/1", channel: "1" },
    Fixture { name: "y", kind: "750 W profile", from: "distro/1", channel: "1" },
    Fixture { name: "z", kind: "750 W profile", from: "distro/2", channel: "2" },
  ]
  stop.rig.show.cues = [Cue { name: "look", levels: Map.of_pairs([("1", 100), ("2", 10)]) }]
  expected = """
    The Tempest at Opera House: DOES NOT FIT

    Overloads
      Part            Phase    Amps   Limit  Worst cue  Limited by
      company switch  A      13.612  12.000  look       15 A breaker at 80%

    Connections
      distro/1: it has 1 socket, and needs 2

    No safe move was found that would help.

    """
  expect stop.run() == CommandResult { exit_code: 1, stdout: expected }
}

// Front run is on a dimmer, and its one lamp is too much for the cable.
fn with_large_front_lamp() -> Stop {
  var stop = at_town_hall(breaker: 100)
  stop.mark_dimmers(["distro/1"])
  stop.cable("front run").bundle = 6
  stop.remove_fixture("front 2")
  stop.rig.tables.fixture_types["large"] = stop.rig.tables.fixture_types["750 W profile"]
  stop.rig.tables.fixture_types["large"].watts = 1500
  stop.fixture("front 1").kind = "large"
  stop
}

test "a lamp isn't moved to a spare on the dimmer of the cable that it empties" with scenarios {
  var stop = with_large_front_lamp()
  stop.rig.cables.push(cable("spare", "12/3", "distro/1"))
  report = stop.misfit_report()
  expect report.contains(no_move)
  expect rows_for("front run", report)[0].starts_with("A 13.611 12.500 ")
  expect report.contains("\n  distro/1: it has 1 socket, and needs 2\n")
}

test "a lamp moves within a pack of dimmers only if no dimmer feeds the pack" with scenarios {
  var stop = with_large_front_lamp()
  stop.cable("front run").from = "pack/1"
  stop.rig.boxes.push(DistributionBox {
    name: "pack",
    from: "distro/1",
    plug: "stage pin",
    amps: 20,
    outlets: ["1", "2"].map(name => Outlet { name, socket: "stage pin", dimmer: true }),
  })

  expect stop.misfit_report().contains(no_move)

  stop.outlet("distro/1").dimmer = false
  expect cure_in(stop.misfit_report())
    == ["Move front 1 from front twofer to pack/2", "Patch channel 1 to pack/2"]
}

test "a move between dimmers says to patch the channel" with scenarios {
  stop = on_dimmers_at_town_hall()
  expected = """
      Move front run from distro/1 to distro/5
        Patch channel 1 to distro/5
        Eases company switch phase A

    With every move made, the rig fits.

    """
  expect advice_in(stop.misfit_report()) == expected
  expect patches_in(stop.misfit_report("--json")) == `[{"dimmer":"distro/5","channel":"1"}]`
}

test "a move of fixtures that have no channel says to set the dimmer to full" with scenarios {
  var stop = on_dimmers_at_town_hall()
  for lamp in ["front 1", "front 2"] { stop.fixture(lamp).channel = none }
  take_out_channel(edit stop.rig.show, "1")
  expect advice_in(stop.misfit_report())
    .starts_with("  Move front run from distro/1 to distro/6\n    Set distro/6 to full\n    Eases")
  expect patches_in(stop.misfit_report("--json")) == `[{"dimmer":"distro/6"}]`
}

test "a swap between dimmers says to patch both, in the order of its plugs" with scenarios {
  var stop = on_dimmers_at_town_hall()
  stop.remove_outlets(["distro/5", "distro/6"])
  stop.remove_fixture("back 2")
  expected = """
      Swap front run from distro/1 to distro/2, and back run from distro/2 to distro/1
        Patch channel 1 to distro/2
        Patch channel 3 to distro/1
        Eases company switch phase A

    """
  expect advice_in(stop.misfit_report()).starts_with(expected)
}
