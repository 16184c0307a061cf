// These run the real command on a simulated machine, for its exit codes and the outline of what it
// prints. The files in command/ go on from here, with one for each subject.
import server/scenarios { CommandResult, run_command }
import ./command/printed { no_move }
import ./command/stop { at_opera_house, at_town_hall, opera_house, tempest, town_hall }

// Runs the command on a machine of its own, whose only files are "rig" and "venue".
pub fn run_on(rig: Str, venue: Str, flags: Str = "", files: Str = "rig venue") -> CommandResult {
  var ran = CommandResult {}
  scenarios.run(main, autostart: false, files: [("rig", rig.bytes), ("venue", venue.bytes)], () => {
    ran = run_command("{files} {flags}")
  })

  ran
}

test "a rig that fits exits with 0" with scenarios {
  expect run_on(tempest, opera_house)
    == CommandResult { stdout: "The Tempest at Opera House: FITS\n" }
  expect run_on(tempest, opera_house, "--all").stdout.contains(
    "  back run        B      13.612   16.400  1 storm    25 A cable, 82% at 38 °C, 80% in a bundle of 3\n"
  )
}

test "a rig that doesn't fit exits with 1" with scenarios {
  expected = """
    The Tempest at Town Hall: DOES NOT FIT

    Overloads
      Part            Phase    Amps   Limit  Worst cue  Limited by
      company switch  A      33.602  32.000  3 masque   40 A breaker at 80%

    Moves that would help, singly or together
      Move front run from distro/1 to distro/5
        Eases company switch phase A

    With every move made, the rig fits.

    """
  expect run_on(tempest, town_hall) == CommandResult { exit_code: 1, stdout: expected }
}

test "a wrong command line exits with 2" with scenarios {
  expect run_on(tempest, town_hall, files: "rig").exit_code == 2
}

test "--json prints the verdict as data" with scenarios {
  printed = json.parse(run_on(tempest, town_hall, "--json").stdout)
  expect not printed.at("fits").bool()
  overload = printed.at("overloads").item(0)
  expect overload.at("phase").text() == "A" and overload.at("amps").float() == 33.602
}

test "the report says when moves aren't enough" with scenarios {
  expect at_town_hall(breaker: 10).misfit_report().ends_with(no_move)

  var small = at_town_hall(breaker: 26), long = at_town_hall()
  small.unload_hazer()
  expect small.misfit_report().contains("\nOverloads left with every move made\n")

  long.cable("mover run").length = 400
  expect long.misfit_report().ends_with(
    "but other problems remain.\n\nVoltage drop left with every move made\n"
      + "  mover: loses 5.80% in cue 1 storm, and the limit is 5.00%\n"
  )
}

test "faults, drops and unlit fixtures each have a section" with scenarios {
  var misplugged = at_opera_house(), long = at_opera_house(), unlit = at_opera_house()
  misplugged.fixture("hazer").from = "distro/6"
  expect misplugged.misfit_report().ends_with(
    "\nConnections\n  hazer: its edison plug doesn't fit the stage pin socket of distro/6\n"
  )

  long.cable("mover run").length = 400
  expect long.misfit_report()
    .ends_with("\nVoltage drop\n  mover: loses 5.80% in cue 1 storm, and the limit is 5.00%\n")

  unlit.cue("1 storm").levels["5"] = 0
  expect unlit.run().stdout
    == "The Tempest at Opera House: FITS\n\nNever lit, so counted only at idle\n  mover\n"
}

test "a name can't add a line to the report" with scenarios {
  var stop = at_opera_house()
  stop.rig.name = "The\nTempest"
  expect stop.run().stdout.lines().size == 1
}
