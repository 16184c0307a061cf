// These run the real command on a simulated machine that has the files in examples/.
import server/scenarios { CommandResult, run_command, write_file }
import ./power/sample_rig { cable, lamp, led, sample_rig, sample_venue }

const example_rig: Str = embed "../examples/rig.json"
const opera_house: Str = embed "../examples/opera-house.json"
const town_hall: Str = embed "../examples/town-hall.json"

// Runs the command on a machine of its own, whose only files are "rig" and "venue".
pub fn run_on(rig: Str, venue: Str, flags: Str = "", files: Str = "rig venue") -> CommandResult {
  var ran = CommandResult {}
  scenarios.run(main, autostart: false, files: [("rig", rig.bytes), ("venue", venue.bytes)], () => {
    ran = run_command("{files} {flags}")
  })

  ran
}

fn with_examples(scene: fn()) {
  files = [("rig", example_rig), ("opera", opera_house), ("hall", town_hall)]
  scenarios.run(main, autostart: false, files: files.map(x => (x.0, x.1.bytes)), scene)
}

// Runs the example rig at the opera house, after one change to its text.
fn run_changed(before: Str, after: Str) -> CommandResult {
  write_file("changed", example_rig.replace(before, after))
  run_command("changed opera")
}

test "a rig that fits exits with 0" with scenarios {
  with_examples(() => {
    expect run_command("rig opera")
      == CommandResult { stdout: "The Tempest at Opera House: FITS\n" }
    expect run_command("rig opera --all").stdout.contains(
      "  back run        B      13.612   16.400  1 storm    25 A cable, 82% at 38 °C, 80% in a bundle of 3\n"
    )
  })
}

test "a rig that doesn't fit exits with 1" with scenarios {
  expected = """
    The Tempest at Town Hall: DOES NOT FIT

    Overloads
      Part            Phase    Amps   Limit  Worst cue  Limited by
      company switch  A      33.602  32.000  3 masque   40 A breaker at 80%

    Moves that would help, singly or together
      Move front run from distro/1 to distro/5
        Eases company switch phase A

    With every move made, the rig fits.

    """
  with_examples(() => {
    expect run_command("rig hall") == CommandResult { exit_code: 1, stdout: expected }
  })
}

test "the report says when moves aren't enough" with scenarios {
  with_examples(() => {
    write_file("tiny", town_hall.replace("40", "10"))
    expect run_command("rig tiny").stdout.ends_with("\nNo safe move was found that would help.\n")
    write_file("small", town_hall.replace("40", "26"))
    write_file("no-haze", example_rig.replace("900", "0"))
    expect run_command("no-haze small").stdout.contains("\nOverloads left with every move made\n")
    write_file("long", example_rig.replace(`"length": 100`, `"length": 400`))
    expect run_command("long hall").stdout.ends_with(
      "but other problems remain.\n\nVoltage drop left with every move made\n"
        + "  mover: loses 5.80% in cue 1 storm, and the limit is 5.00%\n"
    )
  })
}

test "faults, drops and unlit fixtures each have a section" with scenarios {
  with_examples(() => {
    expect run_changed(`"distro/8"`, `"distro/6"`).stdout.ends_with(
      "\nConnections\n  hazer: its edison plug doesn't fit the stage pin socket of distro/6\n"
    )
    expect run_changed(`"length": 100`, `"length": 400`).stdout
      .ends_with("\nVoltage drop\n  mover: loses 5.80% in cue 1 storm, and the limit is 5.00%\n")
    expect run_changed(`"5": 100`, `"5": 0`).stdout
      == "The Tempest at Opera House: FITS\n\nNever lit, so counted only at idle\n  mover\n"
  })
}

test "--json prints the verdict as data" with scenarios {
  with_examples(() => {
    printed = json.parse(run_command("rig hall --json").stdout)
    expect not printed.at("fits").bool()
    overload = printed.at("overloads").item(0)
    expect overload.at("phase").text() == "A" and overload.at("amps").float() == 33.602
  })
}

test "a wrong command line exits with 2" with scenarios {
  with_examples(() => { expect run_command("rig").exit_code == 2 })
}

test "the report gives both plugs of a swap, and warns of a move that leaves its box" {
  var rig = sample_rig([lamp("x", "pd/a1"), lamp("y", "pd/a2"), led("z", "pd/b1")])
  rig.boxes[0].outlets.truncate(3)
  expect report.text(judge(rig, sample_venue(20)), rig.show, false).contains(
    "\n  Swap x from pd/a1 to pd/b1, and z from pd/b1 to pd/a1\n    Eases main phase A\n\n"
  )

  rig = sample_rig(
    [lamp("x", "twofer"), lamp("y", "twofer")],
    [cable("twofer", "twofer", "pd/a1"), cable("spare", "pin", "pd/c1")],
  )
  expect report.text(judge(rig, sample_venue()), rig.show, false).contains(
    "\n    Eases pd/a1 phase A\n    See that it reaches, and check again if you add cable\n"
  )
}

test "a name can't add a line to the report" with scenarios {
  with_examples(() => {
    expect run_changed("The Tempest", `The\nTempest`).stdout.lines().size == 1
  })
}
