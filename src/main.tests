// These run the real command on a simulated machine that has the files in examples/.
import server/scenarios { CommandResult, run_command, write_file }
import ./power/cues { Cue }
import ./power/sample_rig { cable, cue, lamp, led, sample_rig, sample_venue }
import ./power/trims

const example_rig: Str = embed "../examples/rig.json"
const opera_house: Str = embed "../examples/opera-house.json"
const town_hall: Str = embed "../examples/town-hall.json"

// Runs the command on a machine of its own, whose only files are "rig" and "venue".
pub fn run_on(rig: Str, venue: Str, flags: Str = "", files: Str = "rig venue") -> CommandResult {
  var ran = CommandResult {}
  scenarios.run(main, autostart: false, files: [("rig", rig.bytes), ("venue", venue.bytes)], () => {
    ran = run_command("{files} {flags}")
  })

  ran
}

fn with_examples(scene: fn()) {
  files = [("rig", example_rig), ("opera", opera_house), ("hall", town_hall)]
  scenarios.run(main, autostart: false, files: files.map(x => (x.0, x.1.bytes)), scene)
}

// Runs the example rig at the opera house, after one change to its text.
fn run_changed(before: Str, after: Str) -> CommandResult {
  write_file("changed", example_rig.replace(before, after))
  run_command("changed opera")
}

fn refused(message: Str) -> CommandResult {
  CommandResult { exit_code: 2, stderr: "rigcheck: {message}\n" }
}

test "a rig that fits exits with 0" with scenarios {
  with_examples(() => {
    expect run_command("rig opera")
      == CommandResult { stdout: "The Tempest at Opera House: FITS\n" }
    expect run_command("rig opera --all").stdout.contains(
      "  back run        B      13.612   16.400  1 storm    25 A cable, 82% at 38 °C, 80% in a bundle of 3\n"
    )
  })
}

test "a rig that doesn't fit exits with 1" with scenarios {
  expected = """
    The Tempest at Town Hall: DOES NOT FIT

    Overloads
      Part            Phase    Amps   Limit  Worst cue  Limited by
      company switch  A      33.602  32.000  3 masque   40 A breaker at 80%

    Moves that would help, singly or together
      Move front run from distro/1 to distro/5
        Eases company switch phase A

    With every move made, the rig fits.

    """
  with_examples(() => {
    expect run_command("rig hall") == CommandResult { exit_code: 1, stdout: expected }
  })
}

test "the report says when moves aren't enough" with scenarios {
  with_examples(() => {
    write_file("tiny", town_hall.replace("40", "10"))
    expect run_command("rig tiny").stdout.ends_with("\nNo safe move was found that would help.\n")
    write_file("small", town_hall.replace("40", "26"))
    write_file("no-haze", example_rig.replace("900", "0"))
    expect run_command("no-haze small").stdout.contains("\nOverloads left with every move made\n")
    write_file("long", example_rig.replace(`"length": 100`, `"length": 400`))
    expect run_command("long hall").stdout.ends_with(
      "but other problems remain.\n\nVoltage drop left with every move made\n"
        + "  mover: loses 5.80% in cue 1 storm, and the limit is 5.00%\n"
    )
  })
}

test "faults, drops and unlit fixtures each have a section" with scenarios {
  with_examples(() => {
    expect run_changed(`"distro/8"`, `"distro/6"`).stdout.ends_with(
      "\nConnections\n  hazer: its edison plug doesn't fit the stage pin socket of distro/6\n"
    )
    expect run_changed(`"length": 100`, `"length": 400`).stdout
      .ends_with("\nVoltage drop\n  mover: loses 5.80% in cue 1 storm, and the limit is 5.00%\n")
    expect run_changed(`"5": 100`, `"5": 0`).stdout
      == "The Tempest at Opera House: FITS\n\nNever lit, so counted only at idle\n  mover\n"
  })
}

test "--json prints the verdict as data" with scenarios {
  with_examples(() => {
    printed = json.parse(run_command("rig hall --json").stdout)
    expect not printed.at("fits").bool()
    overload = printed.at("overloads").item(0)
    expect overload.at("phase").text() == "A" and overload.at("amps").float() == 33.602
  })
}

test "a wrong command line exits with 2" with scenarios {
  with_examples(() => { expect run_command("rig").exit_code == 2 })
}

test "the report gives both plugs of a swap, and warns of a move that leaves its box" {
  var rig = sample_rig([lamp("x", "pd/a1"), lamp("y", "pd/a2"), led("z", "pd/b1")])
  rig.boxes[0].outlets.truncate(3)
  expect report.text(judge(rig, sample_venue(20)), rig.show, false).contains(
    "\n  Swap x from pd/a1 to pd/b1, and z from pd/b1 to pd/a1\n    Eases main phase A\n\n"
  )

  rig = sample_rig(
    [lamp("x", "twofer"), lamp("y", "twofer")],
    [cable("twofer", "twofer", "pd/a1"), cable("spare", "pin", "pd/c1")],
  )
  expect report.text(judge(rig, sample_venue()), rig.show, false).contains(
    "\n    Eases pd/a1 phase A\n    See that it reaches, and check again if you add cable\n"
  )
}

test "a name can't add a line to the report" with scenarios {
  with_examples(() => {
    expect run_changed("The Tempest", `The\nTempest`).stdout.lines().size == 1
  })
}

test "--trim adds nothing if the rig fits, or the moves cure it" with scenarios {
  command = each("rig hall", "rig hall --json", "rig opera", "rig opera --json")
  with_examples(() => {
    expect run_command("{command} --trim") == run_command(command)
  })
}

// Runs the command at the Town Hall, with a breaker of this many amps.
fn run_at_hall(rig: Rig, breaker: Int, flags: Str) -> CommandResult {
  write_file("changed", json.encode(rig))
  write_file("small", town_hall.replace("40", "{breaker}"))
  run_command("changed small {flags}")
}

fn trim_at_hall(rig: Rig, breaker: Int, flags: Str = "") -> Text {
  ran = run_at_hall(rig, breaker, "--trim {flags}")
  expect ran.exit_code == 1
  ran.stdout
}

fn trimming_json(rig: Rig, breaker: Int) -> Text {
  json.encode(json.parse(trim_at_hall(rig, breaker, "--json")).at("trimming").tree())
}

// The levels of channels 1 to 5 in each cue, with just this cue's suggested trim written in.
fn levels_with_trim(rig: Rig, breaker: Int, name: Str) -> Map<Text, List<Int>> {
  venue = json.decode_strict<Venue>(town_hall.replace("40", "{breaker}"))
  trimming = judge_with_trims(rig, venue).trimming else panic("no trims")
  show = trims.apply(rig, trimming.trims().filter(trim => trim.cue == name)).show
  Map.of_pairs(
    List.filled_by(
      show.cue_count(),
      look => (
        show.cue_name(look),
        ["1", "2", "3", "4", "5"].map(channel => Int(show.levels(channel)[look])),
      ),
    )
  )
}

test "the trims come after the advice, and are for the rig with every move made" with scenarios {
  rig = json.decode_strict<Rig>(example_rig)
  expected = """

    Cues to trim with every move made
      1 storm: trim to 87%, for company switch phase A

    After trimming, the rig fits.

    """
  with_examples(() => {
    expect trim_at_hall(rig, 25) == run_command("changed small").stdout + expected
    expect trim_at_hall(rig, 25, "--all").contains("{expected}\nAll loads\n")
    expect trimming_json(rig, 25)
      == `{"cues":[{"cue":"1 storm","percent":87,"part":"company switch","phase":"A"}],`
        + `"then_fits":true,"overloads_left":[],"drops_left":[]}`
  })
}

fn tempest_with_front_moved() -> Rig {
  var rig = json.decode_strict<Rig>(example_rig)
  rig.cables[1].from = "distro/5"
  rig
}

const trims_for_20_amps = """
  No safe move was found that would help.

  Cues to trim
    1 storm: trim to 43%, for company switch phase A
    2 island: trim to 70%, for company switch phase B
    3 masque: trim to 52%, for company switch phase A

  """

test "each overloaded cue gets its own trim, which leaves a glow lit" with scenarios {
  var rig = tempest_with_front_moved()
  with_examples(() => {
    expect trim_at_hall(rig, 20).ends_with("{trims_for_20_amps}\nAfter trimming, the rig fits.\n")
    expect levels_with_trim(rig, 20, "2 island")["2 island"] == [52, 35, 0, 70, 0]

    rig.show.cues[2].levels["3"] = 1
    expect trim_at_hall(rig, 20).contains("\n  3 masque: trim to 49%, for company switch phase B\n")
    expect levels_with_trim(rig, 20, "3 masque")["3 masque"] == [49, 49, 1, 19, 0]
  })
}

test "a protected channel can leave a cue that no trim cures" with scenarios {
  var rig = tempest_with_front_moved()
  rig.show.cues[2].levels["3"] = 1
  rig.show.protected = ["3"]
  expected = """

    Cues to trim
      1 storm: no trim is enough for company switch phase B
      3 masque: trim to 96%, for company switch phase B

    After trimming, the rig still does not fit.

    Overloads left after trimming
      Part            Phase    Amps   Limit  Worst cue  Limited by
      company switch  A      20.971  20.000  1 storm    25 A breaker at 80%
      company switch  B      20.971  20.000  1 storm    25 A breaker at 80%

    """
  with_examples(() => {
    expect trim_at_hall(rig, 25).ends_with(expected)
    expect trimming_json(rig, 25)
      .starts_with(`{"cues":[{"cue":"1 storm","part":"company switch","phase":"B"},`)
  })
}

fn tempest_with_tracking() -> Rig {
  var rig = json.decode_strict<Rig>(example_rig)
  rig.show.tracking = true
  rig.show.cues = [
    cue("dawn", ["1", "5"]),
    cue("noon", ["2", "3", "4"]),
    cue("hold", []),
    Cue { name: "dusk", levels: Map.of_pairs([("2", 0), ("3", 0)]) },
  ]
  rig
}

test "a tracking show's trims are each for their own cue only" with scenarios {
  var rig = tempest_with_tracking()
  expected = """

    Cues to trim with every move made
      noon: trim to 82%, for company switch phase A
      hold: trim to 82%, for company switch phase A
      Record each trim in its own cue only

    After trimming, the rig fits.

    """
  with_examples(() => {
    expect trim_at_hall(rig, 30).ends_with(expected)
    levels = levels_with_trim(rig, 30, "noon")
    expect levels["noon"] == [82; 5] and levels["hold"] == [100; 5]
    expect levels["dusk"] == [100, 0, 0, 100, 100]

    rig.show.protected = ["4"]
    expect trim_at_hall(rig, 30).ends_with(expected.replace("82", "71"))
    expect levels_with_trim(rig, 30, "noon")["noon"] == [71, 71, 71, 100, 71]
  })
}

test "an overloaded dark state gets no trim, and leaves nothing to record" with scenarios {
  var rig = json.decode_strict<Rig>(example_rig)
  rig.show.tracking = each(false, true)
  with_examples(() => {
    sections = trim_at_hall(rig, 9).split_text("\n\n").map(section => "{section}")
    expect sections[1].lines().size == 5
    expect sections[2..] == [
      "No safe move was found that would help.",
      "Cues to trim\n  (dark): no trim is enough for company switch phase C",
      "After trimming, the rig still does not fit.",
      sections[1].replace("Overloads", "Overloads left after trimming") + "\n",
    ]
  })
}

test "voltage drop doesn't change the trims, but what's left of it is listed" with scenarios {
  var rig = tempest_with_front_moved()
  expected = """

    After trimming, the rig still does not fit.

    Voltage drop left after trimming
      front 1: loses 5.10% in cue 2 island, and the limit is 5.00%
      front 2: loses 5.10% in cue 2 island, and the limit is 5.00%

    """
  with_examples(() => {
    rig.cables[1].length = 150
    expect trim_at_hall(rig, 20).ends_with(trims_for_20_amps + expected)

    rig.cables[1].length = 105
    expect trim_at_hall(rig, 20).ends_with("{trims_for_20_amps}\nAfter trimming, the rig fits.\n")
  })
}

test "a range fits if the overload is outside it, and both its ends are named" with scenarios {
  with_examples(() => {
    expect run_command(`rig hall --to "2 island"`)
      == CommandResult { stdout: "The Tempest at Town Hall, cues 1 storm to 2 island: FITS\n" }

    printed = json.parse(run_command(`rig hall --to "2 island" --json`).stdout)
    expect json.encode(printed.at("range").tree()) == `{"from":"1 storm","to":"2 island"}`
    expect not run_command("rig hall --json").stdout.contains("range")
  })
}

test "a range of the whole show changes only the first line" with scenarios {
  with_examples(() => {
    rest = run_command("rig hall").stdout.trim_prefix("The Tempest at Town Hall: DOES NOT FIT\n")
    expect run_command(`rig hall --from "1 storm"`) == CommandResult {
      exit_code: 1,
      stdout: "The Tempest at Town Hall, cues 1 storm to 3 masque: DOES NOT FIT\n{rest}",
    }
  })
}

test "a range has its own worst cues and trims" with scenarios {
  expected = """
    The Tempest at Town Hall, cues 2 island to 3 masque: DOES NOT FIT

    Overloads
      Part            Phase    Amps   Limit  Worst cue  Limited by
      company switch  A      19.990  16.000  3 masque   20 A breaker at 80%
      company switch  B      19.990  16.000  3 masque   20 A breaker at 80%

    No safe move was found that would help.

    Cues to trim
      2 island: trim to 70%, for company switch phase B
      3 masque: trim to 52%, for company switch phase A

    After trimming, the rig fits.

    """
  with_examples(() => {
    expect run_at_hall(tempest_with_front_moved(), 20, `--from "2 island" --trim`)
      == CommandResult { exit_code: 1, stdout: expected }
  })
}

// The report's rows for a part, with one space between their words.
fn rows_for(part: Str, printed: Str) -> List<Text> {
  printed.lines()
    .filter_map(line => line.strip_prefix("  {part} "))
    .map(row => row.words().list().join(" "))
}

test "levels track into a range, and a fixture that's lit outside it isn't unlit" with scenarios {
  with_examples(() => {
    ran = run_at_hall(tempest_with_tracking(), 40, "--from dusk --all")
    expect ran.exit_code == 0
    expect ran.stdout.starts_with(
      "The Tempest at Town Hall, cues dusk to dusk: FITS\n\nAll loads\n"
    )
    expect rows_for("company switch", ran.stdout) == [
      "A 20.971 32.000 dusk 40 A breaker at 80%",
      "B 7.359 32.000 dusk 40 A breaker at 80%",
      "C 12.764 32.000 dusk 40 A breaker at 80%",
    ]
    expect rows_for("hazer", ran.stdout) == ["C 7.500 15.000 (dark) 15 A edison connector"]
  })
}

test "a drop is listed only if it's in the range" with scenarios {
  var rig = json.decode_strict<Rig>(example_rig)
  rig.cables[1].length = 105
  expected = """
    The Tempest at Town Hall, cues 3 masque to 3 masque: DOES NOT FIT

    Voltage drop
      front 1: loses 5.40% in cue 3 masque, and the limit is 5.00%
      front 2: loses 5.40% in cue 3 masque, and the limit is 5.00%

    """
  with_examples(() => {
    expect run_at_hall(rig, 100, `--to "2 island"`).exit_code == 0
    expect run_at_hall(rig, 100, `--from "3 masque" --to "3 masque"`)
      == CommandResult { exit_code: 1, stdout: expected }
  })
}

test "the dark state is checked along with any range" with scenarios {
  rig = json.decode_strict<Rig>(example_rig)
  with_examples(() => {
    ran = run_at_hall(rig, 9, `--from "2 island" --to "2 island" --trim`)
    sections = ran.stdout.split_text("\n\n").map(section => "{section}")
    expect sections[1].lines().size == 4
    expect rows_for("company switch", sections[1]) == [
      "A 27.480 7.200 2 island 9 A breaker at 80%",
      "C 12.764 7.200 2 island 9 A breaker at 80%",
    ]
    expect sections.has("Cues to trim\n  (dark): no trim is enough for company switch phase C")
  })
}

test "a range that's unknown or backward exits with 2" with scenarios {
  with_examples(() => {
    expect run_command(`rig hall --from "4 bows"`)
      == refused(`"4 bows": the show has no such cue to start or end a range`)
    expect run_command(`rig hall --to "(dark)"`)
      == refused(`"(dark)": the show has no such cue to start or end a range`)
    expect run_command(`rig hall --from "3 masque" --to "1 storm"`)
      == refused(`"3 masque": this cue starts the range, but comes after "1 storm", which ends it`)
  })
}

test "a mistake in a cue outside the range is still refused" with scenarios {
  var rig = json.decode_strict<Rig>(example_rig)
  rig.show.cues[2].levels["9"] = 100
  flags = each("", `--to "1 storm"`)
  with_examples(() => {
    expect run_at_hall(rig, 40, flags)
      == refused(`"3 masque": this cue sets channel "9", which no fixture has`)
  })
}
