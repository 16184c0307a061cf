// What `--from` and `--to` change.
import json
import server/scenarios { CommandResult }
import ./printed { refused, rows_for, sections_in }
import ./stop { at_town_hall, replugged_at_town_hall, tracking_at_town_hall }

test "a range fits if the overload is outside it, and both its ends are named" with scenarios {
  stop = at_town_hall()
  expect stop.run(`--to "2 island"`)
    == CommandResult { stdout: "The Tempest at Town Hall, cues 1 storm to 2 island: FITS\n" }

  printed = json.parse(stop.run(`--to "2 island" --json`).stdout)
  expect json.encode(printed.at("range").tree()) == `{"from":"1 storm","to":"2 island"}`
  expect not stop.run("--json").stdout.contains("range")
}

test "a range of the whole show changes only the first line" with scenarios {
  stop = at_town_hall()
  rest = stop.misfit_report().trim_prefix("The Tempest at Town Hall: DOES NOT FIT\n")
  expect stop.run(`--from "1 storm"`) == CommandResult {
    exit_code: 1,
    stdout: "The Tempest at Town Hall, cues 1 storm to 3 masque: DOES NOT FIT\n{rest}",
  }
}

test "a range has its own worst cues and trims" with scenarios {
  expected = """
    The Tempest at Town Hall, cues 2 island to 3 masque: DOES NOT FIT

    Overloads
      Part            Phase    Amps   Limit  Worst cue  Limited by
      company switch  A      19.990  16.000  3 masque   20 A breaker at 80%
      company switch  B      19.990  16.000  3 masque   20 A breaker at 80%

    No safe move was found that would help.

    Cues to trim
      2 island: trim to 70%, for company switch phase B
      3 masque: trim to 52%, for company switch phase A

    After trimming, the rig fits.

    """
  expect replugged_at_town_hall(breaker: 20).run(`--from "2 island" --trim`)
    == CommandResult { exit_code: 1, stdout: expected }
}

test "levels track into a range, and a fixture that's lit outside it isn't unlit" with scenarios {
  ran = tracking_at_town_hall().run("--from dusk --all")
  expect ran.exit_code == 0
  expect ran.stdout.starts_with("The Tempest at Town Hall, cues dusk to dusk: FITS\n\nAll loads\n")
  expect rows_for("company switch", ran.stdout) == [
    "A 20.971 32.000 dusk 40 A breaker at 80%",
    "B 7.359 32.000 dusk 40 A breaker at 80%",
    "C 12.764 32.000 dusk 40 A breaker at 80%",
  ]
  expect rows_for("hazer", ran.stdout) == ["C 7.500 15.000 (dark) 15 A edison connector"]
}

test "a drop is listed only if it's in the range" with scenarios {
  var stop = at_town_hall(breaker: 100)
  stop.cable("front run").length = 105
  expected = """
    The Tempest at Town Hall, cues 3 masque to 3 masque: DOES NOT FIT

    Voltage drop
      front 1: loses 5.40% in cue 3 masque, and the limit is 5.00%
      front 2: loses 5.40% in cue 3 masque, and the limit is 5.00%

    """
  expect stop.run(`--to "2 island"`).exit_code == 0
  expect stop.run(`--from "3 masque" --to "3 masque"`)
    == CommandResult { exit_code: 1, stdout: expected }
}

test "the dark state is checked along with any range" with scenarios {
  stop = at_town_hall(breaker: 9)
  sections = sections_in(stop.misfit_report(`--from "2 island" --to "2 island" --trim`))
  expect sections[1].lines().size == 4
  expect rows_for("company switch", sections[1])
    == ["A 27.480 7.200 2 island 9 A breaker at 80%", "C 12.764 7.200 2 island 9 A breaker at 80%"]
  expect sections.has("Cues to trim\n  (dark): no trim is enough for company switch phase C")
}

test "a range that's unknown or backward exits with 2" with scenarios {
  stop = at_town_hall()
  expect stop.run(`--from "4 bows"`)
    == refused(`"4 bows": the show has no such cue to start or end a range`)
  expect stop.run(`--to "(dark)"`)
    == refused(`"(dark)": the show has no such cue to start or end a range`)
  expect stop.run(`--from "3 masque" --to "1 storm"`)
    == refused(`"3 masque": this cue starts the range, but comes after "1 storm", which ends it`)
}

test "a mistake in a cue outside the range is still refused" with scenarios {
  var stop = at_town_hall()
  stop.cue("3 masque").levels["9"] = 100
  expect stop.run(each("", `--to "1 storm"`))
    == refused(`"3 masque": this cue sets channel "9", which no fixture has`)
}
