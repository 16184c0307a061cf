// What `--trim` adds.
import json
import server/scenarios
import ../main { run_on }
import ../power/trims
import ../power/verdict { judge_with_trims }
import ./printed { sections_in }
import ./stop {
  Stop, at_town_hall, opera_house, replugged_at_town_hall, tempest, town_hall,
  tracking_at_town_hall,
}

fn trimming_json(stop: Stop) -> Text {
  json.encode(json.parse(stop.misfit_report("--trim --json")).at("trimming").tree())
}

// The levels of channels 1 to 5 in each cue, with just this cue's suggested trim written in.
fn levels_with_trim(stop: Stop, name: Str) -> Map<Text, List<Int>> {
  trimming = judge_with_trims(stop.rig, stop.venue).trimming else panic("no trims")
  show = trims.apply(stop.rig, trimming.trims().filter(trim => trim.cue == name)).show
  var levels = Map<Text, List<Int>>()
  for look in 0..show.cue_count() {
    levels[show.cue_name(look)] =
      ["1", "2", "3", "4", "5"].map(channel => Int(show.levels(channel)[look]))
  }

  levels
}

test "--trim adds nothing if the rig fits, or the moves cure it" with scenarios {
  (venue, flags) = (each(town_hall, opera_house), each("", "--json"))
  expect run_on(tempest, venue, "{flags} --trim") == run_on(tempest, venue, flags)
}

test "the trims come after the advice, and are for the rig with every move made" with scenarios {
  stop = at_town_hall(breaker: 25)
  expected = """

    Cues to trim with every move made
      1 storm: trim to 87%, for company switch phase A

    After trimming, the rig fits.

    """
  expect stop.misfit_report("--trim") == stop.misfit_report() + expected
  expect stop.misfit_report("--trim --all").contains("{expected}\nAll loads\n")
  expect trimming_json(stop)
    == `{"cues":[{"cue":"1 storm","percent":87,"part":"company switch","phase":"A"}],`
      + `"then_fits":true,"overloads_left":[],"drops_left":[]}`
}

const village_hall: Str = embed "../../examples/village-hall.json"

test "the Village Hall is the Town Hall with a 25 A breaker" with scenarios {
  expect run_on(tempest, village_hall, "--trim").stdout
    == at_town_hall(breaker: 25).misfit_report("--trim").replace("Town Hall", "Village Hall")
}

const trims_for_20_amps = """
  No safe move was found that would help.

  Cues to trim
    1 storm: trim to 43%, for company switch phase A
    2 island: trim to 70%, for company switch phase B
    3 masque: trim to 52%, for company switch phase A

  """

test "each overloaded cue gets its own trim, which leaves a glow lit" with scenarios {
  var stop = replugged_at_town_hall(breaker: 20)
  expect stop.misfit_report("--trim")
    .ends_with("{trims_for_20_amps}\nAfter trimming, the rig fits.\n")
  expect levels_with_trim(stop, "2 island")["2 island"] == [52, 35, 0, 70, 0]

  stop.cue("3 masque").levels["3"] = 1
  expect stop.misfit_report("--trim")
    .contains("\n  3 masque: trim to 49%, for company switch phase B\n")
  expect levels_with_trim(stop, "3 masque")["3 masque"] == [49, 49, 1, 19, 0]
}

test "a protected channel can leave a cue that no trim cures" with scenarios {
  var stop = replugged_at_town_hall(breaker: 25)
  stop.cue("3 masque").levels["3"] = 1
  stop.rig.show.protected = ["3"]
  expected = """

    Cues to trim
      1 storm: no trim is enough for company switch phase B
      3 masque: trim to 96%, for company switch phase B

    After trimming, the rig still does not fit.

    Overloads left after trimming
      Part            Phase    Amps   Limit  Worst cue  Limited by
      company switch  A      20.971  20.000  1 storm    25 A breaker at 80%
      company switch  B      20.971  20.000  1 storm    25 A breaker at 80%

    """
  expect stop.misfit_report("--trim").ends_with(expected)
  expect trimming_json(stop)
    .starts_with(`{"cues":[{"cue":"1 storm","part":"company switch","phase":"B"},`)
}

test "a tracking show's trims are each for their own cue only" with scenarios {
  var stop = tracking_at_town_hall(breaker: 30)
  expected = """

    Cues to trim with every move made
      noon: trim to 82%, for company switch phase A
      hold: trim to 82%, for company switch phase A
      Record each trim in its own cue only

    After trimming, the rig fits.

    """
  expect stop.misfit_report("--trim").ends_with(expected)
  levels = levels_with_trim(stop, "noon")
  expect levels["noon"] == [82; 5] and levels["hold"] == [100; 5]
  expect levels["dusk"] == [100, 0, 0, 100, 100]

  stop.rig.show.protected = ["4"]
  expect stop.misfit_report("--trim").ends_with(expected.replace("82", "71"))
  expect levels_with_trim(stop, "noon")["noon"] == [71, 71, 71, 100, 71]
}

test "an overloaded dark state gets no trim, and leaves nothing to record" with scenarios {
  var stop = at_town_hall(breaker: 9)
  stop.rig.show.tracking = each(false, true)
  sections = sections_in(stop.misfit_report("--trim"))
  expect sections[1].lines().size == 5
  expect sections[2..] == [
    "No safe move was found that would help.",
    "Cues to trim\n  (dark): no trim is enough for company switch phase C",
    "After trimming, the rig still does not fit.",
    sections[1].replace("Overloads", "Overloads left after trimming") + "\n",
  ]
}

test "voltage drop doesn't change the trims, but what's left of it is listed" with scenarios {
  var stop = replugged_at_town_hall(breaker: 20)
  expected = """

    After trimming, the rig still does not fit.

    Voltage drop left after trimming
      front 1: loses 5.10% in cue 2 island, and the limit is 5.00%
      front 2: loses 5.10% in cue 2 island, and the limit is 5.00%

    """
  stop.cable("front run").length = 150
  expect stop.misfit_report("--trim").ends_with(trims_for_20_amps + expected)

  stop.cable("front run").length = 105
  expect stop.misfit_report("--trim")
    .ends_with("{trims_for_20_amps}\nAfter trimming, the rig fits.\n")
}
