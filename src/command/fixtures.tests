// How a fixture's channel and curve set its load.
import json
import server/scenarios
import ../main { run_on }
import ../power/fixtures { Curve }
import ./printed { refused, rows_for }
import ./stop { Stop, at_town_hall, retyped, town_hall }

// With its profiles dimmed in these cues, The Tempest is close to the limit of a 38 A supply.
fn near_the_limit(profile_curve: Curve?) -> Stop {
  var stop = at_town_hall(breaker: 38)
  stop.cue("2 island").levels["1"] = 50
  for channel in ["1", "2"] { stop.cue("3 masque").levels[channel] = 85 }
  stop.rig.tables.fixture_types["750 W profile"].curve = profile_curve
  stop
}

test "a filament with no curve is refused" with scenarios {
  expect near_the_limit(none).run("--all")
    == refused(`"750 W profile": this fixture type has lamp_volts, so it needs a curve`)
}

test "a filament is judged by the curve that's written out, even a straight one" with scenarios {
  (written, exit_code, amps) =
    each(("[0, 47, 69, 86, 100]", 1, "31.318"), ("[0, 100]", 0, "29.522"))
  ran = near_the_limit(json.decode_strict<Curve>(written)).run("--all")
  expect ran.exit_code == exit_code
  expect rows_for("company switch", ran.stdout).has("A {amps} 30.400 3 masque 38 A breaker at 80%")
}

test "a curve that's null is a straight line" with scenarios {
  venue = json.encode(at_town_hall(breaker: 25).venue)
  (curve, amps) = each(("[100, 100]", "20.971"), ("null", "20.481"))
  rig = retyped("arc mover", "[100, 100]", curve, retyped("1 storm", `"5": 100`, `"5": 50`))
  expect rows_for("company switch", run_on(rig, venue).stdout)
    .has("B {amps} 20.000 1 storm 25 A breaker at 80%")
}

test "a blank channel is refused, even if a cue sets it" with scenarios {
  var stop = at_town_hall()
  blank: Text = each("", " ")
  stop.fixture("front 2").channel = blank
  if each(false, true) { stop.cue("3 masque").levels[blank] = 100 }
  expect stop.run()
    == refused(`"front 2": its channel is blank, so name one, or leave it out for always at full`)
}

test "a channel that's null or left out is always at full" with scenarios {
  ran = run_on(retyped("front 2", `, "channel": "1"`, each("", `, "channel": null`)), town_hall)
  expect ran.exit_code == 1
  expect rows_for("company switch", ran.stdout) == ["A 33.602 32.000 3 masque 40 A breaker at 80%"]
}

test "a mistyped channel is only listed as never lit" with scenarios {
  var stop = at_town_hall()
  stop.fixture("front 2").channel = "01"
  ran = stop.run()
  expect ran.exit_code == 0
  expect ran.stdout
    == "The Tempest at Town Hall: FITS\n\nNever lit, so counted only at idle\n  front 2\n"
}
