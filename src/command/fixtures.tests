// How a fixture's channel and curve set its load.
import json
import server/scenarios
import ../main { run_on }
import ./printed { rows_for }
import ./stop { at_town_hall, retyped }

test "a curve that's null is a straight line" with scenarios {
  var stop = at_town_hall()
  stop.company_switch().breaker = 25
  (curve, amps) = each(("[100, 100]", "20.971"), ("null", "20.481"))
  rig = retyped("arc mover", "[100, 100]", curve, retyped("1 storm", `"5": 100`, `"5": 50`))
  expect rows_for("company switch", run_on(rig, json.encode(stop.venue)).stdout)
    .has("B {amps} 20.000 1 storm 25 A breaker at 80%")
}

test "a mistyped channel is only listed as never lit" with scenarios {
  var stop = at_town_hall()
  stop.fixture("front 2").channel = "01"
  ran = stop.run()
  expect ran.exit_code == 0
  expect ran.stdout
    == "The Tempest at Town Hall: FITS\n\nNever lit, so counted only at idle\n  front 2\n"
}
