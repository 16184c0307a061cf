import ./loads { add_upstream }
import ./paperwork { Supply, Venue }
import ./sample_rig { cable, lamp, led, sample_rig, sample_venue }

// The outlets where the circuit of this number may be plugged in.
fn suited(rig: Rig, venue: Venue, number: Size, opens_runs: Bool = false) -> List<Text> {
  wired = wiring.connect(rig, venue)
  totals = add_upstream(wired.tree, wired.draws, wired.cue_count)
  var division = circuits.divide(wired, totals)
  if opens_runs {
    division = circuits.divide(wired, totals, circuits.openable_runs(wired, totals, division))
  }

  survey = Survey.new(wired, rig, [])
  division.outlets
    .filter(outlet => survey.allows(wired, division.circuits[number], outlet))
    .map(outlet => wired.name(outlet))
}

test "a circuit suits only a live outlet with its connector and its voltage" {
  var rig = sample_rig([led("x", "pd/a1")]), venue = sample_venue()
  rig.boxes[0].outlets[2].socket = "edison"
  venue.supplies[0].phases = :ab
  venue.supplies.push(Supply {
    name: "wall",
    volts_to_neutral: 230,
    phases: :a,
    breaker: 16,
    socket: "pin",
  })

  expect suited(rig, venue, 0) == ["pd/a1", "pd/a2", "pd/b2"]
}

test "a dimmed circuit suits only a dimmer of its own, and others suit no dimmer" {
  var rig = sample_rig([lamp("dimmed", "pd/a1"), led("plain", "pd/a2")])
  for number in [0, 2, 3] { rig.boxes[0].outlets[number].dimmer = true }
  rig.boxes[0].outlets[3].sockets = 2
  expect suited(rig, sample_venue(), 0) == ["pd/a1", "pd/b1"]
  expect suited(rig, sample_venue(), 1) == ["pd/a2", "pd/c1"]
}

test "a dimmed circuit suits a spare run on a dimmer, but not a spare twofer" {
  var rig = sample_rig(
    [lamp("x", "pd/a1")],
    [cable("run", "pin", "pd/a2"), cable("twofer", "twofer", "pd/b1")],
  )
  for number in 0..3 { rig.boxes[0].outlets[number].dimmer = true }
  expect suited(rig, sample_venue(), 0, opens_runs: true) == ["pd/a1", "pd/a2", "run", "pd/b1"]
}
