import ./paperwork { Rig }
import ./sample_rig { cable, cue, lamp, led, sample_rig, sample_venue }

// The feeder is 2 milliohms, and each 100 of a pin cable is 200.
fn at_first_fixture(rig: Rig) -> WorstDrop {
  wired = wiring.connect(rig, sample_venue())
  worst_at(wired, wired.draws[0].at, loads.add_upstream(wired.tree, wired.draws, wired.cue_count))
}

test "drop adds up along the route, out and back" {
  rig = sample_rig(
    [lamp("key", "far")],
    [cable("far", "pin", "near", 40), cable("near", "pin", "pd/a1", 60)],
  )

  // 10 A × 2 × 0.202 Ω is 4.04 V of 120.
  expect at_first_fixture(rig) == WorstDrop { cue: 1, percent: 3.37 }
}

test "other loads count if they share a cable and a phase" {
  var rig = sample_rig([lamp("key", "pd/a1"), lamp("same", "pd/a2"), lamp("other", "pd/b1")])
  rig.cables[0].length = 300
  rig.show.cues = [
    cue("1", ["key", "other"]),
    cue("2", ["key", "same"]),
    cue("3", ["key", "same", "other"]),
  ]

  // 20 A × 2 × 0.06 Ω is 2.4 V of 120.
  expect at_first_fixture(rig) == WorstDrop { cue: 2, percent: 2 }
}

test "between phases, the worse phase is set against the higher voltage" {
  var rig = sample_rig([led("mover", "pd/ab"), lamp("key", "pd/b1")])
  rig.cables[0].length = 500

  // 12.885 A × 2 × 0.1 Ω is 2.577 V of 208.
  expect at_first_fixture(rig) == WorstDrop { cue: 1, percent: 1.24 }
}

test "no more than the whole voltage is lost" {
  rig = sample_rig([lamp("key", "run")], [cable("run", "pin", "pd/a1", 100_000)])
  expect at_first_fixture(rig).percent == 100
}
