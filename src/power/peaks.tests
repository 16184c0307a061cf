import ./loads { Draw, add_upstream }
import ./sample_tree { feeder, outlet_a, outlet_ab, outlet_b, sample_tree }

fn overloads(draws: [Draw]) -> List<(Int, Phase, Int, Milliamps)> {
  parts = sample_tree()
  find(parts, add_upstream(parts, draws, 3), Span { first: 1, last: 2 })
    .filter(peak => peak.is_overload())
    .map(peak => (Int(peak.part), peak.phase, Int(peak.cue), peak.milliamps))
}

test "a load at its rating is no overload" {
  expect overloads([Draw { at: outlet_a, currents: [0, 20, 20] }]).is_empty()
}

test "of two cues that tie, the first is named" {
  expect overloads([Draw { at: outlet_a, currents: [0, 21, 21] }]) == [(outlet_a, :a, 1, 21)]
}

test "each phase has its own worst cue" {
  draws = [
    Draw { at: outlet_a, currents: [16, 20, 0] },
    Draw { at: outlet_b, currents: [16, 0, 19] },
    Draw { at: outlet_ab, currents: [15, 15, 15] },
  ]
  expect overloads(draws) == [(feeder, :a, 1, 35), (feeder, :b, 2, 34)]
}

test "loads that peak in different cues aren't added together" {
  draws = [
    Draw { at: outlet_a, currents: [0, 20, 0] },
    Draw { at: outlet_ab, currents: [0, 0, 20] },
  ]
  expect overloads(draws).is_empty()
}
