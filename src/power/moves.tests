import ./sample_tree { feeder, outlet_a, outlet_b, sample_tree, second_outlet_b, supply }

test "a move takes current off one phase and puts it on another" {
  move = Move { circuit: 0, from: outlet_a, to: outlet_b }
  expect Phase.all.map(phase => move.direction(sample_tree(), feeder, phase)) == [-1, 1, 0]
  expect move.parts(sample_tree()) == [outlet_a, feeder, supply, outlet_b]
}

test "a move within a phase leaves the shared feeder alone" {
  move = Move { circuit: 0, from: outlet_b, to: second_outlet_b }
  expect move.direction(sample_tree(), feeder, each(Phase.all)) == 0
}

test "a swap moves the difference between its circuits" {
  circuits = [Draw { at: outlet_a, currents: [10, 0] }, Draw { at: outlet_b, currents: [4, 4] }]
  swapped = Move { circuit: 0, from: outlet_a, to: outlet_b, partner: 1 }
  expect swapped.current(circuits, 0) == 6 and swapped.current(circuits, 1) == -4
}
