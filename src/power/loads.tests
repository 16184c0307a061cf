import ./sample_tree { feeder, outlet_a, outlet_ab, outlet_b, sample_tree, supply }

test "loads add up on their own phases, and only upstream" {
  draws = [Draw { at: outlet_a, currents: [1, 10] }, Draw { at: outlet_ab, currents: [2, 5] }]
  loads = add_upstream(sample_tree(), draws, 2)
  expect loads[supply] == PartLoad { a: [3, 15], b: [2, 5], c: [0, 0] }
  expect loads[feeder] == loads[supply]
  expect loads[outlet_a] == PartLoad { a: [1, 10], b: [0, 0], c: [0, 0] }
  expect loads[outlet_b] == PartLoad { a: [0, 0], b: [0, 0], c: [0, 0] }
}
