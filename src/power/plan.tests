import ./sample_tree { outlet_a, outlet_ab, outlet_b, sample_tree, second_outlet_b }

// The feeder is rated for 30, and each outlet for 20.
fn plan_for(circuits: [(Int, List<Int>)]) -> Plan {
  Plan.new(sample_tree(), circuits.map(((at, currents)) => Draw { at, currents }), 2)
}

const first_to_b = Move { circuit: 0, from: outlet_a, to: second_outlet_b }

test "a move may fill a feeder in another cue, but not overload it" {
  expect plan_for([(outlet_a, [20, 10]), (outlet_b, [0, 20])]).allows(first_to_b)
  expect not plan_for([(outlet_a, [20, 11]), (outlet_b, [0, 20])]).allows(first_to_b)
}

test "a move can't overload its new outlet" {
  expect not plan_for([(outlet_a, [21, 0])]).allows(first_to_b)
}

test "a move may use an overloaded phase only in cues that have room" {
  expect plan_for([(outlet_a, [20, 0]), (outlet_b, [0, 31])]).allows(first_to_b)
  expect not plan_for([(outlet_a, [20, 1]), (outlet_b, [0, 31])]).allows(first_to_b)
}

test "two moves can't use the same room" {
  var plan = plan_for([(outlet_a, [16, 0]), (outlet_a, [16, 0])])
  second = Move { circuit: 1, from: outlet_a, to: outlet_b }
  expect plan.allows(second)
  plan.add(first_to_b)
  expect not plan.allows(second)
}

test "a move can't use room that another would make" {
  var plan = plan_for([(outlet_a, [16, 0]), (outlet_ab, [0, 0]), (outlet_b, [10, 0])])
  plan.add(first_to_b)
  expect not plan.allows(Move { circuit: 2, from: outlet_b, to: outlet_a })
}

test "a circuit moves only once" {
  var plan = plan_for([(outlet_a, [1, 1]), (outlet_b, [1, 1])])
  plan.add(first_to_b)
  expect not plan.allows(Move { circuit: 1, from: outlet_b, to: outlet_a, partner: 0 })
}

test "a swap is refused if the partner overloads the way back" {
  plan = plan_for([(outlet_a, [20, 0]), (outlet_b, [0, 20]), (outlet_ab, [0, 11])])
  expect not plan.allows(Move { circuit: 0, from: outlet_a, to: outlet_b, partner: 1 })
}
