import ./sample_tree { feeder, outlet_b, part, sample_tree, supply }

test "a route leads up to the supply, past the other branches" {
  expect sample_tree().route(outlet_b) == [outlet_b, feeder, supply]
  expect sample_tree().route(supply) == [supply]
}

test "a part is as strong as its weakest rating" {
  plug = Rating { milliamps: 15, source: "plug" }
  var cable = part("cable", none, :a, 25)
  cable.ratings.push(plug)
  expect cable.weakest() == plug
}
