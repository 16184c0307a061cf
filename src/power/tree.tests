import ./sample_tree { feeder, outlet_a, outlet_b, part, sample_tree, supply }

test "a route leads up to the supply, past the other branches" {
  expect sample_tree().route(outlet_b) == [outlet_b, feeder, supply]
  expect sample_tree().route(supply) == [supply]
}

test "a part reaches its own branch, and not the next one or another supply's" {
  var tree = sample_tree()
  wall = tree.add(part("wall", none, :a, 10))
  lamp = tree.add(part("lamp", wall, :a, 10))
  expect tree.reaches(each(supply, feeder, outlet_b), outlet_b) and tree.reaches(wall, lamp)
  expect not tree.reaches(each(outlet_a, wall), outlet_b) and not tree.reaches(supply, lamp)
}

test "a part is as strong as its weakest rating" {
  plug = Rating { milliamps: 15, source: "plug" }
  var cable = part("cable", none, :a, 25)
  cable.ratings.push(plug)
  expect cable.weakest() == plug
}
