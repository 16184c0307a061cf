import ./paperwork { Rig, Venue }
import ./sample_rig { cable, lamp, led, outlet, sample_rig, sample_venue }

fn described(rig: Rig, venue: Venue = sample_venue()) -> List<Text> {
  faults(wiring.connect(rig, venue), rig.tables).map(fault => "{fault.part}: {fault.flaw}")
}

test "a twofer takes two plugs, and an outlet takes one" {
  expect described(sample_rig([led("x", "y"), led("z", "y")], [cable("y", "twofer", "pd/a1")]))
    .is_empty()
  expect described(sample_rig([led("x", "pd/a1"), led("z", "pd/a1")]))
    == ["pd/a1: it has 1 socket, and needs 2"]
}

test "a plug has to match its socket" {
  var venue = sample_venue()
  venue.supplies[0].socket = "lugs"
  expect described(sample_rig([]), venue)
    == ["feeder: its cam plug doesn't fit the lugs socket of main"]
}

test "a fixture has to be made for its voltage" {
  expect described(sample_rig([led("mover", "pd/ab")])).is_empty()
  expect described(sample_rig([lamp("key", "pd/ab")]))
    == ["key: it gets 208 V, and is made for 110 to 125 V"]
}

test "leaving out an outlet's phase doesn't quietly spread its load over three" {
  var rig = sample_rig([led("key", "pd/x")])
  rig.boxes[0].outlets.push(outlet("x", none))
  expect described(rig) == ["key: its pin plug isn't made for 3 phases"]
}

test "an outlet that's in use needs its phase" {
  var venue = sample_venue(), rig = sample_rig([lamp("key", "pd/b1")])
  venue.supplies[0].phases = :a
  rig.tables.connectors["cam"] = ratings.Connector { amps: 400, phases: [1, 3] }
  expect described(rig, venue) == ["pd/b1: phase B doesn't reach its box"]
}
