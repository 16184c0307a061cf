import ./paperwork { DistributionBox }
import ./sample_rig { cable, lamp, led, outlet, sample_rig, sample_venue }

pub fn refusal(rig: Rig) -> Text {
  _ = connect(rig, sample_venue()) catch e { return "{e}" }
  "accepted"
}

test "parts are joined whatever their order in the paperwork" {
  cables = [cable("far", "pin", "near"), cable("near", "pin", "pd/a1")]
  wired = connect(sample_rig([led("key", "far")], copy cables[..]), sample_venue())
  route = wired.tree.route(wired.draws[0].at).map(part => wired.name(part))
  expect route == ["key", "far", "near", "pd/a1", "pd", "feeder", "main"]
  expect wired.draws[0].currents == [500, 5000]
}

test "an outlet that names no phases passes on those of its box" {
  var rig = sample_rig([led("mover", "strip/1")])
  rig.boxes.push(DistributionBox {
    name: "strip",
    from: "pd/ab",
    plug: "pin",
    amps: 20,
    outlets: [outlet("1", none)],
  })

  wired = connect(rig, sample_venue())
  expect wired.feed(wired.draws[0].at) == Feed { phases: :ab, phase_volts: 120 }
  expect wired.draws[0].currents == [289, 2885]
}

test "a fixture that no supply reaches is refused" {
  expect refusal(sample_rig([lamp("key", "pd/z")]))
    == `"key": it's fed from "pd/z", which isn't in the rig or the venue`
  expect refusal(
    sample_rig([lamp("key", "x")], [cable("x", "twofer", "y"), cable("y", "pin", "x")])
  ) == `"x": its feed goes round in a loop, and never reaches a supply`
  expect refusal(sample_rig([], [cable("x", "pin", "x")])).contains("loop")
}

test "a plug has to go into something with sockets" {
  source = each("pd", "key")
  expect refusal(sample_rig([lamp("key", "pd/a1"), lamp("fill", source)]))
    == "\"fill\": it's fed from \"{source}\", which isn't a supply, a cable or a BOX/OUTLET"
}

test "a part's name can be used only once" {
  name = each("main", "feeder", "pd", "pd/a1", "key")
  expect refusal(sample_rig([lamp("key", "pd/a1"), lamp(name, "pd/b1")]))
    == "\"{name}\": that name is used twice"
}
