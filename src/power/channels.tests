import ./sample_rig { cue, lamp, sample_rig, sample_venue }
import ./wiring { connect, refusal }

test "a cue can't repeat a name, or set a channel that no fixture has" {
  var rig = sample_rig([lamp("key", "pd/a1")])
  rig.show.cues.push(cue("full", []))
  expect refusal(rig) == `"full": that name is used twice`
  rig.show.cues[1] = cue("2", ["kye"])
  expect refusal(rig) == `"2": this cue sets channel "kye", which no fixture has`
}

test "a blank channel is blamed on its fixture, and not on the cue that misses it" {
  var rig = sample_rig([lamp("key", "pd/a1")])
  rig.fixtures[0].channel = each("", "   ", "\t", "\u{a0}")
  expect connect(rig, sample_venue()) fails Mistake { item: "key", problem: :blank_channel }
}

test "a channel may have spaces in its name" {
  expect refusal(sample_rig([lamp(" key light ", "pd/a1")])) == "accepted"
}
