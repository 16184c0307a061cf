import ./sample_tables { sample_tables }

fn led_currents(tracking: Bool, channel: Text?) -> Currents {
  cues: List<Cue> = [
    Cue { name: "1", levels: Map.of_pairs([("key", 100)]) },
    Cue { name: "2", levels: Map.of_pairs([("fill", 100)]) },
    Cue { name: "3", levels: Map.of_pairs([("key", 0)]) },
  ]
  led = sample_tables().fixture_type("key", "led")
  Show { tracking, cues }.currents(led, Feed { phases: :a, phase_volts: 120 }, channel)
}

test "a level tracks until a cue changes it" {
  expect led_currents(true, "key") == [500, 5000, 5000, 500]
}

test "without tracking, a channel that's left out is dark" {
  expect led_currents(false, "key") == [500, 5000, 500, 500]
}

test "a fixture that's never lit still draws its idle current" {
  expect led_currents(each(true, false), "spare") == [500, 500, 500, 500]
}

test "a fixture with no channel is always at full" {
  expect led_currents(each(true, false), none) == [5000, 5000, 5000, 5000]
}
