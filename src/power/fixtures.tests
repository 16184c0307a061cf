const led = FixtureType {
  plug: "edison",
  watts: 600,
  idle_watts: 60,
  power_factor: 1,
  min_volts: 100,
  max_volts: 240,
}

const wall = Feed { phases: :a, phase_volts: 120 }

test "between phases, the voltage is the usual one" {
  expect Feed { phases: :ab, phase_volts: 120 }.volts() == 208
  expect Feed { phases: :abc, phase_volts: 277 }.volts() == 480
}

test "current runs from idle to full" {
  expect [0, 50, 100].map(level => led.current(wall, level)) == [500, 2750, 5000]
}

test "a poor power factor takes more current" {
  expect FixtureType { ..led, power_factor: 0.5 }.current(wall, 100) == 10_000
}

test "two phases each carry the whole current, and three share the power" {
  expect led.current(Feed { phases: :bc, phase_volts: 120 }, 100) == 2885
  expect led.current(Feed { phases: :abc, phase_volts: 120 }, 100) == 1667
}

test "a 115 V lamp draws more than its rating at 120 V, and its rating at 110 V" {
  lamp = FixtureType { ..led, watts: 575, idle_watts: 0, lamp_volts: 115 }
  expect lamp.current(wall, 100) == 5218
  expect lamp.current(Feed { phases: :a, phase_volts: 110 }, 100) == 5000
  expect lamp.current(wall, 0) == 0
}

test "a curve is read between its points" {
  dimmed = FixtureType { ..led, idle_watts: 0, curve: [0, 70, 100] }
  expect [25, 50, 75].map(level => dimmed.current(wall, level)) == [1750, 3500, 4250]
}

test "a switched fixture is full at any level but 0" {
  switched = FixtureType { ..led, curve: [100, 100] }
  expect [0, 1].map(level => switched.current(wall, level)) == [500, 5000]
}

test "a brighter level never draws less" (
  points: List<Percent>,
  feed: Feed,
  a: Percent,
  b: Percent,
) {
  fixture = FixtureType { ..led, curve: [0] + points.sorted() + [100] }
  expect fixture.current(feed, min(a, b)) <= fixture.current(feed, max(a, b))
}

test "the ends of the ranges don't overflow" {
  extreme = FixtureType { ..led, watts: 1_000_000, power_factor: 0.1, lamp_volts: 10 }
  expect extreme.current(Feed { phases: :ab, phase_volts: 1000 }, 100) == 173_200_000_000
}
