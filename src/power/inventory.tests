import ./mistake { Mistake }
import ./sample_rig { cable, lamp, sample_rig, sample_venue }

fn limits(rig: Rig, venue: Venue, name: Str) -> List<Int> {
  list(rig, venue)
    .filter(item => item.name == name)
    .flat_map(item => item.ratings.map(rating => rating.milliamps))
}

test "each part has all of its ratings" {
  var rig = sample_rig([lamp("key", "run")], [cable("run", "adapter", "pd/a1")])
  rig.boxes[0].breaker = 50
  rig.boxes[0].outlets[1].breaker = none
  venue = sample_venue()
  expect limits(rig, venue, "main") == [80_000]
  expect limits(rig, venue, "pd") == [200_000, 400_000, 40_000]
  expect limits(rig, venue, "pd/a1") == [16_000]
  expect limits(rig, venue, "pd/a2") == [200_000]
  expect limits(rig, venue, "run") == [25_000, 15_000]
  expect limits(rig, venue, "key") == [20_000]
}

test "a cable is rated for the hotter of its own spot and the venue" {
  (spot, hall) = each((35, 20), (20, 35))
  rig = sample_rig([], [Cable { ..cable("run", "pin", "pd/a1"), ambient_c: spot }])
  expect limits(rig, Venue { ..sample_venue(), ambient_c: hall }, "run") == [22_500, 20_000]
}

test "a type that isn't in the tables is refused" {
  expect list(sample_rig([], [cable("run", "zip", "pd/a1")]), sample_venue()) fails Mistake {
    item: "run",
    problem: :not_in_tables("cable type", "zip"),
  }

  expect list(
    sample_rig([Fixture { ..lamp("key", "pd/a1"), kind: "arc" }]),
    sample_venue(),
  ) fails Mistake { item: "key", problem: :not_in_tables("fixture type", "arc") }
}
