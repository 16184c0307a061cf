import ./sample_tables { sample_tables }

fn pin_cable(celsius: Int, bundle: Int) -> Rating {
  tables = sample_tables()
  tables.cable_rating("run", tables.cable_type("run", "pin"), celsius, bundle)
}

test "a cable keeps its rating up to the end of the first step" {
  expect pin_cable(each(-5, 30), 1) == Rating { milliamps: 25_000, source: "25 A cable" }
}

test "heat and bundling both reduce a cable's rating" {
  expect pin_cable(31, 1).milliamps == 22_500
  expect pin_cable(31, 2)
    == Rating { milliamps: 11_250, source: "25 A cable, 90% at 31 °C, 50% in a bundle of 2" }
}

test "a cable that's off the end of a table isn't rated" {
  expect pin_cable(41, 1) fails Mistake { item: "run", problem: :too_hot(41) }
  expect pin_cable(20, 7) fails Mistake { item: "run", problem: :bundle_too_large(7) }
}

test "a table may be unsorted, repeat a step or be empty" {
  steps =
    [(50, 60), (30, 100), (40, 90), (40, 85)].map(((up_to, percent)) => Step { up_to, percent })
  expect percent_at(steps, 35) == 85
  expect percent_at([], 35) is none
}

test "a breaker is held to its share, and a connector to its nameplate" {
  tables = sample_tables()
  expect tables.breaker_rating(20) == Rating { milliamps: 16_000, source: "20 A breaker at 80%" }
  expect tables.plug_rating("run", "edison")
    == Rating { milliamps: 15_000, source: "15 A edison connector" }
  expect tables.plug_rating("run", "schuko") fails Mistake {
    problem: :not_in_tables("connector", "schuko"),
    ..,
  }
}
