import ./sample_rig { cue }

// The names aren't in alphabetical order, since it's the show's order that counts.
fn three_cues() -> Show {
  Show { tracking: false, cues: [cue("dawn", []), cue("noon", []), cue("dusk", [])] }
}

fn checked(range: CueRange) -> List<Int> {
  span = range.span_in(three_cues())
  [0, 1, 2, 3].filter(number => span.has(number))
}

test "a range has both of its ends, and the dark state" {
  expect checked(CueRange { from: "noon", to: "dusk" }) == [0, 2, 3]
  expect checked(CueRange { from: "noon", to: "noon" }) == [0, 2]
}

test "an end that's left out is the show's own" {
  expect checked(CueRange { from: "noon" }) == [0, 2, 3]
  expect checked(CueRange { to: "noon" }) == [0, 1, 2]
  expect checked(CueRange {}) == [0, 1, 2, 3]
}

test "an end that isn't one of the show's cues is refused by name" {
  name = each("night", "Noon", "(dark)", "")
  range = each(CueRange { from: name }, CueRange { to: name }, CueRange { from: name, to: "bows" })
  expect checked(range) fails Mistake { item, problem: :no_cue_to_check } and item == name
}

test "a range that runs backward is refused" {
  expect checked(CueRange { from: "dusk", to: "noon" }) fails Mistake {
    item: "dusk",
    problem: :starts_after("noon"),
  }
}

test "a show with no cues has only its dark state, which can't be named" {
  show = Show { tracking: false, cues: [] }
  span = CueRange {}.span_in(show)
  expect span.has(0) and not span.has(1)
  expect CueRange { to: "(dark)" }.span_in(show) fails Mistake { item: "(dark)", .. }
}

test "the worst cue is a checked one, and the first of any that tie" {
  span = Span { first: 2, last: 3 }
  expect span.worst_cue([1, 9, 4, 5, 9]) == 3
  expect span.worst_cue([1, 5, 5, 5, 5]) == 2
  expect span.worst_cue([5, 9, 5, 5, 9]) == 0
  expect Span { first: 1, last: 0 }.worst_cue([5]) == 0
}
