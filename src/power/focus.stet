// A fixture that no cue lights is counted at idle, but the crew may still bring it up, as at a
// focus call. So a move has to leave its circuit on parts that could carry it at full.
import ./paperwork { Rig }
import ./tree { Milliamps, PartId }
import ./wiring { Wiring }

spec fn feeds_never_lit(head: Int, wiring: Wiring, rig: Rig) -> Bool {
  any number, draw in wiring.draws {
    wiring.tree.feeds(head, draw.at)
      and rig.fixtures.get(number) is some(fixture)
      and rig.show.never_lights(fixture.channel)
  }
}

// What the rig's fixture of this number would draw through `head` at full, on each of its phases.
spec fn share_at_full(number: Int, head: Int, wiring: Wiring, rig: Rig) -> Int {
  draw = wiring.draws.get(number) else return 0
  fixture = rig.fixtures.get(number) else return 0
  kind = rig.tables.fixture_types.get(fixture.kind) else return 0
  if not wiring.tree.feeds(head, draw.at) { return 0 }
  kind.exact_current(wiring.tree.parts[draw.at].phases.count, wiring.phase_volts[draw.at], 100)
}

spec fn load_at_full(head: Int, wiring: Wiring, rig: Rig) -> Int {
  range_list(0, wiring.draws.size).sum(number => share_at_full(number, head, wiring, rig))
}

// Whether the circuit at `head` has no never-lit fixture, or each part that it would gain at this
// outlet could carry it alone, with all of its fixtures at full.
pub spec fn could_be_focused(head: Int, outlet: Int, wiring: Wiring, rig: Rig) -> Bool {
  opaque

  not feeds_never_lit(head, wiring, rig) or every id, part in wiring.tree.parts {
    if wiring.tree.feeds(id, outlet) and not wiring.tree.feeds(id, head) {
      every rating in part.ratings { load_at_full(head, wiring, rig) <= rating.milliamps }
    }
  }
}

// For each part that feeds a never-lit fixture, what all of its fixtures draw at full.
pub type FocusLoads { at_full: List<Milliamps?> }

pub spec fn FocusLoads.are_of(self, wiring: Wiring, rig: Rig) -> Bool {
  opaque

  every head, load in @at_full {
    if feeds_never_lit(head, wiring, rig) { load == load_at_full(head, wiring, rig) }
  }
}

pub fn FocusLoads.new(wiring: Wiring, rig: Rig) -> FocusLoads {
  claim result.are_of(wiring, rig)

  is_lit = rig.fixtures.map(fixture => rig.show.lights(fixture.channel))
  FocusLoads {
    at_full: List.filled_by(wiring.tree.parts.size, head => focus_load(head, wiring, rig, is_lit)),
  }
}

fn focus_load(head: PartId, wiring: Wiring, rig: Rig, is_lit: [Bool]) -> Milliamps? {
  proved require is_lit.size == rig.fixtures.size
  proved require every number, fixture in rig.fixtures {
    not (is_lit[number] and rig.show.never_lights(fixture.channel))
  }

  claim if feeds_never_lit(head, wiring, rig) { result == load_at_full(head, wiring, rig) }

  var total = 0, are_all_lit = true
  for number, draw in wiring.draws {
    invariant total == range_list(0, number).sum(each => share_at_full(each, head, wiring, rig))
    invariant if are_all_lit {
      every each in 0..number {
        is_lit.get(each) == true or not wiring.tree.feeds(head, wiring.draws[each].at)
      }
    }

    if not wiring.tree.reaches(head, draw.at) { continue }
    total += rig.tables.fixture_types[rig.fixtures[number].kind].current(wiring.feed(draw.at), 100)
    are_all_lit = are_all_lit and is_lit[number]
  }

  if are_all_lit { none } else { total }
}

// Whether the circuit at `head` may go to this outlet.
pub fn FocusLoads.allow(self, wiring: Wiring, head: PartId, outlet: PartId) -> Bool {
  claim every rig: Rig {
    if result and @are_of(wiring, rig) { could_be_focused(head, outlet, wiring, rig) }
  }

  load = @at_full[head] else return true
  tree = wiring.tree
  tree.route(outlet)
    .all(part => tree.reaches(part, head) or load <= tree.parts[part].weakest().milliamps)
}
