// A fixture that no cue lights is counted at idle, but the crew may still bring it up, as at a focus
// call. So a move has to leave its circuit on parts that could carry it at full.
import ./paperwork { Rig }
import ./wiring { Wiring }

spec fn feeds_never_lit(head: Int, wiring: Wiring, rig: Rig) -> Bool {
  any number, draw in wiring.draws {
    wiring.tree.feeds(head, draw.at)
      and rig.fixtures.get(number) is some(fixture)
      and every cue in 0..rig.show.cues.size + 1 { rig.show.level(fixture.channel, cue) == 0 }
  }
}

// What the rig's fixture of this number would draw through `head` at full, on each of its phases.
spec fn share_at_full(number: Int, head: Int, wiring: Wiring, rig: Rig) -> Int {
  draw = wiring.draws.get(number) else return 0
  fixture = rig.fixtures.get(number) else return 0
  kind = rig.tables.fixture_types.get(fixture.kind) else return 0
  if not wiring.tree.feeds(head, draw.at) { return 0 }
  kind.exact_current(wiring.tree.parts[draw.at].phases.count, wiring.phase_volts[draw.at], 100)
}

spec fn load_at_full(head: Int, wiring: Wiring, rig: Rig) -> Int {
  range_list(0, wiring.draws.size).sum(number => share_at_full(number, head, wiring, rig))
}

// Whether the circuit at `head` has no never-lit fixture, or each part that it would gain at this
// outlet could carry it alone, with all of its fixtures at full.
pub spec fn could_be_focused(head: Int, outlet: Int, wiring: Wiring, rig: Rig) -> Bool {
  opaque

  not feeds_never_lit(head, wiring, rig) or every id, part in wiring.tree.parts {
    if wiring.tree.feeds(id, outlet) and not wiring.tree.feeds(id, head) {
      every rating in part.ratings { load_at_full(head, wiring, rig) <= rating.milliamps }
    }
  }
}
