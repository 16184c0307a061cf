// Puts the moves that the search finds in the paperwork's terms.
import ./circuits { Division }
import ./loads { PartLoad, add_upstream }
import ./moves { Effect, Move }
import ./paperwork { Cable, Fixture, Rig }
import ./phase { Phase }
import ./plan { Plan }
import ./ranges { Span }
import ./ranking { reach }
import ./repatches { Repatch, covers }
import ./safety { allow_for_focus, go_to_live_sockets, keep_their_dimming }
import ./search { Found }
import ./tree { Tree }
import ./wiring { Wiring }

// `part` is the cable or the fixture whose plug moves.
pub data Replug { part: Text, from: Text, to: Text }

pub data Eased { part: Text, phase: Phase }

pub data Suggestion {
  replugs: List<Replug>,        // There are two in a swap, and both have to be made.
  patches: List<Repatch> = [],  // One for each dimmer that newly feeds a fixture.
  stays_at_box: Bool,           // If not, the crew has to see whether the cable reaches.
  eases: List<Eased>,           // The overloads that it lowers in at least one checked cue.
}

pub spec fn Replug.names(self, part: Int, from: Int, to: Int, tree: Tree) -> Bool {
  tree.parts.get(part)?.name == @part
    and tree.parts.get(from)?.name == @from
    and tree.parts.get(to)?.name == @to
}

// Whether the suggestion tells the crew to make just this move.
pub spec fn Suggestion.names(self, move: Move, division: Division, tree: Tree) -> Bool {
  opaque

  circuit = division.circuits.get(move.circuit) else return false
  first = @replugs.first() else return false
  if not first.names(circuit.head, move.from, move.to, tree) { return false }
  number = move.partner else return @replugs.size == 1
  partner = division.circuits.get(number) else return false
  @replugs.size == 2 and @replugs[1].names(partner.head, move.to, move.from, tree)
}

// Whether these are the moves of a plan for this rig.
pub spec fn are_planned(moves: [Suggestion], found: Found, wiring: Wiring) -> Bool {
  opaque

  found.is_for(wiring)
    and moves.size == found.plan.moves.size
    and every i, move in moves { move.names(found.plan.moves[i], found.division, wiring.tree) }
}

// Whether there's a patch for each dimmer that the move brings a fixture to, and no other.
pub spec fn Suggestion.has_its_patches(self, wiring: Wiring, fixtures: [Fixture]) -> Bool {
  opaque

  every replug in @replugs {
    any head, part in wiring.tree.parts {
      any to, outlet in wiring.tree.parts {
        part.name == replug.part and outlet.name == replug.to and covers(@patches, head, to, wiring)
      }
    }
  }
    and every patch in @patches {
      any replug in @replugs {
        any head, part in wiring.tree.parts {
          any to, outlet in wiring.tree.parts {
            part.name == replug.part
              and outlet.name == replug.to
              and patch.is_for(head, to, wiring, fixtures)
          }
        }
      }
    }
}

pub fn suggest(wiring: Wiring, rig: Rig) -> List<Suggestion> {
  claim any found: Found { are_planned(result, found, wiring) }
  claim go_to_live_sockets(result, wiring, rig.tables)
  claim keep_their_dimming(result, wiring.tree)
  claim allow_for_focus(result, wiring, rig)
  claim every move in result { move.has_its_patches(wiring, rig.fixtures) }

  loads = add_upstream(wiring.tree, wiring.draws, wiring.cue_count)
  found = search.best_plan(wiring, loads, rig)
  found.plan.moves.map(move => describe(wiring, rig.fixtures, loads, found, move))
}

fn describe(
  wiring: Wiring,
  fixtures: [Fixture],
  loads: [PartLoad],
  found: Found,
  move: Move,
) -> Suggestion {
  claim result.names(move, found.division, wiring.tree)
  claim result.has_its_patches(wiring, fixtures)

  (from, to) = (wiring.name(move.from), wiring.name(move.to))
  circuits = found.division.circuits
  var replugs: List<Replug> = [Replug { part: wiring.name(circuits[move.circuit].head), from, to }]
  var patches = repatches.needed(wiring, fixtures, circuits[move.circuit].head, move.to)
  if move.partner is some(partner) {
    replugs.push(Replug { part: wiring.name(circuits[partner].head), from: to, to: from })
    patches += repatches.needed(wiring, fixtures, circuits[partner].head, move.from)
  }

  eases = move.effects(wiring.tree)
    .filter(effect => eases_overload(found.plan, loads, wiring.checked, move, effect))
    .map(effect => Eased { part: wiring.name(effect.part), phase: effect.phase })
  Suggestion { replugs, patches, stays_at_box: reach(wiring, move) is :same_box, eases }
}

fn eases_overload(
  plan: Plan,
  loads: [PartLoad],
  checked: Span,
  move: Move,
  effect: Effect,
) -> Bool {
  limit = plan.tree.parts[effect.part].weakest().milliamps
  for cue, current in loads[effect.part].on(effect.phase) {
    if not checked.has(cue) { continue }
    if current > limit and effect.direction * move.current(plan.circuits, cue) < 0 { return true }
  }

  false
}

// Whether a part that was plugged into `from` ends up at `to`, once these suggestions are followed.
pub spec fn ends_up(part: Str, from: Str, to: Str, chosen: [Suggestion]) -> Bool {
  opaque

  (any move in chosen {
    any replug in move.replugs { replug.part == part and replug.to == to }
  })
    or (to == from and every move in chosen {
      every replug in move.replugs { replug.part != part }
    })
}

// Whether `moved` is the rig with these plugs moved, and nothing else changed.
pub spec fn is_replugged(moved: Rig, rig: Rig, chosen: [Suggestion]) -> Bool {
  identical(moved, Rig { ..rig, cables: moved.cables, fixtures: moved.fixtures })
    and moved.cables.size == rig.cables.size
    and moved.fixtures.size == rig.fixtures.size
    and every i, cable in rig.cables {
      to = moved.cables[i].from
      moved.cables[i] == Cable { ..cable, from: to } and ends_up(cable.name, cable.from, to, chosen)
    }
    and every i, fixture in rig.fixtures {
      to = moved.fixtures[i].from
      moved.fixtures[i] == Fixture { ..fixture, from: to }
        and ends_up(fixture.name, fixture.from, to, chosen)
    }
}

// Returns the rig as it would be after these suggestions, which have to come from its own verdict.
pub fn apply(rig: Rig, chosen: [Suggestion]) -> Rig {
  claim is_replugged(result, rig, chosen)

  sources = new_sources(chosen)
  Rig {
    ..rig,
    cables: rig.cables.map(cable => Cable {
      ..cable,
      from: sources.get(cable.name) else cable.from,
    }),
    fixtures: rig.fixtures.map(fixture => Fixture {
      ..fixture,
      from: sources.get(fixture.name) else fixture.from,
    }),
  }
}

fn new_sources(chosen: [Suggestion]) -> Map<Text, Text> {
  claim every part: Text {
    every from: Text { ends_up(part, from, result.get(part) else from, chosen) }
  }

  Map.of(chosen.flat_map(each => each.replugs), replug => (replug.part, replug.to))
}
