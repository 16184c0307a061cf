// Puts the moves that the search finds in the paperwork's terms.
import ./loads { PartLoad, add_upstream }
import ./moves { Effect, Move }
import ./paperwork { Rig }
import ./phase { Phase }
import ./plan { Plan }
import ./search { Found }
import ./units { DropLimit }
import ./wiring { Wiring }

// `part` is the cable or the fixture whose plug moves.
pub data Replug { part: Text, from: Text, to: Text }

pub data Eased { part: Text, phase: Phase }

pub data Suggestion {
  replugs: List<Replug>,  // There are two in a swap, and both have to be made.
  stays_at_box: Bool,     // If not, the crew has to see whether the cable reaches.
  eases: List<Eased>,     // The overloads that it lowers in at least one cue.
}

pub fn suggest(wiring: Wiring, drop_limit: DropLimit) -> List<Suggestion> {
  loads = add_upstream(wiring.tree, wiring.draws, wiring.cue_count)
  found = search.best_plan(wiring, loads, drop_limit)
  found.plan.moves.map(move => describe(wiring, loads, found, move))
}

fn describe(wiring: Wiring, loads: [PartLoad], found: Found, move: Move) -> Suggestion {
  (from, to) = (wiring.name(move.from), wiring.name(move.to))
  circuits = found.patch.circuits
  var replugs: List<Replug> = [Replug { part: wiring.name(circuits[move.circuit].head), from, to }]
  if move.partner is some(partner) {
    replugs.push(Replug { part: wiring.name(circuits[partner].head), from: to, to: from })
  }

  eases = move.effects(wiring.tree)
    .filter(effect => eases_overload(found.plan, loads, move, effect))
    .map(effect => Eased { part: wiring.name(effect.part), phase: effect.phase })
  Suggestion { replugs, stays_at_box: search.reach(wiring, move) is :same_box, eases }
}

fn eases_overload(plan: Plan, loads: [PartLoad], move: Move, effect: Effect) -> Bool {
  limit = plan.tree.parts[effect.part].weakest().milliamps
  for cue, current in loads[effect.part].on(effect.phase) {
    if current > limit and effect.direction * move.current(plan.circuits, cue) < 0 { return true }
  }

  false
}

// Returns the rig as it would be after these suggestions, which have to come from its own verdict.
pub fn apply(take rig: Rig, chosen: [Suggestion]) -> Rig {
  sources = Map.of(chosen.flat_map(each => each.replugs), replug => (replug.part, replug.to))
  for edit cable in rig.cables {
    if sources.get(cable.name) is some(source) { cable.from = source }
  }

  for edit fixture in rig.fixtures {
    if sources.get(fixture.name) is some(source) { fixture.from = source }
  }

  rig
}
