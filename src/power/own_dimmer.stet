// The whole of the rule that a dimmed circuit moves only to a dimmer of its own. That takes:
//
// - a dimmer with one socket all the way down (`keeps_its_levels`),
// - no empty cable on it (`clear_of_empty_cables`), nor one that the move empties
//   (`empties_cable_beside`), and
// - no other circuit on it (`goes_to_vacant_dimmers`).
//
// The last depends on the other moves, so the Plan asks it. The Survey asks the rest.
import ./loads { Draw }
import ./moves { Move }
import ./tree { PartId, Tree }
import ./wiring { Wiring }

// A dimmed lamp would burn at full on plain power, and follow another's cues on a shared dimmer. So
// it needs a dimmer with one socket all the way down, and nothing else may go on a dimmer.
pub fn keeps_its_levels(wiring: Wiring, head: PartId, outlet: PartId) -> Bool {
  claim if result { wiring.tree.is_dimmed(head) == wiring.tree.is_dimmed(outlet) }

  is_dimmed = wiring.tree.route(head).any(part => wiring.tree.parts[part].is_dimmer)
  route = wiring.tree.route(outlet)
  dimmer = route.find_where(part => wiring.tree.parts[part].is_dimmer) else return not is_dimmed
  is_dimmed and route[..dimmer + 1].all(part => wiring.hardware[part].sockets?.count == 1)
}

// An empty cable takes up its dimmer like any other circuit. So of the outlets that stay put, this
// leaves out those that share a dimmer with an empty cable among them.
pub fn clear_of_empty_cables(wiring: Wiring, plugs: [Int], outlets: [PartId]) -> List<PartId> {
  claim every outlet in result { outlets.has(outlet) }

  empty = outlets.filter(part => wiring.hardware[part].kind is :cable and plugs[part] == 0)
  outlets.filter(
    outlet => wiring.tree.dimmers(outlet)
      .all(dimmer => empty.all(cable => cable == outlet or not wiring.tree.reaches(dimmer, cable)))
  )
}

// Whether moving a plug would leave an empty cable on one of the dimmers that it goes to.
pub fn empties_cable_beside(wiring: Wiring, plugs: [Int], from: PartId, to: PartId) -> Bool {
  wiring.hardware[from].kind is :cable
    and plugs[from] == 1
    and wiring.tree.dimmers(to).any(dimmer => wiring.tree.reaches(dimmer, from))
}

// Whether each of the move's circuits would be alone on every dimmer that it goes to. A circuit
// that an earlier move takes counts in both places, since the crew may skip that move.
pub fn goes_to_vacant_dimmers(move: Move, earlier: [Move], tree: Tree, circuits: [Draw]) -> Bool {
  claim if result { move.keeps_dimmers_apart(tree, circuits) }
  claim if result {
    every other in earlier { not tree.are_on_one_dimmer(move.to, other.to) }
  }

  tree.dimmers(move.to).all(dimmer => is_vacant_for(move, dimmer, earlier, tree, circuits))
    and (move.partner is none
      or tree.dimmers(move.from)
        .all(dimmer => is_vacant_for(move, dimmer, earlier, tree, circuits)))
}

fn is_vacant_for(
  move: Move,
  dimmer: PartId,
  earlier: [Move],
  tree: Tree,
  circuits: [Draw],
) -> Bool {
  claim if result {
    every number, circuit in circuits { move.touches(number) or not tree.feeds(dimmer, circuit.at) }
  }

  claim if result and move.partner is not none {
    not (tree.feeds(dimmer, move.to) and tree.feeds(dimmer, move.from))
  }

  claim if result {
    every other in earlier { not tree.feeds(dimmer, other.to) }
  }

  for number, circuit in circuits {
    if tree.reaches(dimmer, circuit.at) and not move.touches(number) { return false }
  }

  is_swap_within =
    move.partner is not none and tree.reaches(dimmer, move.to) and tree.reaches(dimmer, move.from)
  not is_swap_within and not earlier.any(other => tree.reaches(dimmer, other.to))
}
