// What moving circuits does to the loads. Here a circuit is just a Draw at the part it's plugged
// into.
import ./loads { Draw, load }
import ./phase { Phase }
import ./tree { Milliamps, PartId, Tree }

// Plugs a circuit in somewhere else. In a swap, `partner` is the circuit that goes the other way.
pub data Move { circuit: Size, from: PartId, to: PartId, partner: Size? = none }

pub fn Move.touches(self, circuit: Int) -> Bool {
  circuit == @circuit or (@partner is some(partner) and circuit == partner)
}

pub fn Move.clashes_with(self, other: Move) -> Bool {
  other.touches(@circuit) or (@partner is some(partner) and other.touches(partner))
}

// Whether the move's circuits are where it expects them.
pub fn Move.starts_from(self, circuits: [Draw]) -> Bool {
  @from != @to
    and circuits.get(@circuit)?.at == @from
    and if @partner is some(partner) { circuits.get(partner)?.at == @to } else { true }
}

// The current that goes from `from` to `to` in a cue. It's negative if a partner brings more back.
pub fn Move.current(self, circuits: [Draw], cue: Size) -> Milliamps {
  claim result == @exact_current(circuits, cue)

  returning = if @partner is some(partner) { circuits[partner].currents[cue] } else { 0 }
  circuits[@circuit].currents[cue] - returning
}

// Returns 1 if this phase of a part gains the move's current, -1 if it loses it, and otherwise 0.
// The search asks this of each part on each possible move's routes, so it mustn't walk the tree.
pub fn Move.direction(self, tree: Tree, part: PartId, phase: Phase) -> Int {
  gains = tree.conducts(part, phase, @to)
  loses = tree.conducts(part, phase, @from)
  if gains == loses { 0 } else if gains { 1 } else { -1 }
}

// Lists the parts whose load the move could change, each once.
pub fn Move.parts(self, tree: Tree) -> List<PartId> {
  claim every part: PartId {
    result.has(part) == (tree.feeds(part, @from) or tree.feeds(part, @to))
  }

  tree.route(@from) + tree.route(@to).filter(part => not tree.reaches(part, @from))
}

// A phase of a part whose load a move changes.
pub data Effect { part: PartId, phase: Phase, direction: Int }

pub fn Move.effects(self, tree: Tree) -> List<Effect> {
  var effects = List<Effect>()
  for part in @parts(tree) {
    for phase in Phase.all {
      direction = @direction(tree, part, phase)
      if direction != 0 { effects.push(Effect { part, phase, direction }) }
    }
  }

  effects
}

spec fn drawn(circuits: [Draw], circuit: Int, cue: Int) -> Int {
  if circuits.get(circuit) is some(draw) { draw.in_cue(cue) } else { 0 }
}

pub spec fn Move.exact_current(self, circuits: [Draw], cue: Int) -> Int {
  drawn(circuits, @circuit, cue)
    - if @partner is some(partner) { drawn(circuits, partner, cue) } else { 0 }
}

// How much the move adds to a load.
pub spec fn Move.change(
  self,
  tree: Tree,
  circuits: [Draw],
  part: Int,
  phase: Phase,
  cue: Int,
) -> Int {
  current = @exact_current(circuits, cue)
  (if tree.carries(part, phase, @to) { current } else { 0 })
    - (if tree.carries(part, phase, @from) { current } else { 0 })
}

// Whether the move, if it's the only one made, leaves neither of its circuits sharing a dimmer.
pub spec fn Move.keeps_dimmers_apart(self, tree: Tree, circuits: [Draw]) -> Bool {
  is_swap = @partner is not none
  not (is_swap and tree.are_on_one_dimmer(@to, @from)) and every number, other in circuits {
    if not @touches(number) {
      not tree.are_on_one_dimmer(@to, other.at)
        and not (is_swap and tree.are_on_one_dimmer(@from, other.at))
    }
  }
}

spec fn plugged(circuits: [Draw], circuit: Int, at: PartId) -> [Draw] {
  draw = circuits.get(circuit) else return circuits
  circuits.with_item_at(circuit, Draw { ..draw, at })
}

// The circuits once these moves have been made, one after another.
pub spec fn after(circuits: [Draw], moves: [Move]) -> [Draw] {
  last = moves.last() else return circuits
  moved = plugged(after(circuits, moves[..moves.size - 1]), last.circuit, last.to)
  if last.partner is some(partner) { plugged(moved, partner, last.from) } else { moved }
}

pub spec fn are_independent(moves: [Move]) -> Bool {
  every i in 0..moves.size {
    every j in 0..i { not moves[i].clashes_with(moves[j]) }
  }
}

// Moves that share no circuit each change a load by what they would alone.
pub proof fn changes_add_up(
  tree: Tree,
  circuits: List<Draw>,
  moves: [Move],
  part: Int,
  phase: Phase,
  cue: Int,
) {
  require are_independent(moves), every move in moves { move.starts_from(circuits) }
  claim after(circuits, moves).size == circuits.size
  claim every i, draw in circuits {
    after(circuits, moves)[i] == draw or any move in moves { move.touches(i) }
  }

  claim load(tree, after(circuits, moves), part, phase, cue)
    == load(tree, circuits, part, phase, cue)
      + moves.sum(move => move.change(tree, circuits, part, phase, cue))

  if moves.size > 0 {
    changes_add_up(tree, circuits, moves[..moves.size - 1], part, phase, cue)
  }
}

pub proof fn circuits_go_where_sent(circuits: List<Draw>, moves: [Move]) {
  require are_independent(moves), every move in moves { move.starts_from(circuits) }

  spec moved = after(circuits, moves)

  claim moved.size == circuits.size
  claim every i, draw in circuits {
    moved[i] == draw or any move in moves { move.touches(i) }
  }

  claim every move in moves {
    moved[move.circuit].at == move.to
      and if move.partner is some(partner) { moved[partner].at == move.from }
  }

  if moves.size > 0 { circuits_go_where_sent(circuits, moves[..moves.size - 1]) }
}
