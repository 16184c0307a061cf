// A set of moves that's safe whichever of them the crew chooses to make.
//
// The plan counts all the current that its moves add, and none that they take away, so no move
// relies on another.
import ./loads { Currents, Draw, PartLoad, add_upstream, is_complete, load }
import ./moves { Move, after, are_independent, changes_add_up, circuits_go_where_sent }
import ./own_dimmer
import ./phase { Phase }
import ./tree { PartId, Tree }

// `ceilings` is the most that each part could carry under any choice of the moves.
pub type Plan {
  pub readonly tree: Tree,
  pub readonly circuits: List<Draw>,
  pub readonly cue_count: Size,
  pub readonly moves: List<Move>,
  ceilings: List<PartLoad>,
}
  claim are_independent(@moves) and every move in @moves { move.starts_from(@circuits) }
  // No move takes a circuit to a dimmer that has another, or that another move could give one.
  claim every move in @moves { move.keeps_dimmers_apart(@tree, @circuits) }
  claim every i in 0..@moves.size {
    every j in 0..i { not @tree.are_on_one_dimmer(@moves[i].to, @moves[j].to) }
  }
  claim is_complete(@ceilings, @tree, @cue_count) and every part in 0..@tree.parts.size {
    every phase: Phase {
      every cue in 0..@cue_count {
        @ceilings[part].on(phase)[cue]
          == load(@tree, @circuits, part, phase, cue)
            + rises(@moves, @tree, @circuits, part, phase, cue)
      }
    }
  }
  // Wherever a move adds current, there's room for all that the moves add.
  claim every id, part in @tree.parts {
    every phase: Phase {
      every cue in 0..@cue_count {
        every rating in part.ratings {
          @ceilings[id].on(phase)[cue]
            <= max(rating.milliamps, load(@tree, @circuits, id, phase, cue))
        }
      }
    }
  }

spec fn rises(
  moves: [Move],
  tree: Tree,
  circuits: [Draw],
  part: Int,
  phase: Phase,
  cue: Int,
) -> Int {
  moves.sum(move => max(move.change(tree, circuits, part, phase, cue), 0))
}

pub fn Plan.new(take tree: Tree, take circuits: List<Draw>, cue_count: Size) -> Plan {
  ceilings = add_upstream(tree, circuits, cue_count)
  Plan { tree, circuits, cue_count, moves: [], ceilings }
}

// What one of the ceilings would become if this move were added.
pub fn Plan.ceiling_with(self, move: Move, part: PartId, phase: Phase) -> Currents {
  require part < @tree.parts.size
  claim result.size == @cue_count
  claim every cue in 0..@cue_count {
    result[cue]
      == @ceilings[part].on(phase)[cue] + max(move.change(@tree, @circuits, part, phase, cue), 0)
  }

  direction = move.direction(@tree, part, phase)
  ceiling = @ceilings[part].on(phase)
  if direction == 0 { return ceiling }
  List.filled_by(@cue_count, cue => ceiling[cue] + max(direction * move.current(@circuits, cue), 0))
}

// Whether the move's circuits are still unmoved, every part has room for what it adds, and no
// dimmer would be shared.
pub fn Plan.allows(self, move: Move) -> Bool {
  claim if result { move.keeps_dimmers_apart(@tree, @circuits) }
  claim if result {
    every part in 0..@tree.parts.size {
      every phase: Phase { @is_room_for(move, part, phase) }
    }
  }

  move.starts_from(@circuits)
    and not @moves.any(earlier => move.clashes_with(earlier))
    and move.parts(@tree).all(part => Phase.all.all(phase => @has_room(move, part, phase)))
    and own_dimmer.goes_to_vacant_dimmers(move, @moves, @tree, @circuits)
}

spec fn Plan.is_room_for(self, move: Move, part: Int, phase: Phase) -> Bool {
  rated = @tree.parts.get(part) else return false
  every cue in 0..@cue_count {
    rise = move.change(@tree, @circuits, part, phase, cue)
    rise <= 0
      or every rating in rated.ratings { @ceilings[part].on(phase)[cue] + rise <= rating.milliamps }
  }
}

fn Plan.has_room(self, move: Move, part: PartId, phase: Phase) -> Bool {
  require part < @tree.parts.size
  claim if result { @is_room_for(move, part, phase) }

  direction = move.direction(@tree, part, phase)
  if direction == 0 { return true }
  limit = @tree.parts[part].weakest().milliamps
  for cue, ceiling in @ceilings[part].on(phase) {
    rise = direction * move.current(@circuits, cue)
    if rise > 0 and ceiling + rise > limit { return false }
  }

  true
}

pub fn Plan.add(edit self, move: Move) {
  require @allows(move)
  claim @moves == old @moves + [move]
  claim @tree == old @tree and @circuits == old @circuits and @cue_count == old @cue_count

  parts = move.parts(@tree)
  raised = parts.map(part => PartLoad {
    a: @ceiling_with(move, part, :a),
    b: @ceiling_with(move, part, :b),
    c: @ceiling_with(move, part, :c),
  })

  for done, part in parts {
    invariant @ceilings.size == @tree.parts.size and every id in 0..@tree.parts.size {
      every phase: Phase {
        @ceilings[id].on(phase).size == @cue_count and every cue in 0..@cue_count {
          @ceilings[id].on(phase)[cue]
            == (old @ceilings)[id].on(phase)[cue]
              + if parts[..done].has(id) {
                max(move.change(@tree, @circuits, id, phase, cue), 0)
              } else {
                0
              }
        }
      }
    }

    @ceilings[part] = raised[done]
  }

  @moves.push(move)
}

// Make any of a plan's moves, in any order. Then in every cue, each phase of each part is within
// all of its ratings, or carries no more than it did.
pub proof fn any_choice_is_safe(plan: Plan, chosen: [Move], part: PartId, phase: Phase, cue: Size) {
  require every move in chosen { plan.moves.has(move) }, has_no_repeats(chosen)
  require part < plan.tree.parts.size, cue < plan.cue_count
  claim every rating in plan.tree.parts[part].ratings {
    load(plan.tree, after(plan.circuits, chosen), part, phase, cue)
      <= max(rating.milliamps, load(plan.tree, plan.circuits, part, phase, cue))
  }

  changes_add_up(plan.tree, plan.circuits, chosen, part, phase, cue)
  some_add_no_more_than_all(
    chosen,
    plan.moves,
    move => move.change(plan.tree, plan.circuits, part, phase, cue),
  )
}

// Make any of a plan's moves, in any order. Then no circuit that moved shares a dimmer.
pub proof fn any_choice_keeps_dimmers_apart(plan: Plan, chosen: [Move], moved: Size, other: Size) {
  require every move in chosen { plan.moves.has(move) }, has_no_repeats(chosen)
  require any move in chosen { move.touches(moved) }, other != moved, other < plan.circuits.size

  spec circuits = after(plan.circuits, chosen)
  claim not plan.tree.are_on_one_dimmer(circuits[moved].at, circuits[other].at)

  circuits_go_where_sent(plan.circuits, chosen)
}

pub spec fn has_no_repeats(moves: [Move]) -> Bool {
  every i in 0..moves.size {
    every j in 0..i { moves[i] != moves[j] }
  }
}

proof fn some_add_no_more_than_all(chosen: [Move], all: [Move], change: fn(Move) -> Int) {
  require every move in chosen { all.has(move) }, has_no_repeats(chosen)
  claim chosen.sum(change) <= all.sum(move => max(change(move), 0))

  if chosen.last() is some(last) and all.find(last) is some(at) {
    some_add_no_more_than_all(chosen[..chosen.size - 1], all.without(at), change)
  }
}
