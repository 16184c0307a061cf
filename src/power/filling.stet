// Fills a plan greedily, with the best move that's still safe each time.
part of search

// A plan that's being filled, with all that has to be kept in step with its moves.
type Draft { plan: Plan, guard: DropGuard, left: Excess, plugs: List<Int> }

fn Search.new_draft(self, division: Division) -> Draft {
  Draft {
    plan: Plan.new(@wiring.tree, division.circuits.map(circuit => circuit.draw), @wiring.cue_count),
    guard: DropGuard.new(@wiring, @loads, division.circuits, @rig.tables.max_drop_percent),
    left: @excess,
    plugs: @survey.plugs,
  }
}

fn Draft.add(edit self, move: Move) {
  @guard.watch(move)
  @plan.add(move)
  @left.relieve(@plan, move)

  // The socket that it leaves stays taken, since the crew may skip this move.
  if move.partner is none { @plugs[move.to] += 1 }
}

// Starts with the settled moves, which have to be safe together, and adds those offered that help.
fn Search.fill_plan(self, take division: Division, settled: [Move], offered: [Move]) -> Found {
  proved require division.divides(@wiring),
    every move in settled { @may_offer(move, division) },
    every move in offered { @may_offer(move, division) }
  claim @may_return(result)

  var draft = @new_draft(division)
  for move in settled { draft.add(move) }

  var queue = Heap<Candidate>()
  for move in offered {
    relief = draft.left.relief(draft.plan, move)
    if relief > 0 {
      queue.push(Candidate { move, reach: reach(@wiring, move), relief }, is_better)
    }
  }

  // As the plan grows, a refused move never becomes safe, and no move's relief grows. So a relief
  // is worked out again only when its move comes to the front.
  while queue.pop(is_better) is some(best) {
    invariant every each in queue.items() { @may_offer(each.move, division) }

    move = best.move
    if move.partner is none and not has_free_socket(@wiring, draft.plugs, move.to) { continue }
    if not draft.plan.allows(move) { continue }

    relief = draft.left.relief(draft.plan, move)
    if relief < best.relief {
      if relief > 0 { queue.push(Candidate { ..best, relief }, is_better) }
    } else if draft.guard.allows(@wiring, draft.plan, move) {
      draft.add(move)
    }
  }

  Found { division, plan: draft.plan, left: draft.left }
}
