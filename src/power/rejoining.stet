// Puts a split run back together wherever the whole of it could go in place of a piece.
part of search

// A whole run frees the sockets of its other pieces, so the search goes on after any is rejoined.
fn Search.plan_with_splits(self, runs: Division, pieces: Division) -> Found {
  proved require pieces.divides(@wiring)
  claim @may_return(result)

  var found = @plan_for(pieces)
  loop {
    opened_before = found.division.opened.size
    for run in runs.circuits {
      if @with_run_whole(found, run) is some(rejoined) { found = rejoined }
    }

    if found.division.opened.size == opened_before { return found }

    found = @with_more_moves(found)
    found = @chosen_again(found)
  }
}

// Keeps the plan's moves, and adds any others that help.
fn Search.with_more_moves(self, take found: Found) -> Found {
  proved require @may_return(found)
  claim @may_return(result)

  offered = @survey.possible_moves(@wiring, found.division, found.division.outlets)
  @fill_plan(found.division, found.plan.moves, offered)
}

// Choosing among the same moves again puts them in order, and drops any that no longer help.
fn Search.chosen_again(self, take found: Found) -> Found {
  proved require @may_return(found)
  claim @may_return(result)

  @fill_plan(found.division, [], found.plan.moves)
}

// Returns the plan with the whole run sent to the socket of one of its pieces, if that's safe
// beside the other moves, and does as much good.
fn Search.with_run_whole(self, found: Found, run: Circuit) -> Found? {
  proved require @may_return(found)
  claim if result is some(rejoined) { @may_return(rejoined) }

  sockets = sockets_of_pieces(found.plan, run.head)
  if not sockets.any(socket => @is_worth_trying(found, run, socket)) { return none }

  division =
    circuits.divide(@wiring, @loads, found.division.opened.filter(head => head != run.head))
  number = division.circuit_of[run.head] else panic("a run that isn't opened is a circuit")
  others = found.plan.moves.filter_map(move => @renumbered(move, found.division, division))
  instead = @survey.possible_moves(@wiring, division, sockets + [run.draw.at])
    .filter(move => move.touches(number))
  rejoined = @fill_plan(division, others, instead)
  if rejoined.left.total() <= found.left.total() { rejoined } else { none }
}

// Trying a run whole takes a new plan, so this rules out the usual failures first.
fn Search.is_worth_trying(self, found: Found, run: Circuit, socket: PartId) -> Bool {
  not @wiring.tree.route(socket).any(part => @would_overload(run, part))
    and @could_do_as_much_good(found, run, socket)
}

// Whether the run alone, in some cue, is more than the part's limit and more than it carries now.
// No plan could then put the run on that part.
fn Search.would_overload(self, run: Circuit, part: PartId) -> Bool {
  limit = @wiring.tree.parts[part].weakest().milliamps
  for cue, current in run.draw.currents {
    if current > limit and Phase.all.all(phase => current > @loads[part].on(phase)[cue]) {
      return true
    }
  }

  false
}

// Rejoining a run brings back the overload that splitting it removed from its own parts. To make up
// for that, it can at best remove what's left on the way to its old socket and its new one.
fn Search.could_do_as_much_good(self, found: Found, run: Circuit, socket: PartId) -> Bool {
  tree = @wiring.tree
  brought_back = @excess.total_within(tree, run.head) - found.left.total_within(tree, run.head)
  brought_back <= found.left.total_on_the_way_to(tree, [run.draw.at, socket])
}

fn sockets_of_pieces(plan: Plan, run: PartId) -> List<PartId> {
  var sockets = List<PartId>()
  for move in plan.moves {
    if plan.tree.reaches(run, move.from) { sockets.push(move.to) }
    if move.partner is not none and plan.tree.reaches(run, move.to) { sockets.push(move.from) }
  }

  sockets
}

// The same move among another division's circuits, or none if either end is now inside one of them.
fn Search.renumbered(self, move: Move, earlier: Division, division: Division) -> Move? {
  claim if result is some(same) and @may_offer(move, earlier) { @may_offer(same, division) }

  if division.circuit_of[move.from] is not none or division.circuit_of[move.to] is not none {
    return none
  }

  Move {
    ..move,
    circuit: division.number_of(earlier.circuits[move.circuit]),
    partner: move.partner.map(partner => division.number_of(earlier.circuits[partner])),
  }
}
