// Looks for moves that ease overloads. It's greedy, so it may miss a cure that exists, and it's the
// Plan that decides what's safe.
part rejoining

import ./circuits { Circuit, Patch }
import ./drop_guard { DropGuard }
import ./excess { Excess }
import ./loads { PartLoad, is_total }
import ./moves { Move }
import ./paperwork { Rig }
import ./phase { Phase }
import ./plan { Plan }
import ./ranking { Candidate, is_better, reach }
import ./survey { Survey, has_free_socket, is_possible, is_to_safe_sockets }
import ./tree { PartId }
import ./wiring { Wiring }

// The plan's circuits are the patch's. `left` has the overloads that it doesn't remove.
pub data Found { patch: Patch, plan: Plan, left: Excess }

// Whether the plan is about this rig's own circuits, and sends each to an outlet that matches it.
pub spec fn Found.is_for(self, wiring: Wiring) -> Bool {
  @patch.divides(wiring) and is_plan_for(@plan, wiring, @patch)
}

pub spec fn is_plan_for(plan: Plan, wiring: Wiring, patch: Patch) -> Bool {
  plan.tree == wiring.tree
    and plan.cue_count == wiring.cue_count
    and plan.circuits == patch.circuits.map(circuit => circuit.draw)
    and every move in plan.moves { is_possible(move, wiring, patch) }
}

// What stays the same however the rig is divided.
type Search {
  wiring: read Wiring,
  loads: [PartLoad],
  rig: read Rig,
  survey: Survey,
  excess: Excess,
}
  claim is_total(@loads, @wiring.tree, @wiring.draws, @wiring.cue_count)
  claim @survey.is_of(@wiring, @rig)

spec fn Search.may_offer(self, move: Move, patch: Patch) -> Bool {
  is_possible(move, @wiring, patch) and is_to_safe_sockets(move, @wiring, patch, @rig)
}

spec fn Search.may_return(self, found: Found) -> Bool {
  found.is_for(@wiring) and every move in found.plan.moves { @may_offer(move, found.patch) }
}

// Runs are split into branches only if that does more good than moving them whole.
pub fn best_plan(wiring: Wiring, loads: [PartLoad], rig: Rig) -> Found {
  proved require is_total(loads, wiring.tree, wiring.draws, wiring.cue_count)
  claim result.is_for(wiring)
  claim every move in result.plan.moves { is_to_safe_sockets(move, wiring, result.patch, rig) }

  runs = circuits.divide(wiring, loads, :whole_runs)
  sound_runs = circuits.sound_runs(wiring, loads, runs)
  survey = Survey.new(wiring, rig, sound_runs)
  search = Search { wiring, loads, rig, survey, excess: Excess.new(wiring, loads) }
  var best = search.plan_for(runs), tried: List<List<PartId>> = [runs.outlets]

  // A sound run can either move, or stay put to offer its spare cable, so both are tried.
  for kept_whole in [List<PartId>(), sound_runs] {
    if best.left.total() == 0 { break }
    branches = circuits.divide(wiring, loads, :branches, kept_whole)
    if tried.has(branches.outlets) { continue }
    tried.push(branches.outlets)
    split = search.plan_with_splits(runs, branches)
    if split.left.total() < best.left.total() { best = split }
  }

  best
}

fn Search.plan_for(self, patch: Patch, settled: [Move] = []) -> Found {
  proved require patch.divides(@wiring), every move in settled { @may_offer(move, patch) }
  claim @may_return(result)

  @fill_plan(patch, settled, @survey.possible_moves(@wiring, patch, patch.outlets))
}

// Starts with the settled moves, which have to be safe together, and adds those offered that help.
fn Search.fill_plan(self, take patch: Patch, settled: [Move], offered: [Move]) -> Found {
  proved require patch.divides(@wiring),
    every move in settled { @may_offer(move, patch) },
    every move in offered { @may_offer(move, patch) }
  claim @may_return(result)

  wiring = @wiring
  var plan = Plan.new(wiring.tree, patch.circuits.map(circuit => circuit.draw), wiring.cue_count)
  var guard = DropGuard.new(wiring, @loads, patch.circuits, @rig.tables.max_drop_percent)
  var excess = @excess, plugs = @survey.plugs
  for move in settled {
    guard.watch(move)
    plan.add(move)
    excess.relieve(plan, move)
    if move.partner is none { plugs[move.to] += 1 }
  }

  var queue = Heap<Candidate>()
  for move in offered {
    relief = excess.relief(plan, move)
    if relief > 0 {
      queue.push(Candidate { move, reach: reach(wiring, move), relief }, is_better)
    }
  }

  // As the plan grows, a refused move never becomes safe, and no move's relief grows. So a relief
  // is worked out again only when its move comes to the front.
  while queue.pop(is_better) is some(best) {
    invariant every each in queue.items() { @may_offer(each.move, patch) }

    move = best.move
    if move.partner is none and not has_free_socket(wiring, plugs, move.to) { continue }
    if not plan.allows(move) { continue }

    relief = excess.relief(plan, move)
    if relief < best.relief {
      if relief > 0 { queue.push(Candidate { ..best, relief }, is_better) }
    } else if guard.admit(wiring, plan, move) {
      plan.add(move)
      excess.relieve(plan, move)

      // The socket that it leaves stays taken, since the crew may skip this move.
      if move.partner is none { plugs[move.to] += 1 }
    }
  }

  Found { patch, plan, left: excess }
}
