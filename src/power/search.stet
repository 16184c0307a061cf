// Looks for moves that ease overloads. It's greedy, so it may miss a cure that exists, and it's the
// Plan that decides what's safe.
//
// This file picks which divisions of the rig to search. For each, the Survey lists the possible
// moves, filling.stet chooses among them, and rejoining.stet undoes the splits that weren't needed.
part filling, rejoining

import ./circuits { Circuit, Division }
import ./drop_guard { DropGuard }
import ./excess { Excess }
import ./loads { PartLoad, is_total }
import ./moves { Move }
import ./paperwork { Rig }
import ./phase { Phase }
import ./plan { Plan }
import ./ranking { Candidate, is_better, reach }
import ./survey { Survey, has_free_socket, is_possible, is_to_safe_sockets }
import ./tree { PartId }
import ./wiring { Wiring }

// The plan's circuits are the division's. `left` has the overloads that it doesn't remove.
pub data Found { division: Division, plan: Plan, left: Excess }

// Whether the plan is about this rig's own circuits, and sends each to an outlet that matches it.
pub spec fn Found.is_for(self, wiring: Wiring) -> Bool {
  @division.divides(wiring) and is_plan_for(@plan, wiring, @division)
}

pub spec fn is_plan_for(plan: Plan, wiring: Wiring, division: Division) -> Bool {
  plan.tree == wiring.tree
    and plan.cue_count == wiring.cue_count
    and plan.circuits == division.circuits.map(circuit => circuit.draw)
    and every move in plan.moves { is_possible(move, wiring, division) }
}

// What stays the same however the rig is divided.
type Search {
  wiring: read Wiring,
  loads: [PartLoad],
  rig: read Rig,
  survey: Survey,
  excess: Excess,
}
  claim is_total(@loads, @wiring.tree, @wiring.draws, @wiring.cue_count)
  claim @survey.is_of(@wiring, @rig)

spec fn Search.may_offer(self, move: Move, division: Division) -> Bool {
  is_possible(move, @wiring, division) and is_to_safe_sockets(move, @wiring, division, @rig)
}

spec fn Search.may_return(self, found: Found) -> Bool {
  found.is_for(@wiring) and every move in found.plan.moves { @may_offer(move, found.division) }
}

// Runs are split only if that does more good than moving them whole.
pub fn best_plan(wiring: Wiring, loads: [PartLoad], rig: Rig) -> Found {
  proved require is_total(loads, wiring.tree, wiring.draws, wiring.cue_count)
  claim result.is_for(wiring)
  claim every move in result.plan.moves { is_to_safe_sockets(move, wiring, result.division, rig) }

  runs = circuits.divide(wiring, loads)
  sound_runs = circuits.sound_runs(wiring, loads, runs)
  survey = Survey.new(wiring, rig, sound_runs)
  search = Search { wiring, loads, rig, survey, excess: Excess.new(wiring, loads) }
  var best = search.plan_for(runs)
  for opened in ways_to_open(circuits.openable_runs(wiring, loads, runs), sound_runs) {
    if best.left.total() == 0 { break }
    split = search.plan_with_splits(runs, circuits.divide(wiring, loads, opened))
    if split.left.total() < best.left.total() { best = split }
  }

  best
}

// Lists the sets of runs that are worth opening, each once. A sound run can be opened to offer its
// spare cable, or stay whole so that it can move, so both are tried.
fn ways_to_open(openable: List<PartId>, sound_runs: [PartId]) -> List<List<PartId>> {
  if openable.is_empty() { return [] }
  unsound = openable.filter(run => not sound_runs.has(run))
  if unsound.is_empty() or unsound == openable { [openable] } else { [openable, unsound] }
}

fn Search.plan_for(self, division: Division) -> Found {
  proved require division.divides(@wiring)
  claim @may_return(result)

  @fill_plan(division, [], @survey.possible_moves(@wiring, division, division.outlets))
}
