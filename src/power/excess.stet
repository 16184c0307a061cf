// Keeps count of the overload that's left, which is how the search measures a move's good.
import ./loads { PartLoad }
import ./moves { Move }
import ./phase { Phase }
import ./plan { Plan }
import ./tree { Milliamps, PartId, Tree }
import ./wiring { Wiring }

// How far a part is over its limit in one cue.
data Overrun { cue: Size, milliamps: Milliamps }

// The overloads that are left in the checked cues once all of a plan's moves are made.
pub type Excess { overruns: Map<(PartId, Phase), List<Overrun>> }

pub fn Excess.new(wiring: Wiring, loads: [PartLoad]) -> Excess {
  var excess = Excess { overruns: Map() }
  for id, part in wiring.tree.parts {
    limit = part.weakest().milliamps
    for phase in Phase.all {
      for cue, current in loads[id].on(phase) {
        if current <= limit or not wiring.checked.has(cue) { continue }
        excess.overruns.get_or_insert((id, phase), [])
          .push(Overrun { cue, milliamps: current - limit })
      }
    }
  }

  excess
}

// The overload, added up over every part, phase and checked cue.
pub fn Excess.total(self) -> i128 { @total_at(_ => true) }

// The same, for just this part and all that it feeds.
pub fn Excess.total_within(self, tree: Tree, head: PartId) -> i128 {
  @total_at(part => tree.reaches(head, part))
}

// The same, for just these parts and all that feeds them.
pub fn Excess.total_on_the_way_to(self, tree: Tree, ends: [PartId]) -> i128 {
  @total_at(part => ends.any(end => tree.reaches(part, end)))
}

fn Excess.total_at(self, is_counted: fn(PartId) -> Bool) -> i128 {
  var total = i128(0)
  for (part, _), overruns in @overruns {
    if not is_counted(part) { continue }
    for overrun in overruns { total += overrun.milliamps }
  }

  total
}

fn Overrun.relief(self, plan: Plan, move: Move, direction: Int) -> Milliamps {
  min(@milliamps, max(-direction * move.current(plan.circuits, @cue), 0))
}

// How much of the overload the move would remove.
pub fn Excess.relief(self, plan: Plan, move: Move) -> i128 {
  var total = i128(0)
  for effect in move.effects(plan.tree) {
    overruns = @overruns.get((effect.part, effect.phase)) else continue
    for overrun in overruns { total += overrun.relief(plan, move, effect.direction) }
  }

  total
}

pub fn Excess.relieve(edit self, plan: Plan, move: Move) {
  for effect in move.effects(plan.tree) {
    edit overruns = @overruns.get((effect.part, effect.phase)) else continue
    for edit overrun in overruns {
      overrun.milliamps -= overrun.relief(plan, move, effect.direction)
    }

    overruns.retain(overrun => overrun.milliamps > 0)
  }
}
