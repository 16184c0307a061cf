// Adds up currents through a tree, on each phase and in each cue.
import ./phase { Phase, Phases }
import ./tree { Milliamps, PartId, Tree }

// A current for each cue of the show, in order.
pub type Currents = List<Milliamps>

// Current that's drawn at a part, on each phase that's live there.
pub data Draw { at: PartId, currents: Currents }

pub spec fn Draw.in_cue(self, cue: Int) -> Int { @currents.get(cue) else 0 }

// What a phase of a part carries in a cue: each draw that flows through it, once.
pub spec fn load(tree: Tree, draws: [Draw], part: Int, phase: Phase, cue: Int) -> Int {
  draws.sum(draw => if tree.carries(part, phase, draw.at) { draw.in_cue(cue) } else { 0 })
}

// The currents in one part.
pub data PartLoad { a: Currents, b: Currents, c: Currents }

pub fn PartLoad.on(self, phase: Phase) -> edit Currents {
  match phase {
    :a => @a
    :b => @b
    :c => @c
  }
}

// Whether `loads` has a current for every part, phase and cue.
pub spec fn is_complete(loads: [PartLoad], tree: Tree, cue_count: Int) -> Bool {
  loads.size == tree.parts.size and every part in 0..loads.size {
    every phase: Phase { loads[part].on(phase).size == cue_count }
  }
}

// Whether `loads` is exactly what these draws put on the tree.
pub spec fn is_total(loads: [PartLoad], tree: Tree, draws: [Draw], cue_count: Int) -> Bool {
  is_complete(loads, tree, cue_count) and every part in 0..loads.size {
    every phase: Phase {
      every cue in 0..cue_count {
        loads[part].on(phase)[cue] == load(tree, draws, part, phase, cue)
      }
    }
  }
}

// Returns the load on each part of the tree.
pub fn add_upstream(tree: Tree, draws: [Draw], cue_count: Size) -> List<PartLoad> {
  claim is_total(result, tree, draws, cue_count)

  zeros = List.filled(cue_count, 0)
  var loads = List.filled(tree.parts.size, PartLoad { a: zeros, b: zeros, c: zeros })
  for draw in draws { add_draw(edit loads, tree, draw, cue_count) }

  loads
}

fn add_draw(edit loads: List<PartLoad>, tree: Tree, draw: Draw, cue_count: Size) {
  require draw.currents.size == cue_count
  proved require is_complete(loads, tree, cue_count)
  claim is_complete(loads, tree, cue_count)
  claim every part in 0..loads.size {
    every phase: Phase {
      every cue in 0..cue_count {
        loads[part].on(phase)[cue]
          == (old loads)[part].on(phase)[cue]
            + if tree.carries(part, phase, draw.at) { draw.currents[cue] } else { 0 }
      }
    }
  }

  route = tree.route(draw.at)
  phases = tree.parts[draw.at].phases
  for done, upstream in route {
    invariant every part in 0..loads.size {
      every phase: Phase {
        every cue in 0..cue_count {
          loads[part].on(phase)[cue]
            == (old loads)[part].on(phase)[cue]
              + if route[..done].has(part) and phases.has(phase) { draw.currents[cue] } else { 0 }
        }
      }
    }

    loads[upstream].add(phases, draw.currents)
  }
}

fn PartLoad.add(edit self, phases: Phases, currents: Currents) {
  proved require every phase: Phase { @on(phase).size == currents.size }
  claim every phase: Phase {
    @on(phase).size == currents.size and every cue, current in currents {
      @on(phase)[cue] == (old self).on(phase)[cue] + if phases.has(phase) { current } else { 0 }
    }
  }

  if phases.has(:a) { add_each(edit @a, currents) }
  if phases.has(:b) { add_each(edit @b, currents) }
  if phases.has(:c) { add_each(edit @c, currents) }
}

fn add_each(edit totals: Currents, currents: Currents) {
  require totals.size == currents.size
  claim totals.size == currents.size
  claim every cue, current in currents { totals[cue] == (old totals)[cue] + current }

  for cue, current in currents { totals[cue] += current }
}
