// Finds the worst cue on each phase of each part.
import ./loads { Currents, PartLoad, is_complete }
import ./phase { Phase }
import ./ranges { Span }
import ./tree { Milliamps, PartId, Rating, Tree }

// The most that one phase of a part carries in the checked cues, and the first in which it does.
// `limit` is the part's weakest rating.
pub data Peak { part: PartId, phase: Phase, cue: Size, milliamps: Milliamps, limit: Rating }

pub fn Peak.is_overload(self) -> Bool { @milliamps > @limit.milliamps }

pub spec fn Peak.is_accurate(self, tree: Tree, loads: [PartLoad], checked: Span) -> Bool {
  part = tree.parts.get(@part) else return false
  load = loads.get(@part) else return false
  currents = load.on(@phase)
  currents.get(@cue) == @milliamps
    and checked.has(@cue)
    and every cue, current in currents {
      if checked.has(cue) { current <= @milliamps }
    }
    and part.ratings.has(@limit)
    and every rating in part.ratings { @limit.milliamps <= rating.milliamps }
}

// Returns three peaks for each part, in the tree's order.
pub fn find(tree: Tree, loads: [PartLoad], checked: Span) -> List<Peak> {
  claim every peak in result { peak.is_accurate(tree, loads, checked) }
  claim every part in 0..tree.parts.size {
    every phase: Phase {
      any peak in result { peak.part == part and peak.phase == phase }
    }
  }

  var peaks = List<Peak>()
  for id in 0..tree.parts.size {
    for phase in Phase.all { peaks.push(peak_at(tree, loads, checked, id, phase)) }
  }

  peaks
}

fn peak_at(tree: Tree, loads: [PartLoad], checked: Span, part: PartId, phase: Phase) -> Peak {
  claim result.is_accurate(tree, loads, checked) and result.part == part and result.phase == phase

  currents = loads[part].on(phase)
  cue = checked.worst_cue(currents)
  Peak { part, phase, cue, milliamps: currents[cue], limit: tree.parts[part].weakest() }
}
