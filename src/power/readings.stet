// The load on each part in its worst checked cue, by the names in the paperwork.
import ./cues { Show }
import ./loads { PartLoad, is_total, load }
import ./peaks { Peak }
import ./phase { Phase }
import ./units { Amps }
import ./wiring { Wiring }

// One phase of a part in its worst cue. `limit` is the part's weakest rating.
pub data Reading { part: Text, phase: Phase, cue: Text, amps: Amps, limit: Amps, limited_by: Text }

// Whether the load on this phase of a part keeps to all of its ratings, in every checked cue.
pub spec fn is_within_ratings(wiring: Wiring, part: Int, phase: Phase) -> Bool {
  rated = wiring.tree.parts.get(part) else return false
  every cue in 0..wiring.cue_count {
    every rating in rated.ratings {
      if wiring.checked.has(cue) {
        load(wiring.tree, wiring.draws, part, phase, cue) <= rating.milliamps
      }
    }
  }
}

pub spec fn has_no_overloads(wiring: Wiring) -> Bool {
  every part in 0..wiring.tree.parts.size {
    every phase: Phase { is_within_ratings(wiring, part, phase) }
  }
}

pub spec fn is_overloaded_in(wiring: Wiring, part: Int, phase: Phase, cue: Int) -> Bool {
  opaque

  rated = wiring.tree.parts.get(part) else return false
  any rating in rated.ratings {
    load(wiring.tree, wiring.draws, part, phase, cue) > rating.milliamps
  }
}

pub spec fn has_no_overloads_in(wiring: Wiring, cue: Int) -> Bool {
  opaque

  every part in 0..wiring.tree.parts.size {
    every phase: Phase { not is_overloaded_in(wiring, part, phase, cue) }
  }
}

// Whether the reading gives this part's weakest rating and its load in this cue, which is the worst
// of those that are checked.
pub spec fn Reading.is_worst(self, wiring: Wiring, show: Show, part: Size, cue: Size) -> Bool {
  part < wiring.tree.parts.size
    and cue < wiring.cue_count
    and wiring.checked.has(cue)
    and @part == wiring.tree.parts[part].name
    and show.is_named(cue, @cue)
    and wiring.tree.parts[part].ratings.any(rating => rating.milliamps == @limit.units)
    and wiring.tree.parts[part].ratings.all(rating => rating.milliamps >= @limit.units)
    and @amps.units == load(wiring.tree, wiring.draws, part, @phase, cue)
    and every other in 0..wiring.cue_count {
      if wiring.checked.has(other) {
        load(wiring.tree, wiring.draws, part, @phase, other) <= @amps.units
      }
    }
}

pub spec fn Reading.is_accurate(self, wiring: Wiring, show: Show) -> Bool {
  any part: Size {
    any cue: Size { @is_worst(wiring, show, part, cue) }
  }
}

// Whether no overload is missed, and each reading is of a real one in its worst cue.
pub spec fn are_the_overloads(listed: [Reading], wiring: Wiring, show: Show) -> Bool {
  opaque

  every id, part in wiring.tree.parts {
    every phase: Phase {
      is_within_ratings(wiring, id, phase)
        or any reading in listed { reading.part == part.name and reading.phase == phase }
    }
  }
    and every reading in listed {
      reading.amps > reading.limit and reading.is_accurate(wiring, show)
    }
}

// Whether each phase of each part that carries current in a checked cue is listed, in its worst.
pub spec fn are_the_loads(listed: [Reading], wiring: Wiring, show: Show) -> Bool {
  opaque

  every id, part in wiring.tree.parts {
    every phase: Phase {
      every cue in 0..wiring.cue_count {
        if wiring.checked.has(cue) { load(wiring.tree, wiring.draws, id, phase, cue) <= 0 }
      } or any reading in listed { reading.part == part.name and reading.phase == phase }
    }
  } and every reading in listed { reading.amps > 0 and reading.is_accurate(wiring, show) }
}

pub fn overloads(wiring: Wiring, show: Show, loads: [PartLoad]) -> List<Reading> {
  proved require is_total(loads, wiring.tree, wiring.draws, wiring.cue_count)
  claim are_the_overloads(result, wiring, show)
  claim result.is_empty() == has_no_overloads(wiring)

  peaks.find(wiring.tree, loads, wiring.checked)
    .filter(peak => peak.is_overload())
    .map(peak => reading_of(wiring, show, peak))
}

// Returns a reading for each phase of each part that carries current in a checked cue.
pub fn all(wiring: Wiring, show: Show, loads: [PartLoad]) -> List<Reading> {
  proved require is_total(loads, wiring.tree, wiring.draws, wiring.cue_count)
  claim are_the_loads(result, wiring, show)

  peaks.find(wiring.tree, loads, wiring.checked)
    .filter(peak => peak.milliamps > 0)
    .map(peak => reading_of(wiring, show, peak))
}

fn reading_of(wiring: Wiring, show: Show, peak: Peak) -> Reading {
  Reading {
    part: wiring.name(peak.part),
    phase: peak.phase,
    cue: show.cue_name(peak.cue),
    amps: Amps.units(peak.milliamps),
    limit: Amps.units(peak.limit.milliamps),
    limited_by: peak.limit.source,
  }
}
