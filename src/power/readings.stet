// The load on each part at its worst, by the names in the paperwork.
import ./cues { Show }
import ./loads { PartLoad, is_total, load }
import ./peaks { Peak }
import ./phase { Phase }
import ./units { Amps }
import ./wiring { Wiring }

// One phase of a part in its worst cue. `limit` is the part's weakest rating.
pub data Reading { part: Text, phase: Phase, cue: Text, amps: Amps, limit: Amps, limited_by: Text }

// Whether the load on this phase of a part keeps to every one of its ratings, in every cue.
pub spec fn is_within_ratings(wiring: Wiring, part: Int, phase: Phase) -> Bool {
  rated = wiring.tree.parts.get(part) else return false
  every cue in 0..wiring.cue_count {
    every rating in rated.ratings {
      load(wiring.tree, wiring.draws, part, phase, cue) <= rating.milliamps
    }
  }
}

// Whether the reading gives this part's weakest rating and its load in this cue, and no cue is
// worse.
pub spec fn Reading.is_worst(self, wiring: Wiring, show: Show, part: Size, cue: Size) -> Bool {
  part < wiring.tree.parts.size
    and cue < wiring.cue_count
    and @part == wiring.tree.parts[part].name
    and show.is_named(cue, @cue)
    and wiring.tree.parts[part].ratings.any(rating => rating.milliamps == @limit.units)
    and wiring.tree.parts[part].ratings.all(rating => rating.milliamps >= @limit.units)
    and @amps.units == load(wiring.tree, wiring.draws, part, @phase, cue)
    and every other in 0..wiring.cue_count {
      load(wiring.tree, wiring.draws, part, @phase, other) <= @amps.units
    }
}

pub fn overloads(wiring: Wiring, show: Show, loads: [PartLoad]) -> List<Reading> {
  proved require is_total(loads, wiring.tree, wiring.draws, wiring.cue_count)

  // No overload is missed.
  claim every id, part in wiring.tree.parts {
    every phase: Phase {
      is_within_ratings(wiring, id, phase)
        or any reading in result { reading.part == part.name and reading.phase == phase }
    }
  }

  claim every reading in result { reading.amps > reading.limit }
  claim every reading in result {
    any part: Size {
      any cue: Size { reading.is_worst(wiring, show, part, cue) }
    }
  }

  peaks.find(wiring.tree, loads)
    .filter(peak => peak.is_overload())
    .map(peak => reading_of(wiring, show, peak))
}

// Returns a reading for each phase of each part that ever carries current.
pub fn all(wiring: Wiring, show: Show, loads: [PartLoad]) -> List<Reading> {
  peaks.find(wiring.tree, loads)
    .filter(peak => peak.milliamps > 0)
    .map(peak => reading_of(wiring, show, peak))
}

fn reading_of(wiring: Wiring, show: Show, peak: Peak) -> Reading {
  Reading {
    part: wiring.name(peak.part),
    phase: peak.phase,
    cue: show.cue_name(peak.cue),
    amps: Amps.units(peak.milliamps),
    limit: Amps.units(peak.limit.milliamps),
    limited_by: peak.limit.source,
  }
}
