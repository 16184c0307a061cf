// The fixtures that lose too much voltage, by the names in the paperwork.
import ./loads { PartLoad, is_total }
import ./paperwork { Rig }
import ./tree { PartId }
import ./units { DropLimit, DropPercent }
import ./voltage_drop { WorstDrop, loses_at_most }
import ./wiring { Wiring }

// A fixture that loses too much voltage, in its worst cue.
pub data Drop { fixture: Text, cue: Text, percent: DropPercent, limit: DropLimit }

pub spec fn has_no_drops(wiring: Wiring, rig: Rig) -> Bool {
  every draw in wiring.draws {
    loses_at_most(wiring, draw.at, rig.tables.max_drop_percent.units)
  }
}

// Whether these drops name each fixture that loses too much, with its worst cue, and no other.
pub spec fn are_the_drops(listed: [Drop], wiring: Wiring, rig: Rig) -> Bool {
  every draw in wiring.draws {
    loses_at_most(wiring, draw.at, rig.tables.max_drop_percent.units)
      or any drop in listed { drop.is_true_of(draw.at, wiring, rig) }
  }
    and every drop in listed {
      any draw in wiring.draws { drop.is_true_of(draw.at, wiring, rig) }
    }
}

spec fn Drop.is_true_of(self, fixture: PartId, wiring: Wiring, rig: Rig) -> Bool {
  part = wiring.tree.parts.get(fixture) else return false
  @fixture == part.name
    and @limit == rig.tables.max_drop_percent
    and not loses_at_most(wiring, fixture, @limit.units)
    and any worst: WorstDrop {
      worst.is_accurate(wiring, fixture)
        and @percent == worst.percent
        and rig.show.is_named(worst.cue, @cue)
    }
}

pub fn excessive_drops(wiring: Wiring, rig: Rig, loads: [PartLoad]) -> List<Drop> {
  proved require is_total(loads, wiring.tree, wiring.draws, wiring.cue_count)
  claim are_the_drops(result, wiring, rig)
  claim result.is_empty() == has_no_drops(wiring, rig)

  wiring.draws.filter_map(draw => excessive_drop(wiring, rig, loads, draw.at))
}

fn excessive_drop(wiring: Wiring, rig: Rig, loads: [PartLoad], fixture: PartId) -> Drop? {
  proved require is_total(loads, wiring.tree, wiring.draws, wiring.cue_count)
  claim if result is some(drop) {
    drop.is_true_of(fixture, wiring, rig)
  } else {
    loses_at_most(wiring, fixture, rig.tables.max_drop_percent.units)
  }

  limit = rig.tables.max_drop_percent
  worst = voltage_drop.worst_at(wiring, fixture, loads)
  if worst.percent <= limit { return none }
  Drop {
    fixture: wiring.name(fixture),
    cue: rig.show.cue_name(worst.cue),
    percent: worst.percent,
    limit,
  }
}
