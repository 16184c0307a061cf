// Works out how much voltage is lost in the cables between a supply and each fixture.
//
// Each cable is charged for its phase's current on the way out, and for the same again on the way
// back. That's exact for a two-wire cable. For a three-phase feeder it's the unbalanced case, which
// any cue may be.
import ./fixtures { volts_across }
import ./loads { Currents, PartLoad, is_total, load }
import ./phase { Phase }
import ./units { DropLimit, DropPercent }
import ./tree { Milliamps, PartId }
import ./wiring { Wiring }

// A milliamp through a microohm.
pub type Nanovolts = i128

// The most that a fixture loses in the checked cues, and the first in which it does.
pub data WorstDrop { cue: Size, percent: DropPercent }

spec fn out_and_back(microohms: Int, milliamps: Int) -> Int {
  opaque

  2 * microohms * milliamps
}

// The nanovolts that one phase loses in these cables, in a cue.
spec fn lost_in(cables: [PartId], wiring: Wiring, phase: Phase, cue: Int) -> Int {
  cables.sum(
    cable => out_and_back(
      wiring.hardware.get(cable)?.microohms else 0,
      load(wiring.tree, wiring.draws, cable, phase, cue),
    )
  )
}

// A hundredth of a percent of the voltage at `end`, in nanovolts.
pub spec fn hundredth(wiring: Wiring, end: PartId) -> Int {
  claim result > 0

  part = wiring.tree.parts.get(end) else return 1
  volts_across(part.phases.count, wiring.phase_volts[end]) * 100_000
}

// Whether no phase at `end` loses more than this many hundredths of a percent, in any checked cue.
pub spec fn loses_at_most(wiring: Wiring, end: PartId, hundredths: Int) -> Bool {
  every cue in 0..wiring.cue_count {
    if wiring.checked.has(cue) {
      most_lost(wiring, end, cue) <= hundredths * hundredth(wiring, end)
    }
  }
}

// The nanovolts that are lost on the worst of the phases at `end`.
pub spec fn most_lost(wiring: Wiring, end: PartId, cue: Int) -> Int {
  opaque

  claim result >= 0

  most_lost_among(Phase.all, wiring, end, cue)
}

spec fn most_lost_among(phases: [Phase], wiring: Wiring, end: PartId, cue: Int) -> Int {
  claim result >= 0

  phase = phases.last() else return 0
  others = most_lost_among(phases[..phases.size - 1], wiring, end, cue)
  part = wiring.tree.parts.get(end) else return 0
  cables = wiring.tree.path(end).filter(each => wiring.hardware[each].kind is :cable)
  if part.phases.has(phase) { max(others, lost_in(cables, wiring, phase, cue)) } else { others }
}

// Returns the drop at `end` in each cue, on whichever of its phases loses most.
pub fn in_each_cue(
  wiring: Wiring,
  end: PartId,
  currents_in: fn(PartId, Phase) -> Currents,
) -> List<Nanovolts> {
  spec are_real_loads = every part in 0..wiring.tree.parts.size {
    every phase: Phase {
      currents_in(part, phase) returns currents and is_load_on(currents, wiring, part, phase)
    }
  }

  claim result.size == wiring.cue_count
  claim if are_real_loads {
    every cue, drop in result { drop == most_lost(wiring, end, cue) }
  }

  cables = wiring.tree.route(end).filter(part => wiring.hardware[part].kind is :cable)
  phases = wiring.feed(end).phases
  var worst = List.filled(wiring.cue_count, i128(0))
  for checked, phase in Phase.all {
    invariant if are_real_loads {
      every cue, drop in worst {
        drop == most_lost_among(Phase.all[..checked], wiring, end, cue)
      }
    }

    if not phases.has(phase) { continue }
    var drops = List.filled(wiring.cue_count, i128(0))
    for done, cable in cables {
      invariant if are_real_loads {
        every cue, drop in drops { drop == lost_in(cables[..done], wiring, phase, cue) }
      }

      add_drops(edit drops, wiring.hardware[cable].microohms, currents_in(cable, phase))
    }

    raise_each(edit worst, drops)
  }

  worst
}

spec fn is_load_on(currents: [Milliamps], wiring: Wiring, part: Int, phase: Phase) -> Bool {
  currents.size == wiring.cue_count and every cue, current in currents {
    current == load(wiring.tree, wiring.draws, part, phase, cue)
  }
}

fn add_drops(edit drops: List<Nanovolts>, microohms: Int, currents: Currents) {
  claim drops.size == (old drops).size
  claim every cue, current in currents {
    drops[cue] == (old drops)[cue] + out_and_back(microohms, current)
  }

  both_ways = i128(2 * microohms)
  for cue, current in currents { drops[cue] += both_ways * current }
}

fn raise_each(edit worst: List<Nanovolts>, drops: [Nanovolts]) {
  claim worst.size == (old worst).size
  claim every cue, drop in drops { worst[cue] == max((old worst)[cue], drop) }

  for cue, drop in drops { worst[cue] = max(worst[cue], drop) }
}

pub fn under_loads(wiring: Wiring, end: PartId, loads: [PartLoad]) -> List<Nanovolts> {
  claim result.size == wiring.cue_count
  claim if is_total(loads, wiring.tree, wiring.draws, wiring.cue_count) {
    every cue, drop in result { drop == most_lost(wiring, end, cue) }
  }

  in_each_cue(wiring, end, (part, phase) => loads[part].on(phase))
}

// Whether this is the checked cue in which `end` loses most, and that loss rounded up, or else
// 100%.
pub spec fn WorstDrop.is_accurate(self, wiring: Wiring, end: PartId) -> Bool {
  @cue < wiring.cue_count
    and wiring.checked.has(@cue)
    and @percent.units == min(most_lost(wiring, end, @cue).ceil_div(hundredth(wiring, end)), 10_000)
    and every other in 0..wiring.cue_count {
      if wiring.checked.has(other) {
        most_lost(wiring, end, other) <= most_lost(wiring, end, @cue)
      }
    }
}

pub fn worst_at(wiring: Wiring, end: PartId, loads: [PartLoad]) -> WorstDrop {
  proved require is_total(loads, wiring.tree, wiring.draws, wiring.cue_count)
  claim result.is_accurate(wiring, end)
  claim every limit: DropLimit {
    (result.percent <= limit) == loses_at_most(wiring, end, limit.units)
  }

  drops = under_loads(wiring, end, loads)
  cue = wiring.checked.worst_cue(drops)
  step = share_of_voltage(wiring, end, 0.01)

  // This rounds up, and stops at 100% because there's no more voltage than that to lose.
  WorstDrop { cue, percent: DropPercent.units(Int(min((drops[cue] + step - 1) / step, 10_000))) }
}

pub fn share_of_voltage(wiring: Wiring, part: PartId, percent: DropLimit) -> Nanovolts {
  wiring.feed(part).volts() * percent.units * 100_000
}
