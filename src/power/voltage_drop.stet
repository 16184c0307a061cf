// Works out how much voltage is lost in the cables between a supply and each fixture.
//
// Each cable is charged for its phase's current on the way out, and for the same again on the way
// back. That's exact for a two-wire cable. For a three-phase feeder it's the unbalanced case, which
// any cue may be.
import ./loads { Currents, PartLoad }
import ./phase { Phase }
import ./units { DropLimit, DropPercent }
import ./tree { PartId }
import ./wiring { Wiring }

// A milliamp through a microohm.
pub type Nanovolts = i128

// The most that a fixture loses during the show, and the first cue in which it does.
pub data WorstDrop { cue: Size, percent: DropPercent }

// Returns the drop at `end` in each cue, on whichever of its phases loses most.
pub fn in_each_cue(
  wiring: Wiring,
  end: PartId,
  currents_in: fn(PartId, Phase) -> Currents,
) -> List<Nanovolts> {
  cables = wiring.tree.route(end).filter(part => wiring.hardware[part].kind is :cable)
  var worst = List.filled(wiring.cue_count, i128(0))
  for phase in Phase.all {
    if not wiring.feed(end).phases.has(phase) { continue }
    var drops = List.filled(wiring.cue_count, i128(0))
    for cable in cables {
      out_and_back = i128(2 * wiring.hardware[cable].microohms)
      for cue, current in currents_in(cable, phase) { drops[cue] += out_and_back * current }
    }

    for cue, drop in drops { worst[cue] = max(worst[cue], drop) }
  }

  worst
}

pub fn under_loads(wiring: Wiring, end: PartId, loads: [PartLoad]) -> List<Nanovolts> {
  in_each_cue(wiring, end, (part, phase) => loads[part].on(phase))
}

pub fn worst_at(wiring: Wiring, end: PartId, loads: [PartLoad]) -> WorstDrop {
  drops = under_loads(wiring, end, loads)
  cue = drops.find_max_by(drop => drop) else panic("every show has its dark state")
  step = share_of_voltage(wiring, end, 0.01)

  // This rounds up, and stops at 100% because there's no more voltage than that to lose.
  WorstDrop { cue, percent: DropPercent.units(Int(min((drops[cue] + step - 1) / step, 10_000))) }
}

pub fn share_of_voltage(wiring: Wiring, part: PartId, percent: DropLimit) -> Nanovolts {
  wiring.feed(part).volts() * percent.units * 100_000
}
