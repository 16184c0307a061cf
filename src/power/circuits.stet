// Divides a rig into the parts that stay where they are, and the circuits that plug into those.
//
// Supplies, boxes and their feeds always stay put. What plugs into them is a run, which is one
// circuit unless it's opened. Then each of its cables that's spare or overfull stays put too, with
// all that feeds it, so that a piece can be taken off an overfull cable or plugged into a spare.
import ./loads { Draw, PartLoad, is_total, load }
import ./phase { Phase }
import ./tree { Milliamps, PartId }
import ./wiring { Wiring }

// A cable or a fixture that can be plugged in elsewhere, along with everything that it feeds.
pub data Circuit { head: PartId, fixtures: List<PartId>, draw: Draw }

// `outlets` are the parts that stay put and have sockets. `circuit_of` has the circuit that each
// part is in, or none if it stays put. `opened` has the heads of the runs that are opened.
pub data Division {
  circuits: List<Circuit>,
  outlets: List<PartId>,
  circuit_of: List<Size?>,
  opened: List<PartId>,
}

pub fn Division.number_of(self, circuit: Circuit) -> Size {
  claim @circuits.get(result)?.head == circuit.head

  @circuits.find_where(each => each.head == circuit.head)
    else panic("the division has that circuit")
}

pub spec fn Division.stays(self, part: Int) -> Bool {
  0 <= part < @circuit_of.size and @circuit_of[part] is none
}

// Whether each circuit is a whole branch of cables and fixtures, which hangs on a part that stays
// put, and draws what its head carries.
pub spec fn Division.divides(self, wiring: Wiring) -> Bool {
  @circuit_of.size == wiring.tree.parts.size
    and @is_right_so_far(wiring)
    and every part in 0..wiring.tree.parts.size {
      if is_loose_fixture(wiring, part) { not @stays(part) }
    }
}

// Whether the part is a fixture that feeds nothing, as all do in a real rig.
spec fn is_loose_fixture(wiring: Wiring, id: Int) -> Bool {
  wiring.hardware.get(id) is some(hardware)
    and hardware.kind is :fixture(_, _)
    and every part in wiring.tree.parts {
      if part.parent is some(source) { source != id }
    }
}

spec fn Division.is_right_so_far(self, wiring: Wiring) -> Bool {
  every part in 0..@circuit_of.size { @places(part, wiring) }
    and every outlet in @outlets { @stays(outlet) }
    and every number, circuit in @circuits {
      circuit.head < @circuit_of.size
        and @circuit_of[circuit.head] == number
        and is_load_at(circuit.draw, wiring, circuit.head)
    }
}

pub spec fn Division.places(self, id: Int, wiring: Wiring) -> Bool {
  part = wiring.tree.parts.get(id) else return false
  if id >= @circuit_of.size { return false }
  source = part.parent else return @stays(id)
  number = @circuit_of[id] else return @stays(source)
  circuit = @circuits.get(number) else return false
  wiring.hardware[id].kind is :cable | :fixture(_, _)
    and if id == circuit.head {
      @stays(source) and circuit.draw.at == source
    } else {
      @circuit_of[source] == number
    }
}

pub spec fn is_load_at(draw: Draw, wiring: Wiring, head: PartId) -> Bool {
  opaque

  part = wiring.tree.parts.get(head) else return false
  any phase: Phase {
    part.phases.has(phase) and every cue in 0..wiring.cue_count {
      draw.in_cue(cue) == load(wiring.tree, wiring.draws, head, phase, cue)
    }
  }
}

pub fn divide(wiring: Wiring, loads: [PartLoad], opened: [PartId] = []) -> Division {
  proved require is_total(loads, wiring.tree, wiring.draws, wiring.cue_count)
  claim result.divides(wiring)

  stays = staying_parts(wiring, loads, opened)
  var division = Division { circuits: [], outlets: [], circuit_of: [], opened }
  for id, part in wiring.tree.parts {
    invariant division.circuit_of.size == id and division.is_right_so_far(wiring)
    invariant every done in 0..id { stays[done] == (division.circuit_of[done] is none) }

    if stays[id] {
      division.circuit_of.push(none)
      if wiring.hardware[id].sockets is not none { division.outlets.push(id) }
      continue
    }

    source = part.parent else panic("a supply stays put")
    circuit = division.circuit_of[source] else division.circuits.size
    division.circuit_of.push(circuit)
    if stays[source] {
      division.circuits.push(circuit_at(wiring, loads, id, source))
    }

    if wiring.hardware[id].kind is :fixture(_, _) { division.circuits[circuit].fixtures.push(id) }
  }

  division
}

fn circuit_at(wiring: Wiring, loads: [PartLoad], head: PartId, source: PartId) -> Circuit {
  proved require is_total(loads, wiring.tree, wiring.draws, wiring.cue_count)
  claim result.head == head and result.draw.at == source and is_load_at(result.draw, wiring, head)

  // A circuit has no box in it, so each of its phases carries the same current.
  phases = wiring.tree.parts[head].phases
  phase = Phase.all.first_where(each => phases.has(each)) else panic("a part has a phase")
  Circuit { head, fixtures: [], draw: Draw { at: source, currents: loads[head].on(phase) } }
}

fn staying_parts(wiring: Wiring, loads: [PartLoad], opened: [PartId]) -> List<Bool> {
  claim result.size == wiring.tree.parts.size
  claim every id, stays in result { not (stays and is_loose_fixture(wiring, id)) }
  claim every id, part in wiring.tree.parts {
    if result[id] {
      if part.parent is some(source) { result[source] }
    } else {
      wiring.hardware[id].kind is :cable | :fixture(_, _)
    }
  }

  is_in_opened_run = wiring.tree.fed_by(opened)
  var stays = List.filled(wiring.tree.parts.size, false)
  for id, part in reverse wiring.tree.parts {
    stays[id] = stays[id] or match wiring.hardware[id].kind {
      :supply | :box | :outlet => true
      :cable => is_in_opened_run[id] and is_spare_or_overfull(wiring, id, loads[id])
      :fixture(_, _) => false
    }

    if stays[id] and part.parent is some(source) { stays[source] = true }
  }

  stays
}

// The most that any phase carries in any cue.
fn peak(load: PartLoad) -> Milliamps { max(highest(load.a), max(highest(load.b), highest(load.c))) }

fn highest(currents: [Milliamps]) -> Milliamps {
  currents.max() else panic("every show has its dark state")
}

// A cable is overfull if its own load is too much for the weakest part between it and the supply.
fn is_overfull(wiring: Wiring, cable: PartId, load: PartLoad) -> Bool {
  most = peak(load)
  wiring.tree.route(cable).any(part => most > wiring.tree.parts[part].weakest().milliamps)
}

// A cable is spare if it carries nothing in any cue.
fn is_spare_or_overfull(wiring: Wiring, cable: PartId, load: PartLoad) -> Bool {
  peak(load) == 0 or is_overfull(wiring, cable, load)
}

// Given the whole runs, returns the heads of those that opening would change.
pub fn openable_runs(wiring: Wiring, loads: [PartLoad], runs: Division) -> List<PartId> {
  runs_with_cable(wiring, runs, cable => is_spare_or_overfull(wiring, cable, loads[cable])).keys()
}

// Given the whole runs, returns the heads of those that have fixtures and no overfull cable.
pub fn sound_runs(wiring: Wiring, loads: [PartLoad], runs: Division) -> List<PartId> {
  overfull = runs_with_cable(wiring, runs, cable => is_overfull(wiring, cable, loads[cable]))
  runs.circuits.filter_map(run => if run.fixtures.is_empty() or overfull.has(run.head) {
    none
  } else {
    some(run.head)
  })
}

fn runs_with_cable(wiring: Wiring, runs: Division, is_wanted: fn(PartId) -> Bool) -> Set<PartId> {
  var heads = Set<PartId>()
  for id, circuit in runs.circuit_of {
    run = circuit else continue
    if wiring.hardware[id].kind is :cable and is_wanted(id) { heads.add(runs.circuits[run].head) }
  }

  heads
}

// Whether the outlet has this circuit's connector, voltage and number of phases, and is dimmed just
// if the circuit is.
pub spec fn Circuit.matches(self, wiring: Wiring, outlet: PartId) -> Bool {
  head = wiring.tree.parts.get(@head) else return false
  there = wiring.tree.parts.get(outlet) else return false
  head.phases.count == there.phases.count
    and wiring.phase_volts[@head] == wiring.phase_volts[outlet]
    and wiring.hardware[@head].plug == wiring.hardware[outlet].sockets?.connector
    and wiring.tree.is_dimmed(@head) == wiring.tree.is_dimmed(outlet)
}
