// Divides a rig into the parts that stay where they are, and the circuits that plug into those.
import ./loads { Draw, PartLoad }
import ./phase { Phase }
import ./tree { PartId }
import ./wiring { Wiring }

// A cable or a fixture that can be plugged in elsewhere, along with everything that it feeds.
pub data Circuit { head: PartId, fixtures: List<PartId>, draw: Draw }

// `outlets` are the parts that stay put and have sockets.
pub data Patch { circuits: List<Circuit>, outlets: List<PartId> }

// Boxes and their feeds always stay put. With `branches`, so does a cable that's unused or that has
// too much on it, so that what hangs on the one can be moved to the other.
pub type Scope = whole_runs | branches

pub fn divide(wiring: Wiring, loads: [PartLoad], scope: Scope) -> Patch {
  stays = staying_parts(wiring, loads, scope)
  var patch = Patch { circuits: [], outlets: [] }, circuit_of = Map<PartId, Size>()
  for id, part in wiring.tree.parts {
    if stays[id] {
      if wiring.hardware[id].sockets is not none { patch.outlets.push(id) }
      continue
    }

    source = part.parent else panic("a supply stays put")
    circuit = circuit_of.get(source) else patch.circuits.size
    circuit_of[id] = circuit
    if stays[source] {
      // A circuit has no box in it, so each of its phases carries the same current.
      phase = Phase.all.first_where(each => part.phases.has(each)) else panic("a part has a phase")
      patch.circuits.push(Circuit {
        head: id,
        fixtures: [],
        draw: Draw { at: source, currents: loads[id].on(phase) },
      })
    }

    if wiring.hardware[id].kind is :fixture(_, _) { patch.circuits[circuit].fixtures.push(id) }
  }

  patch
}

fn staying_parts(wiring: Wiring, loads: [PartLoad], scope: Scope) -> List<Bool> {
  var stays = List.filled(wiring.tree.parts.size, false)
  for id, part in reverse wiring.tree.parts {
    stays[id] = stays[id] or match wiring.hardware[id].kind {
      :supply | :box | :outlet => true
      :cable => scope is :branches and is_unused_or_overfull(wiring, id, loads[id])
      :fixture(_, _) => false
    }

    if stays[id] and part.parent is some(source) { stays[source] = true }
  }

  stays
}

// A cable is overfull if its own load is too much for the weakest part between it and the supply.
fn is_unused_or_overfull(wiring: Wiring, cable: PartId, load: PartLoad) -> Bool {
  peak = (load.a + load.b + load.c).max() else panic("every show has its dark state")
  peak == 0
    or wiring.tree.route(cable).any(part => peak > wiring.tree.parts[part].weakest().milliamps)
}

// Whether a circuit's plug fits this outlet, and it would get the same kind of power there, so that
// it would draw the same current.
pub fn Circuit.suits(self, wiring: Wiring, outlet: PartId) -> Bool {
  (now, there) = (wiring.feed(@head), wiring.feed(outlet))
  now.phases.count == there.phases.count
    and now.phase_volts == there.phase_volts
    and wiring.hardware[@head].plug == wiring.hardware[outlet].sockets?.connector
    and wiring.tree.route(outlet).all(part => wiring.feed(part).phases.has_all(there.phases))
    and @keeps_its_levels(wiring, outlet)
}

// A dimmed lamp would burn at full on plain power, and follow another's cues on a shared dimmer. So
// it needs a dimmer with one socket all the way down, and nothing else may go on a dimmer. It's the
// Plan that sees whether another circuit is on that dimmer.
fn Circuit.keeps_its_levels(self, wiring: Wiring, outlet: PartId) -> Bool {
  is_dimmed = wiring.tree.route(@head).any(part => wiring.tree.parts[part].is_dimmer)
  route = wiring.tree.route(outlet)
  dimmer = route.find_where(part => wiring.tree.parts[part].is_dimmer) else return not is_dimmed
  is_dimmed and route[..dimmer + 1].all(part => wiring.hardware[part].sockets?.count == 1)
}
