// Finds what can't be plugged in as the paperwork says, whatever the cue.
import json { Json }
import ./fixtures { volts_across }
import ./paperwork { Rig, Venue }
import ./phase { Phase, Phases }
import ./ratings { Tables }
import ./tree { PartId }
import ./wiring { Wiring }

pub data Fault { part: Text, flaw: Flaw }

pub type Flaw =
  | wrong_plug(plug: Text, socket: Text, source: Text)
  | wrong_phase_count(plug: Text, phases: Phases)
  | too_many_plugs(plugs: Int, sockets: Int)
  | missing_phase(Phase)
  | wrong_voltage(volts: Int, min_volts: Int, max_volts: Int)

pub Flaw is Json

pub Flaw is Shown {
  fn text(self) -> Text {
    match self {
      :wrong_plug(plug, socket, source) =>
        "its {plug} plug doesn't fit the {socket} socket of {source}"
      :wrong_phase_count(plug, phases) =>
        "its {plug} plug isn't made for {phases.count.with_noun("phase", "phases")}"
      :too_many_plugs(plugs, sockets) =>
        "it has {sockets.with_noun("socket", "sockets")}, and needs {plugs}"
      :missing_phase(phase) => "phase {phase.letter} doesn't reach its box"
      :wrong_voltage(volts, low, high) => "it gets {volts} V, and is made for {low} to {high} V"
    }
  }
}

spec fn plugs_in(wiring: Wiring, part: Int) -> Int {
  wiring.tree.parts.count(each => each.parent is some(source) and source == part)
}

// Whether the part can be plugged in as it's listed, and then gets power that it's made for.
pub spec fn is_well_connected(wiring: Wiring, tables: Tables, id: Int) -> Bool {
  opaque

  part = wiring.tree.parts.get(id) else return false
  (hardware, plugs) = (wiring.hardware[id], plugs_in(wiring, id))
  if hardware.sockets is some(sockets) and plugs > sockets.count { return false }
  if hardware.plug is some(plug) and not takes_phases(tables, plug, part.phases) { return false }
  if part.parent is some(source) {
    if hardware.plug is some(plug) and wiring.hardware[source].sockets?.connector != plug {
      return false
    }

    if plugs > 0 and any phase: Phase { lacks_phase(wiring, id, phase) } { return false }
  }

  :fixture(low, high) = hardware.kind else return true
  low <= volts_across(part.phases.count, wiring.phase_volts[id]) <= high
}

pub spec fn has_no_faults(wiring: Wiring, tables: Tables) -> Bool {
  every part in 0..wiring.tree.parts.size { is_well_connected(wiring, tables, part) }
}

// Whether the outlet's phases reach it, and it's behind no bad connection that the plug isn't
// behind already.
pub spec fn is_live_for(plug: Int, outlet: Int, wiring: Wiring, tables: Tables) -> Bool {
  opaque

  every id, part in wiring.tree.parts {
    if wiring.tree.feeds(id, outlet) {
      (is_well_connected(wiring, tables, id) or wiring.tree.feeds(id, plug))
        and every phase: Phase {
          if wiring.tree.carries(id, phase, outlet) { part.phases.has(phase) }
        }
    }
  }
}

// With no faults, no load is counted on a phase that doesn't reach it from its supply.
pub proof fn no_load_is_on_a_dead_phase(wiring: Wiring, rig: Rig, venue: Venue, phase: Phase) {
  require wiring.is_of(rig, venue), has_no_faults(wiring, rig.tables)
  claim every draw in wiring.draws { is_live_all_the_way(wiring, draw.at, phase) } by {
    if wiring.tree.parts[draw.at].parent is some(source) {
      a_used_part_is_live(wiring, rig.tables, draw.at, source, phase)
    }
  }
}

spec fn is_live_all_the_way(wiring: Wiring, end: PartId, phase: Phase) -> Bool {
  every id, part in wiring.tree.parts {
    if wiring.tree.carries(id, phase, end) { part.phases.has(phase) }
  }
}

proof fn a_used_part_is_live(
  wiring: Wiring,
  tables: Tables,
  user: PartId,
  part: PartId,
  phase: Phase,
) {
  require has_no_faults(wiring, tables),
    user < wiring.tree.parts.size,
    wiring.tree.parts[user].parent == part
  decreases part
  claim is_live_all_the_way(wiring, part, phase)

  if wiring.tree.parts[part].parent is some(source) {
    a_used_part_is_live(wiring, tables, part, source, phase)
  }
}

spec fn takes_phases(tables: Tables, plug: Str, phases: Phases) -> Bool {
  tables.connectors.get(plug) is some(connector)
    and any count in connector.phases { count == phases.count }
}

spec fn lacks_phase(wiring: Wiring, id: Int, phase: Phase) -> Bool {
  part = wiring.tree.parts.get(id) else return false
  part.parent is some(source)
    and part.phases.has(phase)
    and not wiring.tree.parts[source].phases.has(phase)
}

// Whether all that the flaw says is true of this part.
spec fn Flaw.is_true_of(self, wiring: Wiring, tables: Tables, id: Int) -> Bool {
  opaque

  part = wiring.tree.parts.get(id) else return false
  hardware = wiring.hardware[id]
  match self {
    :wrong_plug(plug, socket, name) => part.parent is some(source)
      and wiring.tree.parts[source].name == name
      and hardware.plug == plug
      and wiring.hardware[source].sockets?.connector == socket
      and plug != socket
    :wrong_phase_count(plug, phases) =>
      hardware.plug == plug and part.phases == phases and not takes_phases(tables, plug, phases)
    :too_many_plugs(plugs, count) => hardware.sockets is some(sockets)
      and sockets.count == count
      and plugs == plugs_in(wiring, id)
      and plugs > count
    :missing_phase(phase) => plugs_in(wiring, id) > 0 and lacks_phase(wiring, id, phase)
    :wrong_voltage(volts, low, high) => hardware.kind is :fixture(least, most)
      and least == low
      and most == high
      and volts == volts_across(part.phases.count, wiring.phase_volts[id])
      and not low <= volts <= high
  }
}

// Whether these faults name each part that isn't well connected, and every one of them is real.
pub spec fn are_the_faults(listed: [Fault], wiring: Wiring, tables: Tables) -> Bool {
  every id, part in wiring.tree.parts {
    is_well_connected(wiring, tables, id) or any fault in listed { fault.part == part.name }
  }
    and every fault in listed {
      any id, part in wiring.tree.parts {
        fault.part == part.name
          and fault.flaw.is_true_of(wiring, tables, id)
          and not is_well_connected(wiring, tables, id)
      }
    }
}

pub fn faults(wiring: Wiring, tables: Tables) -> List<Fault> {
  claim are_the_faults(result, wiring, tables)
  claim result.is_empty() == has_no_faults(wiring, tables)

  var found = List<Fault>()
  for part, plugs in plug_counts(wiring) {
    invariant every id in 0..part {
      is_well_connected(wiring, tables, id)
        or any fault in found { fault.part == wiring.tree.parts[id].name }
    }

    found.append(flaws_of(wiring, tables, part, plugs)
      .map(flaw => Fault { part: wiring.name(part), flaw }))
  }

  found
}

pub spec fn marks_well_connected(marks: [Bool], wiring: Wiring, tables: Tables) -> Bool {
  marks.size == wiring.tree.parts.size
    and every part, mark in marks { mark == is_well_connected(wiring, tables, part) }
}

// Returns whether each part is well connected.
pub fn well_connected_parts(wiring: Wiring, tables: Tables) -> List<Bool> {
  claim marks_well_connected(result, wiring, tables)

  plugs = plug_counts(wiring)
  List.filled_by(plugs.size, part => flaws_of(wiring, tables, part, plugs[part]).is_empty())
}

fn flaws_of(wiring: Wiring, tables: Tables, part: PartId, plugs: Int) -> List<Flaw> {
  proved require plugs == plugs_in(wiring, part)
  claim result.is_empty() == is_well_connected(wiring, tables, part)
  claim every flaw in result { flaw.is_true_of(wiring, tables, part) }

  flaws = [
    wrong_plug(wiring, part),
    wrong_phase_count(wiring, part, tables),
    too_many_plugs(wiring, part, plugs),
    if plugs > 0 { missing_phase(wiring, part) } else { none },
    wrong_voltage(wiring, part),
  ]
  flaws.filter_map(flaw => flaw)
}

// Returns how many parts each part feeds directly.
pub fn plug_counts(wiring: Wiring) -> List<Int> {
  claim result.size == wiring.tree.parts.size
  claim every part, count in result { count == plugs_in(wiring, part) }

  var counts = List.filled(wiring.tree.parts.size, 0)
  for part in wiring.tree.parts {
    if part.parent is some(source) { counts[source] += 1 }
  }

  counts
}

fn wrong_plug(wiring: Wiring, part: PartId) -> Flaw? {
  source = try wiring.tree.parts[part].parent
  plug = try wiring.hardware[part].plug
  sockets = wiring.hardware[source].sockets else panic("a plug's source has sockets")
  if plug == sockets.connector { return none }
  :wrong_plug(plug, sockets.connector, wiring.name(source))
}

fn wrong_phase_count(wiring: Wiring, part: PartId, tables: Tables) -> Flaw? {
  plug = try wiring.hardware[part].plug
  phases = wiring.feed(part).phases
  connector = tables.connectors.get(plug) else panic("every plug has been rated")
  if connector.phases.any(count => count == phases.count) { return none }
  :wrong_phase_count(plug, phases)
}

fn too_many_plugs(wiring: Wiring, part: PartId, plugs: Int) -> Flaw? {
  sockets = try wiring.hardware[part].sockets
  if plugs <= sockets.count { none } else { :too_many_plugs(plugs, sockets.count) }
}

fn missing_phase(wiring: Wiring, part: PartId) -> Flaw? {
  offered = wiring.feed(try wiring.tree.parts[part].parent).phases
  needed = wiring.feed(part).phases
  :missing_phase(try Phase.all.first_where(phase => needed.has(phase) and not offered.has(phase)))
}

fn wrong_voltage(wiring: Wiring, part: PartId) -> Flaw? {
  :fixture(low, high) = wiring.hardware[part].kind else return none
  volts = wiring.feed(part).volts()
  if low <= volts <= high { none } else { :wrong_voltage(volts, low, high) }
}
