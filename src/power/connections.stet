// Finds what can't be plugged in as the paperwork says, whatever the cue.
import json { Json }
import ./phase { Phase, Phases }
import ./ratings { Tables }
import ./tree { PartId }
import ./wiring { Wiring }

pub data Fault { part: Text, flaw: Flaw }

pub type Flaw =
  | wrong_plug(plug: Text, socket: Text, source: Text)
  | wrong_phase_count(plug: Text, phases: Phases)
  | too_many_plugs(plugs: Int, sockets: Int)
  | missing_phase(Phase)
  | wrong_voltage(volts: Int, min_volts: Int, max_volts: Int)

pub Flaw is Json

pub Flaw is Shown {
  fn text(self) -> Text {
    match self {
      :wrong_plug(plug, socket, source) =>
        "its {plug} plug doesn't fit the {socket} socket of {source}"
      :wrong_phase_count(plug, phases) =>
        "its {plug} plug isn't made for {phases.count.with_noun("phase", "phases")}"
      :too_many_plugs(plugs, sockets) =>
        "it has {sockets.with_noun("socket", "sockets")}, and needs {plugs}"
      :missing_phase(phase) => "phase {phase.letter} doesn't reach its box"
      :wrong_voltage(volts, low, high) => "it gets {volts} V, and is made for {low} to {high} V"
    }
  }
}

pub fn faults(wiring: Wiring, tables: Tables) -> List<Fault> {
  var found = List<Fault>()
  for part, plugs in plug_counts(wiring) {
    flaws = [
      wrong_plug(wiring, part),
      wrong_phase_count(wiring, part, tables),
      too_many_plugs(wiring, part, plugs),
      if plugs > 0 { missing_phase(wiring, part) } else { none },
      wrong_voltage(wiring, part),
    ]
    for candidate in flaws {
      if candidate is some(flaw) { found.push(Fault { part: wiring.name(part), flaw }) }
    }
  }

  found
}

// Returns how many parts each part feeds directly.
pub fn plug_counts(wiring: Wiring) -> List<Int> {
  var counts = List.filled(wiring.tree.parts.size, 0)
  for part in wiring.tree.parts {
    if part.parent is some(source) { counts[source] += 1 }
  }

  counts
}

fn wrong_plug(wiring: Wiring, part: PartId) -> Flaw? {
  source = try wiring.tree.parts[part].parent
  plug = try wiring.hardware[part].plug
  sockets = wiring.hardware[source].sockets else panic("a plug's source has sockets")
  if plug == sockets.connector { return none }
  :wrong_plug(plug, sockets.connector, wiring.name(source))
}

fn wrong_phase_count(wiring: Wiring, part: PartId, tables: Tables) -> Flaw? {
  plug = try wiring.hardware[part].plug
  phases = wiring.feed(part).phases
  if tables.connector(wiring.name(part), plug).phases.any(count => count == phases.count) {
    return none
  }

  :wrong_phase_count(plug, phases)
}

fn too_many_plugs(wiring: Wiring, part: PartId, plugs: Int) -> Flaw? {
  sockets = try wiring.hardware[part].sockets
  if plugs <= sockets.count { none } else { :too_many_plugs(plugs, sockets.count) }
}

fn missing_phase(wiring: Wiring, part: PartId) -> Flaw? {
  offered = wiring.feed(try wiring.tree.parts[part].parent).phases
  needed = wiring.feed(part).phases
  :missing_phase(try Phase.all.first_where(phase => needed.has(phase) and not offered.has(phase)))
}

fn wrong_voltage(wiring: Wiring, part: PartId) -> Flaw? {
  :fixture(low, high) = wiring.hardware[part].kind else return none
  volts = wiring.feed(part).volts()
  if low <= volts <= high { none } else { :wrong_voltage(volts, low, high) }
}
