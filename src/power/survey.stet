// Says where each circuit may be plugged in, whatever other moves are made.
import ./circuits { Circuit, Division }
import ./connections { is_live_for, marks_well_connected, plug_counts, well_connected_parts }
import ./focus { FocusLoads, could_be_focused }
import ./moves { Move }
import ./own_dimmer { clear_of_empty_cables, empties_cable_beside, keeps_its_levels }
import ./paperwork { Rig }
import ./ratings { Tables }
import ./tree { PartId }
import ./wiring { Wiring }

// Each list has an item for each part.
pub type Survey {
  pub readonly plugs: List<Int>,
  is_well_connected: List<Bool>,
  is_in_sound_run: List<Bool>,
  focus: FocusLoads,
}

pub spec fn Survey.is_of(self, wiring: Wiring, rig: Rig) -> Bool {
  opaque

  marks_well_connected(@is_well_connected, wiring, rig.tables) and @focus.are_of(wiring, rig)
}

pub fn Survey.new(wiring: Wiring, rig: Rig, sound_runs: [PartId]) -> Survey {
  claim result.is_of(wiring, rig)

  Survey {
    plugs: plug_counts(wiring),
    is_well_connected: well_connected_parts(wiring, rig.tables),
    is_in_sound_run: wiring.tree.fed_by(sound_runs),
    focus: FocusLoads.new(wiring, rig),
  }
}

pub spec fn is_possible(move: Move, wiring: Wiring, division: Division) -> Bool {
  opaque

  division.stays(move.to)
    and division.stays(move.from)
    and division.circuits.get(move.circuit) is some(circuit)
    and circuit.matches(wiring, move.to)
    and if move.partner is some(number) {
      division.circuits.get(number) is some(partner) and partner.matches(wiring, move.from)
    }
}

pub spec fn is_to_safe_sockets(move: Move, wiring: Wiring, division: Division, rig: Rig) -> Bool {
  opaque

  division.circuits.get(move.circuit) is some(circuit)
    and is_safe_socket(circuit.head, move.to, wiring, rig)
    and if move.partner is some(number) {
      division.circuits.get(number) is some(partner)
        and is_safe_socket(partner.head, move.from, wiring, rig)
    }
}

spec fn is_safe_socket(head: Int, outlet: Int, wiring: Wiring, rig: Rig) -> Bool {
  is_live_for(head, outlet, wiring, rig.tables) and could_be_focused(head, outlet, wiring, rig)
}

// Lists each move to a free socket that suits the circuit, and each swap that suits both, where
// every plug goes to one of these outlets.
pub fn Survey.possible_moves(
  self,
  wiring: Wiring,
  division: Division,
  among: [PartId],
) -> List<Move> {
  proved require division.divides(wiring)
  claim every move in result { is_possible(move, wiring, division) }
  claim every rig: Rig {
    if @is_of(wiring, rig) {
      every move in result { is_to_safe_sockets(move, wiring, division, rig) }
    }
  }

  var plugged_into = List.filled(wiring.tree.parts.size, List<Size>()), possible = List<Move>()
  outlets =
    clear_of_empty_cables(wiring, @plugs, division.outlets).filter(outlet => among.has(outlet))
  for number, circuit in division.circuits {
    invariant every move in possible { is_possible(move, wiring, division) }

    from = circuit.draw.at
    can_swap = outlets.has(from)
    for to in outlets {
      if to == from or not @allows(wiring, circuit, to) { continue }
      if has_free_socket(wiring, @plugs, to)
          and not empties_cable_beside(wiring, @plugs, from, to) {
        possible.push(Move { circuit: number, from, to })
      }

      for partner in plugged_into[to] {
        if can_swap and @allows(wiring, division.circuits[partner], from) {
          possible.push(Move { circuit: partner, from: to, to: from, partner: number })
        }
      }
    }

    plugged_into[from].push(number)
  }

  possible
}

pub fn has_free_socket(wiring: Wiring, plugs: [Int], outlet: PartId) -> Bool {
  wiring.hardware[outlet].sockets is some(sockets) and plugs[outlet] < sockets.count
}

// A sound run may stay put so that its spare cable can be used, but nothing is taken off it.
fn Survey.allows(self, wiring: Wiring, circuit: Circuit, outlet: PartId) -> Bool {
  claim if result { circuit.matches(wiring, outlet) }
  claim every rig: Rig {
    if result and @is_of(wiring, rig) { is_safe_socket(circuit.head, outlet, wiring, rig) }
  }

  not @is_in_sound_run[circuit.draw.at]
    and fits_and_draws_the_same(wiring, circuit.head, outlet)
    and @would_get_power(wiring, circuit.head, outlet)
    and keeps_its_levels(wiring, circuit.head, outlet)
    and @focus.allow(wiring, circuit.head, outlet)
}

// Whether the plug fits this outlet, and would get the same kind of power there, so that it would
// draw the same current.
fn fits_and_draws_the_same(wiring: Wiring, head: PartId, outlet: PartId) -> Bool {
  (now, there) = (wiring.feed(head), wiring.feed(outlet))
  now.phases.count == there.phases.count
    and now.phase_volts == there.phase_volts
    and wiring.hardware[head].plug == wiring.hardware[outlet].sockets?.connector
}

// A fault that the circuit is behind already doesn't count, since it has to be mended either way.
fn Survey.would_get_power(self, wiring: Wiring, head: PartId, outlet: PartId) -> Bool {
  claim every tables: Tables {
    if result and marks_well_connected(@is_well_connected, wiring, tables) {
      is_live_for(head, outlet, wiring, tables)
    }
  }

  needed = wiring.feed(outlet).phases
  wiring.tree.route(outlet).all(
    part => wiring.tree.parts[part].phases.has_all(needed)
      and (@is_well_connected[part] or wiring.tree.reaches(part, head))
  )
}
