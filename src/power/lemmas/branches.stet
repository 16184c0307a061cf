// Shows that a division's circuits stand for the rig's fixtures, so a plan can count those instead.
import ../circuits { Division }
import ../loads { Draw, load }
import ../paperwork { Rig, Venue }
import ../phase { Phase }
import ../tree { PartId }
import ../wiring { Wiring }

// All that these lemmas need to know of a rig and its division.
pub spec fn is_divided(wiring: Wiring, division: Division) -> Bool {
  division.divides(wiring)
    and every draw in wiring.draws {
      draw.at < wiring.tree.parts.size and not division.stays(draw.at)
    }
    and every id, part in wiring.tree.parts {
      division.stays(id)
        or (wiring.entries[id].phases() is none
          and part.parent is some(source)
          and has_same_feed(wiring, id, wiring, source))
    }
}

pub spec fn has_same_feed(wiring: Wiring, id: Int, other: Wiring, other_id: Int) -> Bool {
  0 <= id < wiring.tree.parts.size
    and 0 <= other_id < other.tree.parts.size
    and wiring.tree.parts[id].phases == other.tree.parts[other_id].phases
    and wiring.phase_volts[id] == other.phase_volts[other_id]
}

pub proof fn a_rig_is_divided(wiring: Wiring, division: Division, rig: Rig, venue: Venue) {
  require wiring.is_of(rig, venue), division.divides(wiring)
  claim is_divided(wiring, division)
}

pub proof fn all_above_stays(wiring: Wiring, division: Division, end: PartId) {
  require division.divides(wiring), division.stays(end)
  decreases end
  claim every part in 0..wiring.tree.parts.size {
    if wiring.tree.feeds(part, end) { division.stays(part) }
  }

  if wiring.tree.parts[end].parent is some(source) { all_above_stays(wiring, division, source) }
}

// A part in a circuit has its outlet's power, which reaches it through the head and no other
// circuit.
pub proof fn hangs_on_its_outlet(wiring: Wiring, division: Division, end: PartId, number: Size) {
  require is_divided(wiring, division),
    end < division.circuit_of.size,
    division.circuit_of[end] == number
  decreases end
  claim number < division.circuits.size
  claim has_same_feed(wiring, end, wiring, division.circuits[number].draw.at)
  claim wiring.tree.feeds(division.circuits[number].head, end)
  claim every part in 0..wiring.tree.parts.size {
    if division.stays(part) {
      wiring.tree.feeds(part, end) == wiring.tree.feeds(part, division.circuits[number].draw.at)
    } else {
      division.circuit_of[part] == number or not wiring.tree.feeds(part, end)
    }
  }

  if wiring.tree.parts[end].parent is some(source) {
    if division.stays(source) {
      all_above_stays(wiring, division, source)
    } else {
      hangs_on_its_outlet(wiring, division, source, number)
    }
  }
}

pub spec fn circuit_with(division: Division, draw: Draw) -> Size {
  if draw.at < division.circuit_of.size { division.circuit_of[draw.at] else 0 } else { 0 }
}

spec fn total_in(draws: [Draw], division: Division, number: Int, cue: Int) -> Int {
  draws.sum(draw => if circuit_with(division, draw) == number { draw.in_cue(cue) } else { 0 })
}

proof fn a_circuit_draws_its_total(wiring: Wiring, division: Division, number: Size, cue: Size) {
  require is_divided(wiring, division), number < division.circuits.size, cue < wiring.cue_count
  claim division.circuits[number].draw.in_cue(cue) == total_in(wiring.draws, division, number, cue)

  head = division.circuits[number].head
  prove every phase: Phase {
    if wiring.tree.parts[head].phases.has(phase) {
      load(wiring.tree, wiring.draws, head, phase, cue)
        == total_in(wiring.draws, division, number, cue)
    }
  } by {
    prove every draw in wiring.draws {
      wiring.tree.carries(head, phase, draw.at) == (circuit_with(division, draw) == number)
    } by {
      hangs_on_its_outlet(wiring, division, draw.at, circuit_with(division, draw))
    }
  }
}

// What the fixtures put on a part, if each draws its current where `placed` has its circuit.
pub spec fn load_through(
  wiring: Wiring,
  division: Division,
  placed: [Draw],
  part: Int,
  phase: Phase,
  cue: Int,
) -> Int {
  wiring.draws.sum(
    draw => if placed.get(circuit_with(division, draw)) is some(circuit)
        and wiring.tree.carries(part, phase, circuit.at) {
      draw.in_cue(cue)
    } else {
      0
    }
  )
}

// Wherever the circuits are plugged in, counting each of them once counts each fixture once.
pub proof fn circuits_count_each_fixture(
  wiring: Wiring,
  division: Division,
  placed: [Draw],
  part: Int,
  phase: Phase,
  cue: Size,
) {
  require is_divided(wiring, division),
    cue < wiring.cue_count,
    placed.size <= division.circuits.size
  require every number, circuit in placed {
    circuit.currents == division.circuits[number].draw.currents
  }

  claim load(wiring.tree, placed, part, phase, cue)
    == load_through(wiring, division, placed, part, phase, cue)

  if placed.size > 0 {
    circuits_count_each_fixture(wiring, division, placed[..placed.size - 1], part, phase, cue)
    a_circuit_draws_its_total(wiring, division, placed.size - 1, cue)
  }
}

// The circuits load each part that stays put just as the fixtures do.
pub proof fn circuits_stand_for_fixtures(
  wiring: Wiring,
  division: Division,
  part: PartId,
  phase: Phase,
  cue: Size,
) {
  require is_divided(wiring, division), division.stays(part), cue < wiring.cue_count
  claim load(wiring.tree, division.circuits.map(circuit => circuit.draw), part, phase, cue)
    == load(wiring.tree, wiring.draws, part, phase, cue)

  placed = division.circuits.map(circuit => circuit.draw)
  circuits_count_each_fixture(wiring, division, placed, part, phase, cue)
  prove every draw in wiring.draws {
    placed.get(circuit_with(division, draw)) is some(circuit)
      and wiring.tree.carries(part, phase, circuit.at) == wiring.tree.carries(part, phase, draw.at)
  } by {
    hangs_on_its_outlet(wiring, division, draw.at, circuit_with(division, draw))
  }
}
