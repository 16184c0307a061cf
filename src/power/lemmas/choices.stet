// Carries what's proved of a plan over to any choice of the suggestions that name its moves.
import ../loads { Draw }
import ../moves { Move, after, are_independent, circuits_go_where_sent }
import ../paperwork { Rig, Venue }
import ../phase { Phase }
import ../plan { any_choice_is_safe, any_choice_keeps_dimmers_apart, has_no_repeats }
import ../safety {
  are_among, are_safe, has_its_own_dimmer, have_their_own_dimmers, is_no_worse, is_no_worse_at,
}
import ../search { Found }
import ../suggestions { Replug, Suggestion, are_planned, is_replugged }
import ../survey { is_possible }
import ../tree { PartId }
import ../wiring { Wiring }
import ./branches {
  a_rig_is_divided, circuit_with, circuits_stand_for_fixtures, hangs_on_its_outlet,
}
import ./replugged {
  Replugging, a_name_picks_one_part, a_part_has_a_twin, a_twin_has_the_same_ratings,
  each_part_is_a_twin, the_fixtures_draw_the_same, the_twins_are_matched,
}
import ./twins {
  Twins, a_circuit_takes_its_load_along, a_circuit_takes_its_new_route,
  a_staying_part_carries_the_placed_circuits, a_staying_part_keeps_its_route,
}

// The plan's moves that these suggestions name.
pub spec fn picked(found: Found, chosen: [Suggestion]) -> [Move] {
  opaque

  found.plan.moves.filter(move => any each in chosen {
    each.names(move, found.division, found.plan.tree)
  })
}

// Whether the change is some of the plan's moves.
pub spec fn follows(change: Replugging, found: Found) -> Bool {
  change.has_both_trees()
    and found.is_for(change.twins.before)
    and change.twins.division == found.division
    and change.twins.placed == after(found.plan.circuits, picked(found, change.chosen))
    and every each in change.chosen {
      any move in found.plan.moves { each.names(move, found.division, found.plan.tree) }
    }
}

proof fn picks_each_once(found: Found, chosen: [Suggestion]) {
  spec made = picked(found, chosen)
  claim are_independent(made) and has_no_repeats(made)
  claim every move in made {
    found.plan.moves.has(move)
      and any each in chosen { each.names(move, found.division, found.plan.tree) }
  }

  claim every move in found.plan.moves {
    every each in chosen {
      if each.names(move, found.division, found.plan.tree) { made.has(move) }
    }
  }
}

proof fn circuits_keep_their_currents(circuits: List<Draw>, made: [Move]) {
  claim after(circuits, made).size == circuits.size
  claim every number, circuit in circuits {
    after(circuits, made)[number].currents == circuit.currents
  }

  if made.size > 0 {
    circuits_keep_their_currents(circuits, made[..made.size - 1])
  }
}

// Whether the replug takes this circuit to where it's placed.
pub spec fn sends(replug: Replug, number: Int, twins: Twins) -> Bool {
  circuit = twins.division.circuits.get(number) else return false
  placed = twins.placed.get(number) else return false
  twins.before.tree.parts.get(circuit.head)?.name == replug.part
    and twins.before.tree.parts.get(placed.at)?.name == replug.to
}

pub proof fn each_replug_sends_a_circuit(change: Replugging, found: Found, named: Suggestion) {
  require follows(change, found), change.chosen.has(named)
  claim every replug in named.replugs {
    any number in 0..found.division.circuits.size {
      sends(replug, number, change.twins)
        and any move in picked(found, change.chosen) { move.touches(number) }
    }
  }

  made = picked(found, change.chosen)
  picks_each_once(found, change.chosen)
  circuits_go_where_sent(found.plan.circuits, made)
  if found.plan.moves.find_where(move => named.names(move, found.division, found.plan.tree))
      is some(at) {
    move = found.plan.moves[at]
    prove made.has(move) and sends(named.replugs[0], move.circuit, change.twins)
    if move.partner is some(partner) { prove sends(named.replugs[1], partner, change.twins) }
  }
}

pub proof fn each_circuit_stays_or_is_sent(change: Replugging, found: Found, number: Size) {
  require follows(change, found), number < found.division.circuits.size

  spec circuit = found.division.circuits[number]
  claim change.twins.placed.size == found.division.circuits.size
  spec outlet = change.twins.placed[number].at
  claim found.division.stays(outlet)
  claim outlet == circuit.draw.at
    or (circuit.matches(change.twins.before, outlet) and any each in change.chosen {
      any replug in each.replugs { sends(replug, number, change.twins) }
    })

  made = picked(found, change.chosen)
  picks_each_once(found, change.chosen)
  circuits_go_where_sent(found.plan.circuits, made)
  prove found.division.places(circuit.head, change.twins.before)
  if made.find_where(move => move.touches(number)) is some(at) {
    prove is_possible(made[at], change.twins.before, found.division)
  }
}

proof fn a_part_is_sent_to_its_new_source(change: Replugging, found: Found, id: PartId) {
  require follows(change, found), id < change.twins.before.tree.parts.size
  claim change.sends_to_new_source(id)

  twins = change.twins
  a_name_picks_one_part(twins.before, change.rig, change.venue)
  prove found.division.places(id, twins.before)
  prove every each in change.chosen {
    every replug in each.replugs {
      if replug.part == twins.before.tree.parts[id].name {
        found.division.circuit_of[id] is some(number)
          and found.division.circuits[number].head == id
          and sends(replug, number, twins)
      }
    }
  } by {
    each_replug_sends_a_circuit(change, found, each)
  }

  if found.division.circuit_of[id] is some(number) {
    each_circuit_stays_or_is_sent(change, found, number)
  }
}

pub proof fn the_circuits_are_placed(change: Replugging, found: Found) {
  require follows(change, found)
  claim change.places_the_circuits()
    and change.twins.are_matched()
    and change.twins.have_same_draws()

  Twins { before, division, placed, .. } = change.twins
  a_rig_is_divided(before, division, change.rig, change.venue)
  circuits_keep_their_currents(found.plan.circuits, picked(found, change.chosen))
  prove every number, circuit in division.circuits {
    division.stays(placed[number].at)
      and (placed[number].at == circuit.draw.at or circuit.matches(before, placed[number].at))
  } by {
    each_circuit_stays_or_is_sent(change, found, number)
  }

  prove every id in 0..before.tree.parts.size { change.sends_to_new_source(id) } by {
    a_part_is_sent_to_its_new_source(change, found, id)
  }

  the_twins_are_matched(change)
  the_fixtures_draw_the_same(change)
}

proof fn a_part_is_no_worse(change: Replugging, found: Found, id: PartId, phase: Phase, cue: Size) {
  require follows(change, found),
    id < change.twins.before.tree.parts.size,
    cue < change.twins.before.cue_count
  claim is_no_worse_at(change.twins.after, change.twins.of(id), change.twins.before, id, phase, cue)

  twins = change.twins
  the_circuits_are_placed(change, found)
  a_twin_has_the_same_ratings(change, id)
  if twins.division.circuit_of[id] is some(number) {
    prove every was: Phase {
      if twins.before.tree.parts[id].phases.has(was) {
        loads.load(twins.after.tree, twins.after.draws, twins.of(id), phase, cue)
          == if twins.after.tree.parts[twins.of(id)].phases.has(phase) {
            loads.load(twins.before.tree, twins.before.draws, id, was, cue)
          } else {
            0
          }
      }
    } by {
      a_circuit_takes_its_load_along(twins, id, number, was, phase, cue)
    }
  } else {
    picks_each_once(found, change.chosen)
    any_choice_is_safe(found.plan, picked(found, change.chosen), id, phase, cue)
    circuits_stand_for_fixtures(twins.before, twins.division, id, phase, cue)
    a_staying_part_keeps_its_route(twins, id)
    a_staying_part_carries_the_placed_circuits(twins, id, phase, cue)
  }
}

proof fn a_moved_circuit_has_its_own_dimmer(change: Replugging, found: Found, number: Size) {
  require follows(change, found),
    number < found.division.circuits.size,
    any move in picked(found, change.chosen) { move.touches(number) }
  claim has_its_own_dimmer(
    change.twins.after,
    change.twins.of(found.division.circuits[number].head),
  )

  twins = change.twins
  head = found.division.circuits[number].head
  the_circuits_are_placed(change, found)
  picks_each_once(found, change.chosen)
  prove every draw in twins.before.draws {
    twins.after.tree.feeds(twins.of(head), twins.of(draw.at))
      or not twins.after.tree.are_on_one_dimmer(twins.of(head), twins.of(draw.at))
  } by {
    other = circuit_with(twins.division, draw)
    hangs_on_its_outlet(twins.before, twins.division, draw.at, other)
    a_circuit_takes_its_new_route(twins, draw.at, other)
    if other != number {
      any_choice_keeps_dimmers_apart(found.plan, picked(found, change.chosen), number, other)
      replugged.dimmers_are_those_of_the_new_outlets(change, head, number, draw.at, other)
    }
  }
}

proof fn a_choice_is_safe(change: Replugging, found: Found) {
  require follows(change, found)
  claim is_no_worse(change.twins.after, change.twins.before)
  claim have_their_own_dimmers(change.chosen, change.twins.after)

  twins = change.twins
  prove every id in 0..twins.before.tree.parts.size {
    every phase: Phase {
      every cue in 0..twins.before.cue_count {
        is_no_worse_at(twins.after, twins.of(id), twins.before, id, phase, cue)
      }
    }
  } by {
    a_part_is_no_worse(change, found, id, phase, cue)
  }

  prove every twin in 0..twins.after.tree.parts.size {
    any id in 0..twins.before.tree.parts.size { twins.has_twin(id) and twins.of(id) == twin }
  } by {
    each_part_is_a_twin(change, twin)
  }

  a_name_picks_one_part(twins.after, change.moved, change.venue)
  prove every number, circuit in found.division.circuits {
    if any move in picked(found, change.chosen) { move.touches(number) } {
      twins.has_twin(circuit.head) and has_its_own_dimmer(twins.after, twins.of(circuit.head))
    }
  } by {
    a_part_has_a_twin(change, circuit.head)
    a_moved_circuit_has_its_own_dimmer(change, found, number)
  }

  prove every each in change.chosen {
    every replug in each.replugs {
      every id, part in twins.after.tree.parts {
        if part.name == replug.part { has_its_own_dimmer(twins.after, id) }
      }
    }
  } by {
    each_replug_sends_a_circuit(change, found, each)
  }
}

pub proof fn planned_moves_are_safe(
  suggested: [Suggestion],
  found: Found,
  before: Wiring,
  rig: Rig,
  venue: Venue,
) {
  require before.is_of(rig, venue), are_planned(suggested, found, before)
  claim are_safe(suggested, before, rig, venue)

  prove every chosen: List<Suggestion> {
    every moved: Rig {
      every rewired: Wiring {
        if are_among(chosen, suggested)
            and is_replugged(moved, rig, chosen)
            and rewired.is_of(moved, venue) {
          is_no_worse(rewired, before) and have_their_own_dimmers(chosen, rewired)
        }
      }
    }
  } by {
    placed = after(found.plan.circuits, picked(found, chosen))
    twins = Twins { before, after: rewired, division: found.division, placed }
    a_choice_is_safe(Replugging { rig, moved, venue, chosen, twins }, found)
  }
}
