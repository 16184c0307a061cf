// Shows that changing the paperwork as the suggestions say, and joining it again, gives the twin
// of the first tree.
import ../entries { Entry, entries_in }
import ../paperwork { Rig, Venue }
import ../suggestions { Suggestion, ends_up, is_replugged }
import ../tree { PartId }
import ../wiring { Wiring }
import ./branches { circuit_with, hangs_on_its_outlet, is_divided }
import ./twins { Twins, a_circuit_takes_its_new_route }

// `moved` is `rig` once the `chosen` suggestions are followed.
pub spec data Replugging {
  rig: Rig,
  moved: Rig,
  venue: Venue,
  chosen: List<Suggestion>,
  twins: Twins,
}

pub spec fn Replugging.has_both_trees(self) -> Bool {
  is_replugged(@moved, @rig, @chosen)
    and @twins.before.is_of(@rig, @venue)
    and @twins.after.is_of(@moved, @venue)
}

// Whether the suggestions put each circuit where it's `placed`, and move nothing else.
pub spec fn Replugging.places_the_circuits(self) -> Bool {
  Twins { before, division, placed, .. } = @twins
  is_divided(before, division)
    and placed.size == division.circuits.size
    and every number, circuit in division.circuits {
      division.stays(placed[number].at)
        and placed[number].currents == circuit.draw.currents
        and (placed[number].at == circuit.draw.at or circuit.matches(before, placed[number].at))
    }
    and every id in 0..before.tree.parts.size { @sends_to_new_source(id) }
}

pub spec fn Replugging.sends_to_new_source(self, id: PartId) -> Bool {
  opaque

  parts = @twins.before.tree.parts
  part = parts.get(id) else return false
  from = part.parent else return true
  @twins.new_source(id) is some(source) and source < parts.size and every to: Text {
    if ends_up(part.name, parts[from].name, to, @chosen) { to == parts[source].name }
  }
}

// Whether this is the same entry, but for where the suggestions have plugged it in.
spec fn is_carried_over(entry: Entry, was: Entry, chosen: [Suggestion]) -> Bool {
  match (was, entry) {
    (:cable(cable), :cable(now)) => now == paperwork.Cable { ..cable, from: now.from }
      and ends_up(cable.name, cable.from, now.from, chosen)
    (:fixture(fixture), :fixture(now)) => now == paperwork.Fixture { ..fixture, from: now.from }
      and ends_up(fixture.name, fixture.from, now.from, chosen)
    (:cable(_) | :fixture(_), _) => false
    else => entry == was
  }
}

proof fn entries_carry_over(rig: Rig, moved: Rig, venue: Venue, chosen: [Suggestion]) {
  require is_replugged(moved, rig, chosen)
  claim entries_in(moved, venue).size == entries_in(rig, venue).size
  claim every i, entry in entries_in(rig, venue) {
    is_carried_over(entries_in(moved, venue)[i], entry, chosen)
  }
}

pub proof fn a_name_picks_one_part(wiring: Wiring, rig: Rig, venue: Venue) {
  require wiring.is_of(rig, venue)
  claim wiring.tree.has_distinct_names()
}

pub proof fn a_part_has_a_twin(change: Replugging, id: PartId) {
  require change.has_both_trees(), id < change.twins.before.tree.parts.size
  claim change.twins.has_twin(id)
  claim is_carried_over(
    change.twins.after.entries[change.twins.of(id)],
    change.twins.before.entries[id],
    change.chosen,
  )

  Replugging { rig, moved, venue, chosen, twins } = change
  entries_carry_over(rig, moved, venue, chosen)
  if entries_in(rig, venue).find(twins.before.entries[id]) is some(listed) {
    entry = entries_in(moved, venue)[listed]
    prove twins.after.entries.has(entry)
    prove entry.name() == twins.before.entries[id].name()
  }
}

proof fn a_twin_is_rehung(change: Replugging, id: PartId) {
  require change.has_both_trees(),
    change.places_the_circuits(),
    id < change.twins.before.tree.parts.size
  claim change.twins.is_rehung(id)

  Replugging { moved, venue, twins, .. } = change
  a_part_has_a_twin(change, id)
  a_name_picks_one_part(twins.after, moved, venue)
}

pub proof fn the_twins_are_matched(change: Replugging) {
  require change.has_both_trees(), change.places_the_circuits()
  claim change.twins.are_matched()

  twins = change.twins
  prove every id in 0..twins.before.tree.parts.size {
    twins.has_twin(id) and twins.is_rehung(id)
  } by {
    a_twin_is_rehung(change, id)
  }
}

proof fn a_fixture_draws_the_same(change: Replugging, number: Size) {
  require change.has_both_trees(), change.places_the_circuits(), number < change.rig.fixtures.size

  spec was = change.twins.before.draws[number]
  spec now = change.twins.after.draws[number]
  claim now.at == change.twins.of(was.at) and now.currents == was.currents

  Replugging { rig, moved, venue, twins, .. } = change
  prove twins.before.layout().is_draw_of(was, rig.fixtures[number], rig)
    and twins.after.layout().is_draw_of(now, moved.fixtures[number], moved)
  prove now.at == twins.of(was.at)
  the_twins_are_matched(change)
  hangs_on_its_outlet(twins.before, twins.division, was.at, circuit_with(twins.division, was))
  a_circuit_takes_its_new_route(twins, was.at, circuit_with(twins.division, was))
  prove twins.after.tree.parts[now.at].phases.count == twins.before.tree.parts[was.at].phases.count
    and twins.after.phase_volts[now.at] == twins.before.phase_volts[was.at]
}

pub proof fn the_fixtures_draw_the_same(change: Replugging) {
  require change.has_both_trees(), change.places_the_circuits()
  claim change.twins.have_same_draws()

  Twins { before, after, .. } = change.twins
  prove every number, draw in before.draws {
    after.draws[number].at == change.twins.of(draw.at)
      and after.draws[number].currents == draw.currents
  } by {
    a_fixture_draws_the_same(change, number)
  }
}

pub proof fn a_twin_has_the_same_ratings(change: Replugging, id: PartId) {
  require change.has_both_trees(), id < change.twins.before.tree.parts.size
  claim change.twins.has_twin(id)
  claim every rating in change.twins.after.tree.parts[change.twins.of(id)].ratings {
    any was in change.twins.before.tree.parts[id].ratings { was.milliamps == rating.milliamps }
  }

  a_part_has_a_twin(change, id)
}

pub proof fn each_part_is_a_twin(change: Replugging, twin: PartId) {
  require change.has_both_trees(), twin < change.twins.after.tree.parts.size
  claim any id in 0..change.twins.before.tree.parts.size {
    change.twins.has_twin(id) and change.twins.of(id) == twin
  }

  Replugging { rig, moved, venue, chosen, twins } = change

  // The two versions of the paperwork list the same names in the same order.
  entries_carry_over(rig, moved, venue, chosen)
  if entries_in(moved, venue).find(twins.after.entries[twin]) is some(listed) {
    entry = entries_in(rig, venue)[listed]
    prove twins.before.entries.has(entry) and entry.name() == twins.after.entries[twin].name()
    if twins.before.entries.find(entry) is some(id) { a_part_has_a_twin(change, id) }
  }
}

// No circuit has a dimmer in it, so two of them share one only if their outlets do.
pub proof fn dimmers_are_those_of_the_new_outlets(
  change: Replugging,
  one: PartId,
  first: Size,
  other: PartId,
  second: Size,
) {
  spec twins = change.twins

  require change.has_both_trees(), twins.are_matched()
  require one < twins.division.circuit_of.size, twins.division.circuit_of[one] == first
  require other < twins.division.circuit_of.size, twins.division.circuit_of[other] == second

  claim if twins.after.tree.are_on_one_dimmer(twins.of(one), twins.of(other)) {
    twins.before.tree.are_on_one_dimmer(twins.placed[first].at, twins.placed[second].at)
  }

  a_circuit_takes_its_new_route(twins, one, first)
  a_circuit_takes_its_new_route(twins, other, second)
  prove every id, part in twins.before.tree.parts {
    if twins.after.tree.parts[twins.of(id)].is_dimmer {
      part.is_dimmer and twins.division.stays(id)
    }
  } by {
    a_part_has_a_twin(change, id)
    prove twins.division.places(id, twins.before)
  }

  prove every twin in 0..twins.after.tree.parts.size {
    any id in 0..twins.before.tree.parts.size { twins.of(id) == twin }
  } by {
    each_part_is_a_twin(change, twin)
  }
}
