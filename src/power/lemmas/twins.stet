// Compares a rig's tree with the one that's built once some circuits have moved. The two number
// their parts differently, so each part is matched with its twin of the same name.
import ../circuits { Division }
import ../loads { Draw, load }
import ../phase { Phase }
import ../tree { PartId }
import ../wiring { Wiring }
import ./branches {
  circuit_with, circuits_count_each_fixture, hangs_on_its_outlet, has_same_feed, is_divided,
  load_through,
}

// `placed` has each of the division's circuits at its new outlet, as a part of `before`.
pub spec data Twins { before: Wiring, after: Wiring, division: Division, placed: List<Draw> }

pub spec fn Twins.of(self, id: Int) -> Int {
  opaque

  part = @before.tree.parts.get(id) else return 0
  @after.tree.parts.find_where(each => each.name == part.name) else 0
}

// The part of `before` that feeds this one once the circuits have moved.
pub spec fn Twins.new_source(self, id: PartId) -> PartId? {
  if id < @division.circuit_of.size
      and @division.circuit_of[id] is some(number)
      and @division.circuits.get(number)?.head == id {
    return @placed.get(number)?.at
  }

  (try @before.tree.parts.get(id)).parent
}

pub spec fn Twins.has_twin(self, id: Int) -> Bool {
  0 <= id < @before.tree.parts.size
    and 0 <= @of(id) < @after.tree.parts.size
    and @after.tree.parts[@of(id)].name == @before.tree.parts[id].name
}

// Whether the part's twin hangs on the twin of its new source, and gets its power from that.
pub spec fn Twins.is_rehung(self, id: PartId) -> Bool {
  opaque

  if not @has_twin(id) { return false }
  twin = @after.tree.parts[@of(id)]
  source =
    @new_source(id) else return twin.parent is none and has_same_feed(@before, id, @after, @of(id))
  twin.parent is some(parent)
    and parent == @of(source)
    and twin.phases == (@before.entries[id].phases() else @after.tree.parts[parent].phases)
    and @after.phase_volts[@of(id)] == @after.phase_volts[parent]
}

pub spec fn Twins.are_matched(self) -> Bool {
  is_divided(@before, @division)
    and @placed.size == @division.circuits.size
    and every number, circuit in @placed {
      @division.stays(circuit.at) and circuit.currents == @division.circuits[number].draw.currents
    }
    and every id in 0..@before.tree.parts.size {
      @has_twin(id)
        and @is_rehung(id)
        and @before.layout().is_fed_as_listed(id)
        and every other in 0..id { @of(other) != @of(id) }
    }
}

// Whether each fixture draws what it did, at its own twin.
pub spec fn Twins.have_same_draws(self) -> Bool {
  @after.draws.size == @before.draws.size and every number, draw in @before.draws {
    @after.draws[number].at == @of(draw.at) and @after.draws[number].currents == draw.currents
  }
}

pub proof fn a_staying_part_keeps_its_route(twins: Twins, end: PartId) {
  require twins.are_matched(), twins.division.stays(end)
  decreases end
  claim has_same_feed(twins.before, end, twins.after, twins.of(end))
  claim every part in 0..twins.before.tree.parts.size {
    twins.after.tree.feeds(twins.of(part), twins.of(end)) == twins.before.tree.feeds(part, end)
  }

  if twins.before.tree.parts[end].parent is some(source) {
    a_staying_part_keeps_its_route(twins, source)
  }
}

pub proof fn a_circuit_takes_its_new_route(twins: Twins, end: PartId, number: Size) {
  require twins.are_matched(),
    end < twins.division.circuit_of.size,
    twins.division.circuit_of[end] == number
  decreases end
  claim number < twins.placed.size
  claim has_same_feed(twins.before, twins.placed[number].at, twins.after, twins.of(end))
  claim every part in 0..twins.before.tree.parts.size {
    twins.after.tree.feeds(twins.of(part), twins.of(end)) == twins.before.tree.feeds(
      part,
      if twins.division.stays(part) { twins.placed[number].at } else { end },
    )
  }

  prove twins.division.places(end, twins.before) and twins.is_rehung(end)

  if twins.before.tree.parts[end].parent is some(source) {
    if twins.division.stays(source) {
      a_staying_part_keeps_its_route(twins, twins.placed[number].at)
      branches.all_above_stays(twins.before, twins.division, source)
      branches.all_above_stays(twins.before, twins.division, twins.placed[number].at)
    } else {
      a_circuit_takes_its_new_route(twins, source, number)
    }
  }
}

// A part that stays put carries just what a plan says that it will.
pub proof fn a_staying_part_carries_the_placed_circuits(
  twins: Twins,
  part: PartId,
  phase: Phase,
  cue: Size,
) {
  require twins.are_matched(),
    twins.have_same_draws(),
    twins.division.stays(part),
    cue < twins.before.cue_count
  claim load(twins.after.tree, twins.after.draws, twins.of(part), phase, cue)
    == load(twins.before.tree, twins.placed, part, phase, cue)

  Twins { before, after, division, placed } = twins
  circuits_count_each_fixture(before, division, placed, part, phase, cue)
  prove every draw in before.draws {
    placed.get(circuit_with(division, draw)) is some(circuit)
      and before.tree.carries(part, phase, circuit.at)
        == after.tree.carries(twins.of(part), phase, twins.of(draw.at))
  } by {
    a_circuit_takes_its_new_route(twins, draw.at, circuit_with(division, draw))
  }
}

// A part in a circuit carries, on each of its new phases, what it did on each of its old ones.
pub proof fn a_circuit_takes_its_load_along(
  twins: Twins,
  part: PartId,
  number: Size,
  was: Phase,
  phase: Phase,
  cue: Size,
) {
  require twins.are_matched(),
    twins.have_same_draws(),
    part < twins.division.circuit_of.size,
    twins.division.circuit_of[part] == number
  require twins.before.tree.parts[part].phases.has(was)
  claim load(twins.after.tree, twins.after.draws, twins.of(part), phase, cue)
    == if twins.after.tree.parts[twins.of(part)].phases.has(phase) {
      load(twins.before.tree, twins.before.draws, part, was, cue)
    } else {
      0
    }

  Twins { before, after, division, .. } = twins
  is_live = after.tree.parts[twins.of(part)].phases.has(phase)
  hangs_on_its_outlet(before, division, part, number)
  a_circuit_takes_its_new_route(twins, part, number)
  prove every draw in before.draws {
    after.tree.carries(twins.of(part), phase, twins.of(draw.at))
      == (is_live and before.tree.carries(part, was, draw.at))
  } by {
    hangs_on_its_outlet(before, division, draw.at, circuit_with(division, draw))
    a_circuit_takes_its_new_route(twins, draw.at, circuit_with(division, draw))
  }
}
