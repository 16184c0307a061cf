// Shows that patches which are worked out from the first tree are right for the replugged one.
import ../moves { after }
import ../paperwork { Rig, Venue }
import ../repatches { Repatch }
import ../safety {
  are_among, is_dimmed_by, keep_their_channels, patch_each_new_dimmer, patch_no_wrong_channel,
}
import ../search { Found }
import ../suggestions { Suggestion, are_planned, is_replugged }
import ../tree { PartId }
import ../wiring { Wiring }
import ./branches { all_above_stays, circuit_with, hangs_on_its_outlet }
import ./choices {
  each_circuit_stays_or_is_sent, each_replug_sends_a_circuit, follows, picked,
  the_circuits_are_placed,
}
import ./replugged { Replugging, a_name_picks_one_part, a_part_has_a_twin, each_part_is_a_twin }
import ./twins { Twins, a_circuit_takes_its_new_route }

// A fixture's dimmers are those of the outlet where its circuit is placed.
proof fn has_the_dimmers_of_its_outlet(
  change: Replugging,
  found: Found,
  fixture: Size,
  id: PartId,
) {
  spec twins = change.twins

  require follows(change, found),
    fixture < twins.before.draws.size,
    id < twins.before.tree.parts.size

  spec part = twins.before.tree.parts[id]
  spec number = circuit_with(twins.division, twins.before.draws[fixture])
  claim number < twins.placed.size and number < twins.division.circuits.size
  claim is_dimmed_by(twins.after, fixture, part.name)
    == (part.is_dimmer and twins.before.tree.feeds(id, twins.placed[number].at))

  the_circuits_are_placed(change, found)
  a_name_picks_one_part(twins.after, change.moved, change.venue)
  a_part_has_a_twin(change, id)
  a_circuit_takes_its_new_route(twins, twins.before.draws[fixture].at, number)
  prove twins.division.places(id, twins.before)
  prove if part.is_dimmer { twins.division.stays(id) }
}

proof fn a_new_dimmer_is_patched(change: Replugging, found: Found, fixture: Size, id: PartId) {
  spec twins = change.twins

  require follows(change, found),
    fixture < twins.before.draws.size,
    id < twins.before.tree.parts.size
  require every move in change.chosen { move.has_its_patches(twins.before, change.rig.fixtures) }

  spec dimmer = twins.before.tree.parts[id].name
  claim if is_dimmed_by(twins.after, fixture, dimmer)
      and not is_dimmed_by(twins.before, fixture, dimmer) {
    any move in change.chosen {
      any patch in move.patches { patch.dimmer == dimmer }
    }
  }

  draw = twins.before.draws[fixture]
  number = circuit_with(twins.division, draw)
  the_circuits_are_placed(change, found)
  a_name_picks_one_part(twins.before, change.rig, change.venue)
  has_the_dimmers_of_its_outlet(change, found, fixture, id)
  hangs_on_its_outlet(twins.before, twins.division, draw.at, number)
  hangs_on_its_outlet(twins.before, twins.division, twins.division.circuits[number].head, number)
  each_circuit_stays_or_is_sent(change, found, number)
  all_above_stays(twins.before, twins.division, twins.placed[number].at)
}

proof fn a_patch_is_for_a_fixture_on_its_dimmer(
  change: Replugging,
  found: Found,
  move: Suggestion,
  patch: Repatch,
) {
  spec twins = change.twins

  require follows(change, found), change.chosen.has(move), move.patches.has(patch)
  require move.has_its_patches(twins.before, change.rig.fixtures)

  claim any number, fixture in change.rig.fixtures {
    is_dimmed_by(twins.after, number, patch.dimmer) and patch.channel == fixture.channel
  }

  the_circuits_are_placed(change, found)
  a_name_picks_one_part(twins.before, change.rig, change.venue)
  each_replug_sends_a_circuit(change, found, move)
  prove every draw in twins.before.draws {
    every number, circuit in twins.division.circuits {
      if twins.before.tree.feeds(circuit.head, draw.at) {
        circuit_with(twins.division, draw) == number
      }
    }
  } by {
    hangs_on_its_outlet(twins.before, twins.division, draw.at, circuit_with(twins.division, draw))
  }

  prove every fixture, draw in twins.before.draws {
    every id, part in twins.before.tree.parts {
      if part.is_dimmer
          and twins.before.tree.feeds(id, twins.placed[circuit_with(twins.division, draw)].at) {
        is_dimmed_by(twins.after, fixture, part.name)
      }
    }
  } by {
    has_the_dimmers_of_its_outlet(change, found, fixture, id)
  }
}

proof fn a_choice_is_repatched(change: Replugging, found: Found) {
  spec twins = change.twins

  require follows(change, found), twins.after.has_one_channel_per_dimmer(change.moved.fixtures)
  require every move in change.chosen { move.has_its_patches(twins.before, change.rig.fixtures) }

  claim patch_each_new_dimmer(change.chosen, twins.after, twins.before)
  claim patch_no_wrong_channel(change.chosen, twins.after, change.rig.fixtures)

  prove every twin in 0..twins.after.tree.parts.size {
    any part in twins.before.tree.parts { part.name == twins.after.tree.parts[twin].name }
  } by {
    each_part_is_a_twin(change, twin)
  }

  prove every fixture in 0..twins.before.draws.size {
    every id, part in twins.before.tree.parts {
      if is_dimmed_by(twins.after, fixture, part.name)
          and not is_dimmed_by(twins.before, fixture, part.name) {
        any move in change.chosen {
          any patch in move.patches { patch.dimmer == part.name }
        }
      }
    }
  } by {
    a_new_dimmer_is_patched(change, found, fixture, id)
  }

  a_name_picks_one_part(twins.after, change.moved, change.venue)
  prove every move in change.chosen {
    every patch in move.patches {
      any number, fixture in change.rig.fixtures {
        is_dimmed_by(twins.after, number, patch.dimmer) and patch.channel == fixture.channel
      }
    }
  } by {
    a_patch_is_for_a_fixture_on_its_dimmer(change, found, move, patch)
  }
}

pub proof fn planned_moves_keep_their_channels(
  suggested: [Suggestion],
  found: Found,
  before: Wiring,
  rig: Rig,
  venue: Venue,
) {
  require before.is_of(rig, venue), are_planned(suggested, found, before)
  require every move in suggested { move.has_its_patches(before, rig.fixtures) }
  claim keep_their_channels(suggested, before, rig, venue)

  prove every chosen: List<Suggestion> {
    every moved: Rig {
      every rewired: Wiring {
        if are_among(chosen, suggested)
            and is_replugged(moved, rig, chosen)
            and rewired.is_of(moved, venue)
            and rewired.has_one_channel_per_dimmer(moved.fixtures) {
          patch_each_new_dimmer(chosen, rewired, before)
            and patch_no_wrong_channel(chosen, rewired, rig.fixtures)
        }
      }
    }
  } by {
    placed = after(found.plan.circuits, picked(found, chosen))
    twins = Twins { before, after: rewired, division: found.division, placed }
    a_choice_is_repatched(Replugging { rig, moved, venue, chosen, twins }, found)
  }
}
