// Shows that writing trims into a rig, and joining it again, gives the loads that the search for
// trims worked out. Parts of the two trees are matched by name.
import ../channels { has_clear_cues }
import ../loads { load }
import ../looks { Look }
import ../paperwork { Rig, Venue }
import ../phase { Phase }
import ../ranges { CueRange }
import ../readings { has_no_overloads_in, is_overloaded_in }
import ../safety { are_just_enough, say_which_cues_fit }
import ../tree { PartId }
import ../trim_search { CueToTrim, are_the_cues_to_trim }
import ../trims { Trim, chosen_percent, is_trimmed }
import ../wiring { Wiring }
import ./branches { has_same_feed }
import ./replugged { a_name_picks_one_part }

// `before` is the wiring of `rig`, and `after` is that of `trimmed`.
spec data Rewriting {
  rig: Rig,
  trimmed: Rig,
  venue: Venue,
  chosen: List<Trim>,
  before: Wiring,
  after: Wiring,
}

spec fn Rewriting.has_both_trees(self) -> Bool {
  is_trimmed(@trimmed, @rig, @chosen)
    and @before.is_of(@rig, @venue)
    and @after.is_of(@trimmed, @venue)
}

spec fn Rewriting.look(self, cue: Int) -> Look {
  Look { wiring: @before, rig: @rig, cue, percent: chosen_percent(@rig.show, cue, @chosen) }
}

spec fn Rewriting.are_twins(self, id: Int, twin: Int) -> Bool {
  0 <= id < @before.tree.parts.size
    and 0 <= twin < @after.tree.parts.size
    and @before.tree.parts[id].name == @after.tree.parts[twin].name
}

proof fn a_part_has_a_twin(change: Rewriting, id: PartId) {
  require change.has_both_trees(), id < change.before.tree.parts.size
  claim any twin, entry in change.after.entries {
    change.are_twins(id, twin) and entry == change.before.entries[id]
  }

  prove change.after.entries.has(change.before.entries[id])
}

proof fn each_part_is_a_twin(change: Rewriting, twin: PartId) {
  require change.has_both_trees(), twin < change.after.tree.parts.size
  claim any id in 0..change.before.tree.parts.size { change.are_twins(id, twin) }

  prove change.before.entries.has(change.after.entries[twin])
}

proof fn twins_have_one_entry(change: Rewriting, id: PartId, twin: PartId) {
  require change.has_both_trees(), change.are_twins(id, twin)
  claim change.before.entries[id] == change.after.entries[twin]
}

proof fn twins_have_one_route(change: Rewriting, end: PartId, twin_end: PartId) {
  require change.has_both_trees(), change.are_twins(end, twin_end)
  decreases end
  claim has_same_feed(change.before, end, change.after, twin_end)
  claim every id: PartId {
    every twin: PartId {
      if change.are_twins(id, twin) {
        change.before.tree.feeds(id, end) == change.after.tree.feeds(twin, twin_end)
      }
    }
  }

  Rewriting { rig, trimmed, venue, before, after, .. } = change
  twins_have_one_entry(change, end, twin_end)
  if before.tree.parts[end].parent is some(source)
      and after.tree.parts[twin_end].parent is some(twin_source) {
    twins_have_one_route(change, source, twin_source)
  }
}

proof fn a_fixture_draws_its_trimmed_current(change: Rewriting, number: Size, cue: Size) {
  require change.has_both_trees(), number < change.rig.fixtures.size, cue < change.before.cue_count

  spec was = change.before.draws[number]
  spec now = change.after.draws[number]
  claim change.are_twins(was.at, now.at) and now.in_cue(cue) == change.look(cue).current(number)

  Rewriting { rig, trimmed, before, after, .. } = change
  prove before.layout().is_draw_of(was, rig.fixtures[number], rig)
    and after.layout().is_draw_of(now, rig.fixtures[number], trimmed)
  twins_have_one_route(change, was.at, now.at)
}

proof fn a_twin_carries_the_trimmed_load(
  change: Rewriting,
  id: PartId,
  twin: PartId,
  phase: Phase,
  cue: Size,
) {
  require change.has_both_trees(), change.are_twins(id, twin), cue < change.before.cue_count
  claim load(change.after.tree, change.after.draws, twin, phase, cue)
    == change.look(cue).load(id, phase)

  Rewriting { before, after, .. } = change
  prove every number, draw in after.draws {
    draw.in_cue(cue) == change.look(cue).current(number)
      and after.tree.carries(twin, phase, draw.at)
        == before.tree.carries(id, phase, before.draws[number].at)
  } by {
    a_fixture_draws_its_trimmed_current(change, number, cue)
    twins_have_one_route(change, before.draws[number].at, draw.at)
  }
}

proof fn a_twin_is_overloaded_as_foreseen(
  change: Rewriting,
  id: PartId,
  twin: PartId,
  phase: Phase,
  cue: Size,
) {
  require change.has_both_trees(), change.are_twins(id, twin), cue < change.before.cue_count
  claim is_overloaded_in(change.after, twin, phase, cue) == change.look(cue).overloads(id, phase)

  twins_have_one_entry(change, id, twin)
  a_twin_carries_the_trimmed_load(change, id, twin, phase, cue)
}

proof fn a_trimmed_cue_fits_as_foreseen(change: Rewriting, cue: Size) {
  require change.has_both_trees(), cue < change.before.cue_count
  claim has_no_overloads_in(change.after, cue) == change.look(cue).fits()

  Rewriting { before, after, .. } = change
  prove every id in 0..before.tree.parts.size {
    any twin in 0..after.tree.parts.size { change.are_twins(id, twin) }
  } by {
    a_part_has_a_twin(change, id)
  }

  prove every twin in 0..after.tree.parts.size {
    any id in 0..before.tree.parts.size { change.are_twins(id, twin) }
  } by {
    each_part_is_a_twin(change, twin)
  }

  prove every id: PartId {
    every twin: PartId {
      every phase: Phase {
        if change.are_twins(id, twin) {
          is_overloaded_in(after, twin, phase, cue) == change.look(cue).overloads(id, phase)
        }
      }
    }
  } by {
    a_twin_is_overloaded_as_foreseen(change, id, twin, phase, cue)
  }
}

pub proof fn found_trims_are_just_enough(
  listed: [CueToTrim],
  before: Wiring,
  rig: Rig,
  venue: Venue,
  range: CueRange,
) {
  require before.is_of(rig, venue), has_clear_cues(rig), are_the_cues_to_trim(listed, before, rig)
  require before.checked.is_of(range, rig.show)
  claim are_just_enough(listed, rig, venue, range)

  prove every chosen: List<Trim> {
    every trimmed: Rig {
      every after: Wiring {
        if is_trimmed(trimmed, rig, chosen) and after.is_of(trimmed, venue) {
          say_which_cues_fit(listed, after, rig.show, range, chosen)
        }
      }
    }
  } by {
    change = Rewriting { rig, trimmed, venue, chosen, before, after }
    prove every cue in 0..after.cue_count {
      has_no_overloads_in(after, cue) == change.look(cue).fits()
    } by {
      a_trimmed_cue_fits_as_foreseen(change, cue)
    }
  }
}
