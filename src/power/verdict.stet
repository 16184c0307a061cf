// The library's entry point: judges whether a rig fits a venue's power.
import json { Json }
import ./channels { has_clear_cues, has_no_blank_channel, protects_real_channels }
import ./connections { Fault, are_the_faults, has_no_faults }
import ./drops { Drop, are_the_drops, excessive_drops, has_no_drops }
import ./lemmas/choices { planned_moves_are_safe }
import ./lemmas/repatched { planned_moves_keep_their_channels }
import ./lemmas/replugged { a_name_picks_one_part }
import ./lemmas/rewritten { found_trims_are_just_enough }
import ./loads { add_upstream, load }
import ./paperwork { Rig, Venue }
import ./phase { Phase }
import ./ranges { CueRange, Ends }
import ./readings { Reading, are_the_loads, are_the_overloads, has_no_overloads, is_overloaded_in }
import ./safety {
  allow_for_focus, are_among, are_just_enough, are_safe, go_to_live_sockets, is_no_worse,
  keep_their_channels, keep_their_dimming, say_which_cues_fit,
}
import ./search { Found }
import ./suggestions { Suggestion, are_planned, is_replugged }
import ./tree { PartId }
import ./trim_search { CueToTrim, are_the_cues_to_trim, cues_to_trim, trims_in }
import ./trims { Trim }
import ./wiring { Wiring, connect }

// Moves that would help, and how things would stand after all of them. It's safe to make only some.
pub data Advice {
  moves: List<Suggestion>,
  then_fits: Bool,
  overloads_left: List<Reading>,
  drops_left: List<Drop>,
}

// The cues that are overloaded with every move made, and how things would stand with every trim
// made too. It's safe to make only some of the trims.
pub data Trimming {
  cues: List<CueToTrim>,
  then_fits: Bool,
  overloads_left: List<Reading>,
  drops_left: List<Drop>,
}

// The trims to pass to `trims.apply`.
pub fn Trimming.trims(self) -> List<Trim> {
  claim every trim: Trim {
    result.has(trim) == any line in @cues { line.cue == trim.cue and line.percent == trim.percent }
  }

  trims_in(@cues)
}

pub data Verdict {
  rig: Text,
  venue: Text,
  range: Ends? = none,  // This is none if neither end was asked for.
  fits: Bool,           // There are no overloads, faults or drops.
  overloads: List<Reading>,
  faults: List<Fault>,
  drops: List<Drop>,
  advice: Advice? = none,
  trimming: Trimming? = none,  // Only `judge_with_trims` works this out.
  never_lit: List<Text>,       // Fixtures that no cue brings up, which may be a slip.
  readings: List<Reading>,     // Every part that carries current, overloaded or not.
}

pub Verdict is Json

// Returns the rig that was judged, with every suggested move made.
pub fn Verdict.with_moves_made(self, rig: Rig) -> Rig {
  claim if @advice is some(advice) {
    is_replugged(result, rig, advice.moves)
  } else {
    identical(result, rig)
  }

  if @advice is some(advice) { suggestions.apply(rig, advice.moves) } else { rig }
}

// Whether every part is well connected and within all of its ratings, and no fixture loses too much
// voltage, in every checked cue.
pub spec fn does_fit(wiring: Wiring, rig: Rig) -> Bool {
  has_no_overloads(wiring) and has_no_faults(wiring, rig.tables) and has_no_drops(wiring, rig)
}

pub spec fn Verdict.is_right(self, wiring: Wiring, rig: Rig) -> Bool {
  @fits == does_fit(wiring, rig)
    and are_the_overloads(@overloads, wiring, rig.show)
    and are_the_faults(@faults, wiring, rig.tables)
    and are_the_drops(@drops, wiring, rig)
    and are_the_loads(@readings, wiring, rig.show)
}

// Whether a rig would really stand as the advice or the trimming says, once they're followed.
spec fn foresees(
  then_fits: Bool,
  overloads_left: [Reading],
  drops_left: [Drop],
  after: Wiring,
  changed: Rig,
) -> Bool {
  then_fits == does_fit(after, changed)
    and are_the_overloads(overloads_left, after, changed.show)
    and are_the_drops(drops_left, after, changed)
}

// Judges the dark state and the cues in the range. Fails with a Mistake if the paperwork doesn't
// describe a rig that can be judged, or the range isn't one of its show's.
pub fn judge(rig: Rig, venue: Venue, range: CueRange = CueRange {}) -> Verdict uses nothing {
  claim if succeeds {
    connect(rig, venue, range).is_of(rig, venue) and has_clear_cues(rig)
  }

  claim if succeeds { has_no_blank_channel(rig) }
  claim if succeeds { rig.tables.has_filament_curves() }
  claim if succeeds { protects_real_channels(rig) }
  claim if succeeds {
    range.suits(rig.show) and connect(rig, venue, range).checked.is_of(range, rig.show)
  }

  claim if succeeds { result.is_right(connect(rig, venue, range), rig) }
  claim if succeeds and result.advice is some(advice) {
    changed = suggestions.apply(rig, advice.moves)
    rewired = connect(changed, venue, range)
    foresees(advice.then_fits, advice.overloads_left, advice.drops_left, rewired, changed)
  }

  claim if succeeds and result.advice is some(advice) {
    are_safe(advice.moves, connect(rig, venue, range), rig, venue)
  }

  claim if succeeds and result.advice is some(advice) {
    go_to_live_sockets(advice.moves, connect(rig, venue, range), rig.tables)
      and keep_their_dimming(advice.moves, connect(rig, venue, range).tree)
  }

  claim if succeeds and result.advice is some(advice) {
    keep_their_channels(advice.moves, connect(rig, venue, range), rig, venue)
  }

  claim if succeeds and result.advice is some(advice) {
    allow_for_focus(advice.moves, connect(rig, venue, range), rig)
  }

  wiring = connect(rig, venue, range)
  var verdict = judge_wiring(wiring, rig, venue.name)
  if range != (CueRange {}) { verdict.range = wiring.checked.ends(rig.show) }
  if not verdict.overloads.is_empty() { verdict.advice = advise(wiring, rig, venue, range) }

  verdict
}

// Make any of a verdict's moves, and plug the rig in again. Then no overload is new or worse, in
// the range or out of it.
pub proof fn no_move_does_harm(rig: Rig, venue: Venue, range: CueRange, chosen: List<Suggestion>) {
  claim if judge(rig, venue, range) returns verdict
      and verdict.advice is some(advice)
      and are_among(chosen, advice.moves)
      and connect(suggestions.apply(rig, chosen), venue) returns after {
    is_no_worse(after, connect(rig, venue, range))
  }
}

// Play the whole show, and take any cue in the range. Then the range's verdict lists each overload
// in that cue, at no less than its load there.
pub proof fn no_range_hides_an_overload(
  rig: Rig,
  venue: Venue,
  range: CueRange,
  cue: Size,
  part: PartId,
  phase: Phase,
) {
  require cue <= rig.show.cues.size, range.covers(cue, rig.show)
  claim if judge(rig, venue, range) returns verdict
      and connect(rig, venue) returns whole
      and is_overloaded_in(whole, part, phase, cue) {
    not verdict.fits and any listed in verdict.overloads {
      listed.part == whole.tree.parts[part].name
        and listed.phase == phase
        and listed.amps.units >= load(whole.tree, whole.draws, part, phase, cue)
    }
  }

  if connect(rig, venue, range) returns wiring and connect(rig, venue) returns whole {
    // A range changes no load, so its worst cue is at least as bad as this one.
    prove wiring.tree == whole.tree and wiring.draws == whole.draws

    // A reading names its part, and no other part has that name.
    a_name_picks_one_part(wiring, rig, venue)
    prove every listed: Reading {
      if listed.is_accurate(wiring, rig.show) and wiring.tree.parts.get(part)?.name == listed.part {
        listed.amps.units >= load(wiring.tree, wiring.draws, part, listed.phase, cue)
      }
    }
  }
}

// Gives `judge`'s verdict, and says how far to trim any checked cues that its moves leave
// overloaded.
pub fn judge_with_trims(rig: Rig, venue: Venue, range: CueRange = CueRange {}) -> Verdict
    uses nothing {
  claim if succeeds {
    identical(result, Verdict { ..judge(rig, venue, range), trimming: result.trimming })
  }

  claim if succeeds {
    moved = result.with_moves_made(rig)
    listed = result.trimming?.cues else []
    are_the_cues_to_trim(listed, connect(moved, venue, range), moved)
      and are_just_enough(listed, moved, venue, range)
  }

  claim if succeeds and result.trimming is some(trimming) {
    changed = trims.apply(result.with_moves_made(rig), trimming.trims())
    rewired = connect(changed, venue, range)
    foresees(trimming.then_fits, trimming.overloads_left, trimming.drops_left, rewired, changed)
  }

  var verdict = judge(rig, venue, range)
  verdict.trimming = plan_trims(verdict.with_moves_made(rig), venue, range)
  verdict
}

// Make every move, write in any trims at all, and plug the rig in again. Then the checked cues that
// are overloaded are those that the verdict says.
pub proof fn each_trim_is_just_enough(rig: Rig, venue: Venue, range: CueRange, chosen: List<Trim>) {
  claim if judge_with_trims(rig, venue, range) returns verdict
      and trims.apply(verdict.with_moves_made(rig), chosen) returns trimmed
      and connect(trimmed, venue, range) returns after {
    say_which_cues_fit(verdict.trimming?.cues else [], after, rig.show, range, chosen)
  }
}

fn plan_trims(rig: Rig, venue: Venue, range: CueRange) -> Trimming? {
  claim if succeeds { are_just_enough(result?.cues else [], rig, venue, range) }

  wiring = connect(rig, venue, range)
  cues = cues_to_trim(wiring, rig)
  proof found_trims_are_just_enough(cues, wiring, rig, venue, range)
  if cues.is_empty() { return none }
  trimmed = trims.apply(rig, trims_in(cues))
  after = judge_wiring(connect(trimmed, venue, range), trimmed, venue.name)
  Trimming { cues, then_fits: after.fits, overloads_left: after.overloads, drops_left: after.drops }
}

fn advise(wiring: Wiring, rig: Rig, venue: Venue, range: CueRange) -> Advice? {
  proved require wiring.is_of(rig, venue)
  claim if succeeds and result is some(advice) { are_safe(advice.moves, wiring, rig, venue) }
  claim if succeeds and result is some(advice) { allow_for_focus(advice.moves, wiring, rig) }
  claim if succeeds and result is some(advice) {
    keep_their_channels(advice.moves, wiring, rig, venue)
  }

  claim if succeeds and result is some(advice) {
    go_to_live_sockets(advice.moves, wiring, rig.tables)
      and keep_their_dimming(advice.moves, wiring.tree)
  }

  claim if succeeds and result is some(advice) {
    changed = suggestions.apply(rig, advice.moves)
    rewired = connect(changed, venue, range)
    foresees(advice.then_fits, advice.overloads_left, advice.drops_left, rewired, changed)
  }

  moves = suggestions.suggest(wiring, rig)
  prove every found: Found {
    if are_planned(moves, found, wiring) {
      are_safe(moves, wiring, rig, venue) and keep_their_channels(moves, wiring, rig, venue)
    }
  } by {
    planned_moves_are_safe(moves, found, wiring, rig, venue)
    planned_moves_keep_their_channels(moves, found, wiring, rig, venue)
  }

  if moves.is_empty() { return none }
  moved = suggestions.apply(rig, moves)
  after = judge_wiring(connect(moved, venue, range), moved, venue.name)
  Advice { moves, then_fits: after.fits, overloads_left: after.overloads, drops_left: after.drops }
}

fn judge_wiring(wiring: Wiring, rig: Rig, venue: Str) -> Verdict {
  proved require wiring.has_one_channel_per_dimmer(rig.fixtures)
  claim if succeeds { result.is_right(wiring, rig) and result.advice is none }

  loads = add_upstream(wiring.tree, wiring.draws, wiring.cue_count)
  overloads = readings.overloads(wiring, rig.show, loads)
  faults = connections.faults(wiring, rig.tables)
  drops = excessive_drops(wiring, rig, loads)
  Verdict {
    rig: rig.name,
    venue,
    fits: overloads.is_empty() and faults.is_empty() and drops.is_empty(),
    overloads,
    faults,
    drops,
    never_lit: never_lit(rig),
    readings: readings.all(wiring, rig.show, loads),
  }
}

fn never_lit(rig: Rig) -> List<Text> {
  rig.fixtures.filter(fixture => not rig.show.lights(fixture.channel)).map(fixture => fixture.name)
}
