// The library's entry point: judges whether a rig fits a venue's power.
import json { Json }
import ./connections { Fault }
import ./loads { PartLoad, add_upstream, is_total }
import ./paperwork { Rig, Venue }
import ./phase { Phase }
import ./readings { Reading, is_within_ratings }
import ./suggestions { Suggestion }
import ./tree { PartId }
import ./units { DropLimit, DropPercent }
import ./voltage_drop { WorstDrop, loses_at_most }
import ./wiring { Wiring, connect }

// A fixture that loses too much voltage, in its worst cue.
pub data Drop { fixture: Text, cue: Text, percent: DropPercent, limit: DropLimit }

// Moves that would help, and how things would stand after all of them. It's safe to make only some.
pub data Advice { moves: List<Suggestion>, then_fits: Bool, overloads_left: List<Reading> }

pub data Verdict {
  rig: Text,
  venue: Text,
  fits: Bool,  // There are no overloads, faults or drops.
  overloads: List<Reading>,
  faults: List<Fault>,
  drops: List<Drop>,
  advice: Advice? = none,
  never_lit: List<Text>,    // Fixtures that no cue brings up, which may be a slip.
  readings: List<Reading>,  // Every part that carries current, overloaded or not.
}

pub Verdict is Json

// Fails with a Mistake if the paperwork doesn't describe a rig that can be judged.
pub fn judge(rig: Rig, venue: Venue) -> Verdict uses nothing {
  wiring = connect(rig, venue)
  var verdict = judge_wiring(wiring, rig, venue.name)
  if not verdict.overloads.is_empty() { verdict.advice = advise(wiring, rig, venue) }

  verdict
}

fn advise(wiring: Wiring, rig: Rig, venue: Venue) -> Advice? {
  moves = suggestions.suggest(wiring, rig.tables.max_drop_percent)
  if moves.is_empty() { return none }
  moved = suggestions.apply(rig, moves)
  after = judge_wiring(connect(moved, venue), moved, venue.name)
  Advice { moves, then_fits: after.fits, overloads_left: after.overloads }
}

fn judge_wiring(wiring: Wiring, rig: Rig, venue: Str) -> Verdict {
  proved require wiring.has_one_channel_per_dimmer(rig.fixtures)

  // A rig that passes never asks any part for more than any of its ratings.
  claim if succeeds and result.fits {
    every part in 0..wiring.tree.parts.size {
      every phase: Phase { is_within_ratings(wiring, part, phase) }
    }
  }

  loads = add_upstream(wiring.tree, wiring.draws, wiring.cue_count)
  overloads = readings.overloads(wiring, rig.show, loads)
  faults = connections.faults(wiring, rig.tables)
  drops = excessive_drops(wiring, rig, loads)
  Verdict {
    rig: rig.name,
    venue,
    fits: overloads.is_empty() and faults.is_empty() and drops.is_empty(),
    overloads,
    faults,
    drops,
    never_lit: never_lit(rig),
    readings: readings.all(wiring, rig.show, loads),
  }
}

// Whether these drops name each fixture that loses too much, with its worst cue, and no other.
spec fn are_the_drops(listed: [Drop], wiring: Wiring, rig: Rig) -> Bool {
  every draw in wiring.draws {
    loses_at_most(wiring, draw.at, rig.tables.max_drop_percent.units)
      or any drop in listed { drop.is_true_of(draw.at, wiring, rig) }
  }
    and every drop in listed {
      any draw in wiring.draws { drop.is_true_of(draw.at, wiring, rig) }
    }
}

spec fn Drop.is_true_of(self, fixture: PartId, wiring: Wiring, rig: Rig) -> Bool {
  part = wiring.tree.parts.get(fixture) else return false
  @fixture == part.name
    and @limit == rig.tables.max_drop_percent
    and not loses_at_most(wiring, fixture, @limit.units)
    and any worst: WorstDrop {
      worst.is_accurate(wiring, fixture)
        and @percent == worst.percent
        and rig.show.is_named(worst.cue, @cue)
    }
}

fn excessive_drops(wiring: Wiring, rig: Rig, loads: [PartLoad]) -> List<Drop> {
  proved require is_total(loads, wiring.tree, wiring.draws, wiring.cue_count)
  claim are_the_drops(result, wiring, rig)

  wiring.draws.filter_map(draw => excessive_drop(wiring, rig, loads, draw.at))
}

fn excessive_drop(wiring: Wiring, rig: Rig, loads: [PartLoad], fixture: PartId) -> Drop? {
  proved require is_total(loads, wiring.tree, wiring.draws, wiring.cue_count)
  claim if result is some(drop) {
    drop.is_true_of(fixture, wiring, rig)
  } else {
    loses_at_most(wiring, fixture, rig.tables.max_drop_percent.units)
  }

  limit = rig.tables.max_drop_percent
  worst = voltage_drop.worst_at(wiring, fixture, loads)
  if worst.percent <= limit { return none }
  Drop {
    fixture: wiring.name(fixture),
    cue: rig.show.cue_name(worst.cue),
    percent: worst.percent,
    limit,
  }
}

fn never_lit(rig: Rig) -> List<Text> {
  rig.fixtures
    .filter(fixture => fixture.channel is some(channel) and not rig.show.lights(channel))
    .map(fixture => fixture.name)
}
